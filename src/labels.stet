// Writes keystrokes as text, with the names and joiners of a keyboard's `naming`.

import ./cap_labels { cap_label }
import ./families { Keys, Part, condense }
import ./keystrokes { Keystroke, Keystrokes }
import ./modifiers { Modifiers }
import ./platform { Label, Platform, Style }
import ./reading {
  is_family_label, is_shortcut_label, join_ends_each, keys_text, keystroke_text, part_text, listed,
  modifier_name, modifiers_text,
}

pub fn shortcut_label(naming: Platform, keystrokes: [Keystroke]) -> Label {
  claim is_shortcut_label(naming, result, keystrokes)

  join(keystrokes.map(keystroke => keystroke_label(naming, keystroke)), naming.step_joiner)
}

pub fn family_label(naming: Platform, members: [Keystrokes]) -> Label {
  claim is_family_label(naming, result, members)

  parts = condense(members)
  has_sequence = parts.any(part => not part.earlier.is_empty())
  separator = if has_sequence { naming.sequence_separator } else { naming.separator }
  join(parts.map(part => part_label(naming, part)), separator)
}

fn part_label(naming: Platform, part: Part) -> Label {
  claim every style: Style { result.in_style(style) == part_text(naming, part, style) }

  earlier = part.earlier.map(keystroke => keystroke_label(naming, keystroke))
  last = with_modifiers(naming, part.last.held, keys_label(naming, part.last.keys))
  prove every style: Style {
    (earlier + [last])
        .map(step => step.in_style(style).bytes)
        .join(naming.step_joiner.in_style(style))
      == part_text(naming, part, style)
  } by {
    spec joiner = naming.step_joiner.in_style(style).bytes
    spec texts = earlier.map(step => step.in_style(style).bytes)
    prove (earlier + [last]).map(step => step.in_style(style).bytes)
      == texts + [last.in_style(style).bytes]
    join_ends_each(texts, last.in_style(style), joiner)
    flat_map_same(
      texts,
      text => text + joiner,
      part.earlier,
      keystroke => keystroke_text(naming, keystroke, style) + naming.step_joiner.in_style(style),
    )
  }

  join(earlier + [last], naming.step_joiner)
}

fn keystroke_label(naming: Platform, keystroke: Keystroke) -> Label {
  claim every style: Style {
    result.in_style(style) == keystroke_text(naming, keystroke, style)
  }

  with_modifiers(naming, keystroke.held, cap_label(naming, keystroke.cap()))
}

fn keys_label(naming: Platform, keys: Keys) -> Label {
  claim every style: Style { result.in_style(style) == keys_text(naming, keys, style) }

  match keys {
    :one(cap) => cap_label(naming, cap)
    :arrows => naming.arrows
    :range(range) => {
      caps = range.series.caps()
      ends: List<Label> = [
        cap_label(naming, caps[range.first]),
        cap_label(naming, caps[range.last]),
      ]
      join(ends, naming.through)
    }
  }
}

fn with_modifiers(naming: Platform, held: Modifiers, keys: Label) -> Label {
  claim every style: Style {
    result.in_style(style) == modifiers_text(naming, held, style) + keys.in_style(style)
  }

  names = naming.in_order(held).map(modifier => naming.modifiers[modifier])
  prove every style: Style {
    (names + [keys]).map(part => part.in_style(style).bytes).join(naming.joiner.in_style(style))
      == modifiers_text(naming, held, style) + keys.in_style(style)
  } by {
    spec joiner = naming.joiner.in_style(style).bytes
    spec texts = names.map(name => name.in_style(style).bytes)
    prove (names + [keys]).map(part => part.in_style(style).bytes)
      == texts + [keys.in_style(style).bytes]
    join_ends_each(texts, keys.in_style(style), joiner)
    flat_map_same(
      texts,
      text => text + joiner,
      listed(naming, held),
      modifier => modifier_name(naming, modifier, style) + naming.joiner.in_style(style),
    )
  }

  join(names + [keys], naming.joiner)
}

fn join(take parts: List<Label>, between: Label) -> Label {
  claim every style: Style {
    result.in_style(style)
      == (old parts).map(part => part.in_style(style).bytes).join(between.in_style(style))
  }

  // Most labels have one part and one step, which needn't be copied.
  if parts.size == 1 { return parts.remove(0) }

  Label {
    symbols: parts.map(part => part.symbols[..]).join(between.symbols),
    words: parts.map(part => part.words[..]).join(between.words),
    spoken: parts.map(part => part.spoken[..]).join(between.spoken),
  }
}
