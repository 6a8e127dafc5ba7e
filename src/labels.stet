// Writes keystrokes as text, with the names and joiners of a keyboard's `naming`.

import ./cap_labels { cap_label }
import ./families { Keys, Part, condense }
import ./keystrokes { Keystroke, Keystrokes }
import ./modifiers { Modifiers }
import ./platform { Label, Platform, Style }
import ./reading {
  is_family_label, is_shortcut_label, join_ends_each, keys_text, keystroke_text, part_text,
  modifiers_text,
}

pub fn shortcut_label(naming: Platform, keystrokes: [Keystroke]) -> Label {
  claim is_shortcut_label(naming, result, keystrokes)

  join(keystrokes.map(keystroke => keystroke_label(naming, keystroke)), naming.step_joiner)
}

pub fn family_label(naming: Platform, members: [Keystrokes]) -> Label {
  claim is_family_label(naming, result, members)

  parts = condense(members)
  has_sequence = parts.any(part => not part.earlier.is_empty())
  separator = if has_sequence { naming.sequence_separator } else { naming.separator }
  join(parts.map(part => part_label(naming, part)), separator)
}

fn part_label(naming: Platform, part: Part) -> Label {
  claim every style: Style { result.in_style(style) == part_text(naming, part, style) }

  last = with_modifiers(naming, part.last.held, keys_label(naming, part.last.keys))
  join_before(
    part.earlier,
    keystroke => keystroke_label(naming, keystroke),
    naming.step_joiner,
    last,
  )
}

fn keystroke_label(naming: Platform, keystroke: Keystroke) -> Label {
  claim every style: Style {
    result.in_style(style) == keystroke_text(naming, keystroke, style)
  }

  with_modifiers(naming, keystroke.held, cap_label(naming, keystroke.cap()))
}

fn keys_label(naming: Platform, keys: Keys) -> Label {
  claim every style: Style { result.in_style(style) == keys_text(naming, keys, style) }

  match keys {
    :one(cap) => cap_label(naming, cap)
    :arrows => naming.arrows
    :range(range) => {
      caps = range.series.caps()
      ends: List<Label> = [
        cap_label(naming, caps[range.first]),
        cap_label(naming, caps[range.last]),
      ]
      join(ends, naming.through)
    }
  }
}

fn with_modifiers(naming: Platform, held: Modifiers, keys: Label) -> Label {
  claim every style: Style {
    result.in_style(style) == modifiers_text(naming, held, style) + keys.in_style(style)
  }

  join_before(naming.in_order(held), modifier => naming.modifiers[modifier], naming.joiner, keys)
}

// Gives each item's label with the joiner after it, and then the last label.
fn join_before<T>(items: [T], label_of: pure fn(T) -> Label, joiner: Label, last: Label) -> Label {
  claim every style: Style {
    result.in_style(style)
      == items.flat_map(item => label_of(item).in_style(style).bytes + joiner.in_style(style))
        + last.in_style(style)
  }

  labels = items.map(item => label_of(item))
  prove every style: Style {
    (labels + [last]).map(label => label.in_style(style).bytes).join(joiner.in_style(style))
      == items.flat_map(item => label_of(item).in_style(style).bytes + joiner.in_style(style))
        + last.in_style(style)
  } by {
    spec between = joiner.in_style(style).bytes
    spec texts = labels.map(label => label.in_style(style).bytes)
    join_ends_each(texts, last.in_style(style), between)
    flat_map_same(
      texts,
      text => text + between,
      items,
      item => label_of(item).in_style(style).bytes + joiner.in_style(style),
    )
  }

  join(labels + [last], joiner)
}

fn join(take parts: List<Label>, between: Label) -> Label {
  claim every style: Style {
    result.in_style(style)
      == (old parts).map(part => part.in_style(style).bytes).join(between.in_style(style))
  }

  // Most labels have one part and one step, which needn't be copied.
  if parts.size == 1 { return parts.remove(0) }

  Label {
    symbols: parts.map(part => part.symbols[..]).join(between.symbols),
    words: parts.map(part => part.words[..]).join(between.words),
    spoken: parts.map(part => part.spoken[..]).join(between.spoken),
  }
}
