// What a label says. The claims about labels rest on these definitions, so they're written apart
// from the code that puts labels together. All that they take from it is each key's own name.

import ./cap_labels { cap_label }
import ./families { Keys, Part, Span, covers_only }
import ./keystrokes { Keystroke, Keystrokes }
import ./modifiers { Modifier, Modifiers }
import ./platform { Label, Platform, Style }

// In each style, the label gives each keystroke in turn, with the joiner of steps between them.
pub spec fn is_shortcut_label(naming: Platform, label: Label, keystrokes: [Keystroke]) -> Bool {
  every style: Style {
    label.in_style(style)
      == keystrokes
        .map(keystroke => keystroke_text(naming, keystroke, style))
        .join(naming.step_joiner.in_style(style))
  }
}

// The held modifiers in the platform's order, and then the key.
pub spec fn keystroke_text(naming: Platform, keystroke: Keystroke, style: Style) -> [u8] {
  modifiers_text(naming, keystroke.held, style) + key_name(naming, keystroke.cap(), style)
}

// The label is some parts written out, and they cover all of the members and nothing else.
pub spec fn is_family_label(naming: Platform, label: Label, members: [Keystrokes]) -> Bool {
  any parts: List<Part> {
    covers_exactly(parts, members)
      and every style: Style { label.in_style(style) == parts_text(naming, parts, style) }
  }
}

pub spec fn covers_exactly(parts: [Part], members: [Keystrokes]) -> Bool {
  members.all(member => parts.any(part => part.covers(member)))
    and parts.all(part => covers_only(part, members))
}

pub spec fn parts_text(naming: Platform, parts: [Part], style: Style) -> [u8] {
  parts.map(part => part_text(naming, part, style)).join(separator_text(naming, parts, style))
}

pub spec fn separator_text(naming: Platform, parts: [Part], style: Style) -> [u8] {
  if every part in parts { part.earlier.size == 0 } {
    naming.separator.in_style(style)
  } else {
    naming.sequence_separator.in_style(style)
  }
}

pub spec fn part_text(naming: Platform, part: Part, style: Style) -> [u8] {
  earlier_text(naming, part.earlier, style) + span_text(naming, part.last, style)
}

pub spec fn earlier_text(naming: Platform, earlier: [Keystroke], style: Style) -> [u8] {
  earlier.flat_map(keystroke => {
    keystroke_text(naming, keystroke, style) + naming.step_joiner.in_style(style)
  })
}

pub spec fn span_text(naming: Platform, span: Span, style: Style) -> [u8] {
  modifiers_text(naming, span.held, style) + keys_text(naming, span.keys, style)
}

pub spec fn modifiers_text(naming: Platform, held: Modifiers, style: Style) -> [u8] {
  listed(naming, held).flat_map(modifier => {
    modifier_name(naming, modifier, style) + naming.joiner.in_style(style)
  })
}

// The platform's own list of modifiers, without those that aren't held.
pub spec fn listed(naming: Platform, held: Modifiers) -> [Modifier] {
  naming.modifiers.keys().filter(modifier => held.has(modifier))
}

pub spec fn modifier_name(naming: Platform, modifier: Modifier, style: Style) -> [u8] {
  if naming.modifiers.get(modifier) is some(name) { name.in_style(style) } else { "" }
}

pub spec fn keys_text(naming: Platform, keys: Keys, style: Style) -> [u8] {
  match keys {
    :one(cap) => key_name(naming, cap, style)
    :arrows => naming.arrows.in_style(style)
    :range(range) => key_name(naming, range.series.caps()[range.first], style)
      + naming.through.in_style(style)
      + key_name(naming, range.series.caps()[range.last], style)
  }
}

pub spec fn key_name(naming: Platform, cap: Text, style: Style) -> [u8] {
  opaque
  cap_label(naming, cap).in_style(style)
}

// Joining puts what stands between after each text but the last, as a joiner follows each modifier.
pub proof fn join_ends_each(texts: [[u8]], last: [u8], between: [u8]) {
  claim (texts + [last]).join(between) == texts.flat_map(text => text + between) + last
}
