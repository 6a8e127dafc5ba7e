// What a label says. The claims about labels rest on these definitions, so they're written apart
// from the code that puts labels together. All that they take from it is each key's own name.

import ./families { Keys, Span, covers_only }
import ./keystrokes { Keystroke }
import ./labels { cap_label }
import ./modifiers { Modifier, Modifiers }
import ./platform { Label, Platform, Style }

// In each style, the label names the held modifiers in the platform's order, and then the key.
pub spec fn is_keystroke_label(platform: Platform, label: Label, keystroke: Keystroke) -> Bool {
  every style: Style {
    label.in_style(style)
      == modifiers_text(platform, keystroke.held, style)
        + key_name(platform, keystroke.key.cap, style)
  }
}

// The label is some spans written out, and they cover all of the members and nothing else.
pub spec fn is_family_label(platform: Platform, label: Label, members: [Keystroke]) -> Bool {
  any spans: List<Span> {
    covers_exactly(spans, members)
      and every style: Style { label.in_style(style) == spans_text(platform, spans, style) }
  }
}

pub spec fn covers_exactly(spans: [Span], members: [Keystroke]) -> Bool {
  members.all(member => spans.any(span => span.covers(member.held, member.key.cap)))
    and spans.all(span => covers_only(span, members))
}

pub spec fn spans_text(platform: Platform, spans: [Span], style: Style) -> [u8] {
  spans.map(span => span_text(platform, span, style)).join(platform.separator.in_style(style))
}

pub spec fn span_text(platform: Platform, span: Span, style: Style) -> [u8] {
  modifiers_text(platform, span.held, style) + keys_text(platform, span.keys, style)
}

pub spec fn modifiers_text(platform: Platform, held: Modifiers, style: Style) -> [u8] {
  listed(platform, held).flat_map(modifier => {
    modifier_name(platform, modifier, style) + platform.joiner.in_style(style)
  })
}

// The platform's own list of modifiers, without those that aren't held.
pub spec fn listed(platform: Platform, held: Modifiers) -> [Modifier] {
  platform.modifiers.keys().filter(modifier => held.has(modifier))
}

pub spec fn modifier_name(platform: Platform, modifier: Modifier, style: Style) -> [u8] {
  if platform.modifiers.get(modifier) is some(name) { name.in_style(style) } else { "" }
}

pub spec fn keys_text(platform: Platform, keys: Keys, style: Style) -> [u8] {
  match keys {
    :one(cap) => key_name(platform, cap, style)
    :arrows => platform.arrows.in_style(style)
    :range(range) => key_name(platform, range.series.caps()[range.first], style)
      + platform.through.in_style(style)
      + key_name(platform, range.series.caps()[range.last], style)
  }
}

pub spec fn key_name(platform: Platform, cap: Text, style: Style) -> [u8] {
  cap_label(platform, cap).in_style(style)
}

// Joining puts what stands between after each text but the last, as a joiner follows each modifier.
pub proof fn join_ends_each(texts: [[u8]], last: [u8], between: [u8]) {
  claim (texts + [last]).join(between) == texts.flat_map(text => text + between) + last
}
