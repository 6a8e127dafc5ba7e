// Refuses a keyboard on which a label could mean more than one thing.

import ./ambiguity { find_ambiguous }
import ./labels { cap_label }
import ./layout { Layout }
import ./platform { Label, Platform, Style }

pub type NameError =
  | blank_name(Label)
  | repeated_name(Text)
  // A label that is or starts with this text has two readings, as "Ctrl+A" does if it's also a cap.
  | ambiguous_label(Text)

NameError is Shown {
  fn text(self) -> Text {
    match self {
      :blank_name(Label { symbols, words, spoken }) =>
        "a key needs three names, and has \"{symbols}\", \"{words}\" and \"{spoken}\""
      :repeated_name(name) => "two keys are both called \"{name}\""
      :ambiguous_label(label) => "the label \"{label}\" could be read in two ways"
    }
  }
}

// Fails unless each modifier, each of the layout's keys and the group of arrows has a name of its
// own in every style, and no label that's made of those names can be read in two ways.
pub fn check_names(layout: Layout, platform: Platform) fails NameError {
  key_labels = layout.keys.map(key => cap_label(platform, key.cap))
  check_each_name(platform.modifiers.values() + key_labels + [platform.arrows])
  for style in Style.all {
    if find_ambiguous(label_pieces(platform, key_labels, style)) is some(text) {
      fail :ambiguous_label(text.trim_suffix(platform.separator.in_style(style)))
    }
  }
}

fn check_each_name(labels: [Label]) fails NameError {
  var symbols = Set<Text>(), words = Set<Text>(), spoken = Set<Text>()
  for label in labels {
    if label.symbols.is_blank() or label.words.is_blank() or label.spoken.is_blank() {
      fail :blank_name(label)
    }

    if not symbols.add(label.symbols) { fail :repeated_name(label.symbols) }
    if not words.add(label.words) { fail :repeated_name(label.words) }
    if not spoken.add(label.spoken) { fail :repeated_name(label.spoken) }
  }
}

// Each name, with what may follow it. Any label is a run of these, once a separator is put at its
// end. So are some texts that are never written, such as "9–1" and "Shift+Ctrl+A", but a reader
// wouldn't take those for one key either.
fn label_pieces(platform: Platform, key_labels: [Label], style: Style) -> List<Text> {
  platform.modifiers.values().map(name => piece(name, platform.joiner, style))
    + key_labels.map(name => piece(name, platform.separator, style))
    + [piece(platform.arrows, platform.separator, style)]
    + key_labels.map(name => piece(name, platform.through, style))
}

fn piece(name: Label, ending: Label, style: Style) -> Text {
  name.in_style(style) + ending.in_style(style)
}
