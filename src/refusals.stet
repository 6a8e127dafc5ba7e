// Refuses a keyboard on which a label could mean more than one thing.

part proofs/refusals

import ./ambiguity { Run, find_ambiguous, is_made_of, is_unambiguous, spelled }
import ./characters { perceived, perceived_name }
import ./clarity { are_on, can_name, has_cap, has_clear_labels, has_modifiers, is_clear, is_on }
import ./direction { unmarked }
import ./fallback { Capital, is_at_us_position }
import ./families { Keys, Part, Range, Series, Span }
import ./keystrokes { Keystroke }
import ./labels { cap_label }
import ./layout { Layout }
import ./modifiers { Modifier, Modifiers }
import ./platform { Label, Platform, Style }
import ./reading {
  earlier_text, key_name, keys_text, keystroke_text, listed, modifier_name, modifiers_text,
  part_text, parts_text, separator_text, span_text,
}

pub type NameError =
  | blank_name(Label)
  | repeated_name(Text)
  // A label that is or starts with this text has two readings, as "Ctrl+A" does if it's also a cap.
  | ambiguous_label(Text)

NameError is Shown {
  fn text(self) -> Text {
    match self {
      :blank_name(Label { symbols, words, spoken }) =>
        "a key needs three names, and has \"{symbols}\", \"{words}\" and \"{spoken}\""
      :repeated_name(name) => "two keys are both called \"{name}\""
      :ambiguous_label(label) => "the label \"{label}\" could be read in two ways"
    }
  }
}

// What may follow a key's name in a label.
type Ending = separator | through | step_joiner | sequence_separator

fn Ending.label(self, naming: Platform) -> read Label {
  match self {
    :separator => naming.separator
    :through => naming.through
    :step_joiner => naming.step_joiner
    :sequence_separator => naming.sequence_separator
  }
}

// Fails unless each modifier, each of the layout's keys and the group of arrows has a name of its
// own in every style, and no label that's made of those names and the letters' can be read in two
// ways.
pub fn check_names(layout: Layout, naming: Platform, letters: [Capital]) fails NameError {
  claim never panics
  claim if succeeds { has_clear_labels(layout, naming, letters) }

  key_labels = layout.keys.map(key => cap_label(naming, key.cap))
  check_each_name(naming.modifiers.values() + key_labels + [naming.arrows])

  // A letter may sound like its own key, so comparing it with the keys is left to `check_labels`.
  letter_labels = letters.map(letter => cap_label(naming, letter))
  check_each_name(naming.modifiers.values() + letter_labels + [naming.arrows])
  check_labels(layout, naming, letters, Ending.all) catch error {
    // If there's a fault that takes no sequence, that's the plainer one to report.
    check_labels(layout, naming, letters, [:separator, :through])
    fail error
  }
}

// Looks at the labels that have only these endings in them.
fn check_labels(layout: Layout, naming: Platform, letters: [Capital], endings: [Ending])
    fails NameError {
  proved require every style: Style { has_names(layout, naming, letters, style) }
  claim never panics
  claim if succeeds and endings == Ending.all { has_clear_labels(layout, naming, letters) }

  own_labels = layout.keys.map(key => cap_label(naming, key.cap))
  key_labels = own_labels + letters.map(letter => cap_label(naming, letter))
  var perceived_labels = own_labels.map(perceived_name)
  for at, style in Style.all {
    invariant if endings == Ending.all {
      every done in Style.all[..at] { is_clear(layout, naming, letters, done) }
    }

    // A program may compare labels exactly, while a person goes by how they look or sound.
    separator = naming.separator.in_style(style)
    other = naming.sequence_separator.in_style(style)
    exact_endings = distinct(endings, separator == other)
    pieces = label_pieces(naming, key_labels, exact_endings, style)
    check_pieces(pieces, separator)

    perceived_labels.truncate(own_labels.size)
    perceived_labels += letters.filter_map(letter => second_name(layout, naming, letter, style))
    perceived_endings = distinct(endings, perceived(separator, style) == perceived(other, style))
    check_pieces(
      label_pieces(naming, perceived_labels, perceived_endings, style)
        .map(piece => perceived(piece, style)),
      perceived(separator, style),
    )

    prove if endings == Ending.all { is_clear(layout, naming, letters, style) } by {
      pieces_are_terms(layout, naming, letters, key_labels, exact_endings, style)
      labels_are_clear(layout, naming, letters, exact_endings, pieces, style)
    }
  }
}

// Returns the letter's name as it's perceived, unless that's its own key's name too. V and v sound
// the same, but that's no second reading if both mean the key at KeyV.
fn second_name(layout: Layout, naming: Platform, letter: Capital, style: Style) -> Label? {
  name = perceived_name(cap_label(naming, letter))
  is_same = layout.keys.any(key => {
    is_at_us_position(key, letter)
      and perceived_name(cap_label(naming, key.cap)).in_style(style) == name.in_style(style)
  })

  if is_same { none } else { name }
}

// The two separators mean the same, so it's no second reading if they're written the same.
fn distinct(endings: [Ending], separators_agree: Bool) -> List<Ending> {
  endings.filter(ending => ending != :sequence_separator or not separators_agree)
}

fn check_each_name(labels: [Label]) fails NameError {
  claim if succeeds {
    every label in labels {
      every style: Style { label.in_style(style).size > 0 }
    }
  }

  var symbols = Set<Text>(), words = Set<Text>(), spoken = Set<Text>()
  for label in labels {
    name = perceived_name(label)
    if name.symbols.is_empty() or name.words.is_empty() or name.spoken.is_empty() {
      fail :blank_name(label)
    }

    if not symbols.add(name.symbols) { fail :repeated_name(unmarked(label.symbols)) }
    if not words.add(name.words) { fail :repeated_name(unmarked(label.words)) }
    if not spoken.add(name.spoken) { fail :repeated_name(label.spoken) }
  }
}

fn check_pieces(pieces: [Text], separator: Str) fails NameError {
  text = find_ambiguous(pieces) else return

  // A separator at the end is left off, unless it may be the fault, as it is if a key is called
  // "or".
  ends_in_a_name =
    pieces.any(piece => 0 < piece.size < separator.size and separator.ends_with(piece))
  fail :ambiguous_label(if ends_in_a_name { text.trim_end() } else { text.trim_suffix(separator) })
}

// Each name, with what may follow it. Any label is a run of these, once a separator is put at its
// end. So are some texts that are never written, such as "9–1", "Shift+Ctrl+A" and "1–3 then X",
// but a reader wouldn't take those for one key either.
fn label_pieces(
  naming: Platform,
  key_labels: [Label],
  endings: [Ending],
  style: Style,
) -> List<Text> {
  claim result.map(text => text.bytes) == piece_texts(naming, key_labels, endings, style)

  var pieces = naming.modifiers.values().map(name => piece(name, naming.joiner, style))
  for at, ending in endings {
    invariant pieces.map(text => text.bytes)
      == piece_texts(naming, key_labels, endings[..at], style)

    pieces += key_labels.map(name => piece(name, ending.label(naming), style))
    if ending != :through {
      pieces.push(piece(naming.arrows, ending.label(naming), style))
    }
  }

  pieces
}

fn piece(name: Label, ending: Label, style: Style) -> Text {
  name.in_style(style) + ending.in_style(style)
}
