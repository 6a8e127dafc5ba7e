// Refuses a keyboard on which a label could mean more than one thing.

part proofs/refusals

import ./ambiguity { Run, find_ambiguous, is_made_of, is_unambiguous, spelled }
import ./cap_labels { cap_label }
import ./characters { perceived, perceived_name }
import ./clarity { are_on, can_name, has_cap, has_clear_labels, has_modifiers, is_clear, is_on }
import ./direction { unmarked }
import ./fallback { Capital, is_at_us_position }
import ./families { Keys, Part, Range, Series, Span }
import ./keystrokes { Keystroke }
import ./layout { Layout }
import ./modifiers { Modifier, Modifiers }
import ./platform { Label, Platform, Style }
import ./reading {
  earlier_text, key_name, keys_text, keystroke_text, listed, modifier_name, modifiers_text,
  part_text, parts_text, separator_text, span_text,
}

pub type NameError =
  | blank_name(Label)
  | repeated_name(Text)
  // A label that is or starts with this text has two readings, as "Ctrl+A" does if it's also a cap.
  | ambiguous_label(Text)

NameError is Shown {
  fn text(self) -> Text {
    match self {
      :blank_name(Label { symbols, words, spoken }) =>
        "a key needs three names, and has \"{symbols}\", \"{words}\" and \"{spoken}\""
      :repeated_name(name) => "two keys are both called \"{name}\""
      :ambiguous_label(label) => "the label \"{label}\" could be read in two ways"
    }
  }
}

// What may follow a key's name in a label.
type Ending = separator | through | step_joiner | sequence_separator

fn Ending.label(self, naming: Platform) -> read Label {
  match self {
    :separator => naming.separator
    :through => naming.through
    :step_joiner => naming.step_joiner
    :sequence_separator => naming.sequence_separator
  }
}

// What a keyboard's keys are called, in the layout's order, and what its letters are.
data Names { keys: List<Label>, letters: List<LetterName> }

// The index is that of the key which the letter falls back to.
data LetterName { label: Label, key_index: Size? }

// Fails unless each modifier, each of the layout's keys and the group of arrows has a name of its
// own in every style, and no label that's made of those names and the letters' can be read in two
// ways.
pub fn check_names(layout: Layout, naming: Platform, letters: [Capital]) fails NameError {
  claim never panics
  claim if succeeds { has_clear_labels(layout, naming, letters) }

  key_labels = layout.keys.map(key => cap_label(naming, key.cap))
  check_each_name(naming, key_labels)

  // A letter may sound like its own key, so comparing it with the keys is left to `second_reading`.
  letter_names = letters.map(letter => LetterName {
    label: cap_label(naming, letter),
    key_index: layout.keys.find_where(key => is_at_us_position(key, letter)),
  })

  check_each_name(naming, letter_names.map(letter => letter.label))

  names = Names { keys: key_labels, letters: letter_names }
  if second_reading(naming, names, Ending.all) is some(text) {
    // If there's a fault that takes no sequence, that's the plainer one to report.
    fail :ambiguous_label(second_reading(naming, names, [:separator, :through]) else text)
  }

  prove every style: Style { is_clear(layout, naming, letters, style) } by {
    one_reading_is_clear(layout, naming, letters, names, style)
  }
}

// Fails if a modifier, one of these keys or the group of arrows has a blank name, or another's.
fn check_each_name(naming: Platform, key_labels: [Label]) fails NameError {
  claim if succeeds {
    (every _, label in naming.modifiers { is_filled_in(label) })
      and (every label in key_labels { is_filled_in(label) })
      and is_filled_in(naming.arrows)
  }

  var taken = TakenNames {}
  for _, label in naming.modifiers { taken.add(label) }
  for label in key_labels { taken.add(label) }
  taken.add(naming.arrows)
}

// The names so far, as they're perceived.
data TakenNames { symbols: Set<Text> = Set(), words: Set<Text> = Set(), spoken: Set<Text> = Set() }

fn TakenNames.add(edit self, label: Label) fails NameError {
  claim if succeeds { is_filled_in(label) }

  symbols = perceived_name(label, :symbols)
  words = perceived_name(label, :words)
  spoken = perceived_name(label, :spoken)
  if symbols.is_empty() or words.is_empty() or spoken.is_empty() { fail :blank_name(label) }
  if not @symbols.add(symbols) { fail :repeated_name(unmarked(label.symbols)) }
  if not @words.add(words) { fail :repeated_name(unmarked(label.words)) }
  if not @spoken.add(spoken) { fail :repeated_name(label.spoken) }
}

// Returns a text that has two readings, among the labels that have only these endings in them.
fn second_reading(naming: Platform, names: Names, endings: [Ending]) -> Text? {
  claim if result is none {
    every style: Style { has_one_reading(naming, names, endings, style) }
  }

  for at, style in Style.all {
    invariant every done in Style.all[..at] { has_one_reading(naming, names, endings, done) }

    if exact_second_reading(naming, names, endings, style) is some(text) { return text }
    if perceived_second_reading(naming, names, endings, style) is some(text) { return text }
  }

  none
}

// A program may compare labels byte for byte.
fn exact_second_reading(naming: Platform, names: Names, endings: [Ending], style: Style) -> Text? {
  claim if result is none { has_one_reading(naming, names, endings, style) }

  key_names = names.keys.map(label => label.in_style(style))
    + names.letters.map(letter => letter.label.in_style(style))
  separator = naming.separator.in_style(style)
  separators_agree = separator == naming.sequence_separator.in_style(style)
  pieces = label_pieces(naming, key_names, merge_separators(endings, separators_agree), style)
  as_label(try find_ambiguous(pieces), pieces, separator)
}

// A person goes by how labels look or sound.
fn perceived_second_reading(
  naming: Platform,
  names: Names,
  endings: [Ending],
  style: Style,
) -> Text? {
  key_names = perceived_key_names(names, style)
  separator = perceived(naming.separator.in_style(style), style)
  separators_agree = separator == perceived(naming.sequence_separator.in_style(style), style)
  written = label_pieces(
    naming,
    key_names.map(name => name[..]),
    merge_separators(endings, separators_agree),
    style,
  )

  pieces = written.map(piece => perceived(piece, style))
  as_label(try find_ambiguous(pieces), pieces, separator)
}

// A letter is left out if it's perceived just as its own key is. V and v sound the same, but that's
// no second reading if both mean the key at KeyV.
fn perceived_key_names(names: Names, style: Style) -> List<Text> {
  of_keys = names.keys.map(label => perceived_name(label, style))
  of_letters = names.letters.filter_map(letter => {
    name = perceived_name(letter.label, style)
    if letter.key_index is some(i) and of_keys.get(i) == name { none } else { name }
  })

  of_keys + of_letters
}

// The two separators mean the same, so if they're written the same, they count as one ending.
fn merge_separators(endings: [Ending], separators_agree: Bool) -> List<Ending> {
  endings.filter(ending => ending != :sequence_separator or not separators_agree)
}

// Leaves off a separator at the end of a run of pieces, unless it may be the fault, as it is if a
// key is called "or".
fn as_label(run: Str, pieces: [Text], separator: Str) -> Text {
  ends_in_a_name =
    pieces.any(piece => 0 < piece.size < separator.size and separator.ends_with(piece))
  if ends_in_a_name { run.trim_end() } else { run.trim_suffix(separator) }
}

// Each name, with what may follow it. Any label is a run of these, once a separator is put at its
// end. So are some texts that are never written, such as "9–1", "Shift+Ctrl+A" and "1–3 then X",
// but a reader wouldn't take those for one key either.
fn label_pieces(naming: Platform, key_names: [Str], endings: [Ending], style: Style) -> List<Text> {
  spec texts = key_names.map(name => name.bytes)

  claim result.map(text => text.bytes) == piece_texts(naming, texts, endings, style)

  joiner = naming.joiner.in_style(style)
  var pieces = naming.modifiers.values().map(name => piece(name.in_style(style), joiner))
  for at, ending in endings {
    invariant pieces.map(text => text.bytes) == piece_texts(naming, texts, endings[..at], style)

    after = ending.label(naming).in_style(style)
    pieces += key_names.map(name => piece(name, after))
    if ending != :through { pieces.push(piece(naming.arrows.in_style(style), after)) }
  }

  pieces
}

fn piece(name: Str, ending: Str) -> Text { name + ending }
