// Why a keyboard's labels are clear if their pieces are unambiguous. A label's text gives its
// pieces, its pieces give its terms, and its terms give its parts.

part of refusals

import ../clarity

// What one piece of a label stands for. A range is its first key, which ends in `through`, and then
// its last.
type Term = modifier(Modifier) | key(Text, Ending) | arrows(Ending)

// What `label_pieces` returns.
spec fn piece_texts(
  naming: Platform,
  key_names: [[u8]],
  endings: [Ending],
  style: Style,
) -> [[u8]] {
  ending = endings.last() else return naming.modifiers.values()
    .map(name => { name.in_style(style).bytes + naming.joiner.in_style(style) })

  arrows = naming.arrows.in_style(style).bytes
  names = if ending == :through { key_names } else { key_names + [arrows] }
  piece_texts(naming, key_names, endings[..endings.size - 1], style)
    + names.map(name => name + ending_text(naming, ending, style))
}

spec fn name_texts(names: Names, style: Style) -> [[u8]] {
  names.keys.map(label => label.in_style(style).bytes)
    + names.letters.map(letter => letter.label.in_style(style).bytes)
}

spec fn exact_endings(naming: Platform, endings: [Ending], style: Style) -> [Ending] {
  agree = naming.separator.in_style(style) == naming.sequence_separator.in_style(style)
  endings.filter(ending => ending != :sequence_separator or not agree)
}

// No two runs of these names and endings have the same bytes.
spec fn has_one_reading(naming: Platform, names: Names, endings: [Ending], style: Style) -> Bool {
  texts =
    piece_texts(naming, name_texts(names, style), exact_endings(naming, endings, style), style)
  any pieces: List<Text> {
    pieces.map(piece => piece.bytes) == texts and is_unambiguous(pieces)
  }
}

// In the order of `label_pieces`.
spec fn all_terms(
  layout: Layout,
  naming: Platform,
  letters: [Capital],
  endings: [Ending],
) -> [Term] {
  ending = endings.last() else return modifier_terms(naming.modifiers.keys())
  keys = layout.keys.map(key => Term.key(key.cap, ending))
    + letters.map(letter => Term.key(letter, ending))
  all_terms(layout, naming, letters, endings[..endings.size - 1])
    + if ending == :through { keys } else { keys + [Term.arrows(ending)] }
}

spec fn is_known(
  layout: Layout,
  naming: Platform,
  letters: [Capital],
  endings: [Ending],
  term: Term,
) -> Bool {
  match term {
    :modifier(modifier) => naming.modifiers.has(modifier)
    :key(cap, ending) => has_cap(layout, letters, cap) and endings.has(ending)
    :arrows(ending) => ending != :through and endings.has(ending)
  }
}

spec fn ending_text(naming: Platform, ending: Ending, style: Style) -> [u8] {
  ending.label(naming).in_style(style)
}

spec fn term_text(naming: Platform, term: Term, style: Style) -> [u8] {
  match term {
    :modifier(modifier) => modifier_name(naming, modifier, style) + naming.joiner.in_style(style)
    :key(cap, ending) => key_name(naming, cap, style) + ending_text(naming, ending, style)
    :arrows(ending) => naming.arrows.in_style(style).bytes + ending_text(naming, ending, style)
  }
}

spec fn texts_of(naming: Platform, terms: [Term], style: Style) -> [[u8]] {
  terms.map(term => term_text(naming, term, style))
}

spec fn said(naming: Platform, terms: [Term], style: Style) -> [u8] {
  spelled(texts_of(naming, terms, style))
}

// There's a piece for each term that a label can have in this style.
spec fn are_pieces(
  layout: Layout,
  naming: Platform,
  letters: [Capital],
  endings: [Ending],
  pieces: [Text],
  style: Style,
) -> Bool {
  terms = all_terms(layout, naming, letters, endings)
  pieces.size == terms.size
    and every i in 0..terms.size { pieces[i] == term_text(naming, terms[i], style) }
    and endings.has(:separator)
    and endings.has(:through)
    and endings.has(:step_joiner)
    and (endings.has(:sequence_separator)
      or naming.sequence_separator.in_style(style) == naming.separator.in_style(style))
}

spec fn is_filled_in(label: Label) -> Bool {
  every style: Style { label.in_style(style).size > 0 }
}

// Otherwise a label could be as blank as that of an empty family.
spec fn has_names(layout: Layout, naming: Platform, letters: [Capital], style: Style) -> Bool {
  naming.arrows.in_style(style).size > 0
    and layout.keys.all(key => key_name(naming, key.cap, style).size > 0)
    and letters.all(letter => key_name(naming, letter, style).size > 0)
}

spec fn modifier_terms(modifiers: [Modifier]) -> [Term] {
  modifiers.map(modifier => Term.modifier(modifier))
}

spec fn key_terms(keys: Keys, ending: Ending) -> [Term] {
  match keys {
    :one(cap) => [Term.key(cap, ending)]
    :arrows => [Term.arrows(ending)]
    :range(range) => [
      Term.key(range.series.caps()[range.first], :through),
      Term.key(range.series.caps()[range.last], ending),
    ]
  }
}

spec fn span_terms(naming: Platform, span: Span, ending: Ending) -> [Term] {
  modifier_terms(listed(naming, span.held)) + key_terms(span.keys, ending)
}

spec fn span_of(keystroke: Keystroke) -> Span {
  Span { held: keystroke.held, keys: :one(keystroke.cap()) }
}

spec fn part_terms(naming: Platform, earlier: [Keystroke], last: Span, ending: Ending) -> [Term] {
  if earlier.size == 0 { return span_terms(naming, last, ending) }
  span_terms(naming, span_of(earlier[0]), :step_joiner)
    + part_terms(naming, earlier[1..], last, ending)
}

// Whatever stands between the parts, the last one ends in the plain separator.
spec fn terms_of(naming: Platform, parts: [Part], between: Ending) -> [Term] {
  if parts.size == 0 { return [] }
  ending: Ending = if parts.size == 1 { :separator } else { between }
  part_terms(naming, parts[0].earlier, parts[0].last, ending)
    + terms_of(naming, parts[1..], between)
}

spec fn separates(ending: Ending) -> Bool { ending == :separator or ending == :sequence_separator }

spec fn separator_of(naming: Platform, parts: [Part], style: Style) -> Ending {
  claim ending_text(naming, result, style) == separator_text(naming, parts, style)

  if separator_text(naming, parts, style) == naming.separator.in_style(style) {
    :separator
  } else {
    :sequence_separator
  }
}

spec fn are_named(layout: Layout, naming: Platform, letters: [Capital], names: Names) -> Bool {
  names.keys.size == layout.keys.size
    and names.letters.size == letters.size
    and (every i, key in layout.keys { names.keys[i] == cap_label(naming, key.cap) })
    and every i, letter in letters { names.letters[i].label == cap_label(naming, letter) }
}

proof fn one_reading_is_clear(
  layout: Layout,
  naming: Platform,
  letters: [Capital],
  names: Names,
  style: Style,
) {
  require are_named(layout, naming, letters, names), has_names(layout, naming, letters, style)
  require has_one_reading(naming, names, Ending.all, style)
  claim is_clear(layout, naming, letters, style)

  endings = exact_endings(naming, Ending.all, style)
  texts = piece_texts(naming, name_texts(names, style), endings, style)
  pieces_are_terms(layout, naming, letters, names, endings, style)
  prove every pieces: List<Text> {
    if pieces.map(piece => piece.bytes) == texts and is_unambiguous(pieces) {
      is_clear(layout, naming, letters, style)
    }
  } by {
    labels_are_clear(layout, naming, letters, endings, pieces, style)
  }
}

proof fn pieces_are_terms(
  layout: Layout,
  naming: Platform,
  letters: [Capital],
  names: Names,
  endings: [Ending],
  style: Style,
) {
  require are_named(layout, naming, letters, names)
  claim piece_texts(naming, name_texts(names, style), endings, style)
    == texts_of(naming, all_terms(layout, naming, letters, endings), style)
  decreases endings.size

  if endings.size > 0 {
    pieces_are_terms(layout, naming, letters, names, endings[..endings.size - 1], style)
  }
}

proof fn labels_are_clear(
  layout: Layout,
  naming: Platform,
  letters: [Capital],
  endings: [Ending],
  pieces: [Text],
  style: Style,
) {
  require are_pieces(layout, naming, letters, endings, pieces, style), is_unambiguous(pieces)
  require has_names(layout, naming, letters, style)
  claim is_clear(layout, naming, letters, style)

  prove every a: List<Part> {
    every b: List<Part> {
      if are_on(layout, naming, letters, a)
          and are_on(layout, naming, letters, b)
          and parts_text(naming, a, style) == parts_text(naming, b, style) {
        a == b
      }
    }
  } by {
    text_gives_parts(layout, naming, letters, endings, pieces, style, a, b)
  }
}

proof fn text_gives_parts(
  layout: Layout,
  naming: Platform,
  letters: [Capital],
  endings: [Ending],
  pieces: [Text],
  style: Style,
  a: [Part],
  b: [Part],
) {
  require are_pieces(layout, naming, letters, endings, pieces, style), is_unambiguous(pieces)
  require has_names(layout, naming, letters, style)
  require are_on(layout, naming, letters, a), are_on(layout, naming, letters, b)
  require parts_text(naming, a, style) == parts_text(naming, b, style)
  claim a == b

  between_a = separator_of(naming, a, style)
  between_b = separator_of(naming, b, style)
  terms_are_known(layout, naming, letters, endings, a, between_a)

  // So both texts are runs of the pieces.
  terms_are_known(layout, naming, letters, endings, b, between_b)
  terms_spell_text(naming, a, between_a, style)
  terms_spell_text(naming, b, between_b, style)  // So both runs spell the same text.
  text_is_not_empty(layout, naming, letters, a, style)
  text_is_not_empty(layout, naming, letters, b, style)  // So both have parts, or neither has.
  if a.size > 0 and b.size > 0 {
    text_gives_terms(
      layout,
      naming,
      letters,
      endings,
      pieces,
      style,
      terms_of(naming, a, between_a),
      terms_of(naming, b, between_b),
    )
    terms_give_parts(layout, naming, letters, a, between_a, b, between_b)
  }
}

proof fn terms_are_known(
  layout: Layout,
  naming: Platform,
  letters: [Capital],
  endings: [Ending],
  parts: [Part],
  between: Ending,
) {
  require are_on(layout, naming, letters, parts), separates(between), endings.has(between)
  require endings.has(:separator), endings.has(:through), endings.has(:step_joiner)
  claim every term in terms_of(naming, parts, between) {
    is_known(layout, naming, letters, endings, term)
  }

  decreases parts.size

  if parts.size > 0 {
    ending: Ending = if parts.size == 1 { :separator } else { between }
    part_is_known(layout, naming, letters, endings, parts[0].earlier, parts[0].last, ending)
    terms_are_known(layout, naming, letters, endings, parts[1..], between)
  }
}

proof fn part_is_known(
  layout: Layout,
  naming: Platform,
  letters: [Capital],
  endings: [Ending],
  earlier: [Keystroke],
  last: Span,
  ending: Ending,
) {
  require can_name(layout, naming, letters, earlier),
    is_on(layout, naming, letters, last),
    separates(ending)
  require endings.has(ending), endings.has(:through), endings.has(:step_joiner)
  claim every term in part_terms(naming, earlier, last, ending) {
    is_known(layout, naming, letters, endings, term)
  }

  decreases earlier.size

  if earlier.size > 0 {
    part_is_known(layout, naming, letters, endings, earlier[1..], last, ending)
  }
}

proof fn known_is_listed(
  layout: Layout,
  naming: Platform,
  letters: [Capital],
  endings: [Ending],
  term: Term,
) {
  require is_known(layout, naming, letters, endings, term)
  claim all_terms(layout, naming, letters, endings).has(term)
  decreases endings.size

  if endings.size > 0 and is_known(layout, naming, letters, endings[..endings.size - 1], term) {
    known_is_listed(layout, naming, letters, endings[..endings.size - 1], term)
  }
}

proof fn text_is_not_empty(
  layout: Layout,
  naming: Platform,
  letters: [Capital],
  parts: [Part],
  style: Style,
) {
  require has_names(layout, naming, letters, style), are_on(layout, naming, letters, parts)
  claim (parts_text(naming, parts, style).size > 0) == (parts.size > 0)
}

proof fn terms_spell_text(naming: Platform, parts: [Part], between: Ending, style: Style) {
  claim if parts.size > 0 {
    said(naming, terms_of(naming, parts, between), style)
      == parts.map(part => part_text(naming, part, style)).join(ending_text(naming, between, style))
        + naming.separator.in_style(style)
  }

  decreases parts.size

  if parts.size > 0 {
    ending: Ending = if parts.size == 1 { :separator } else { between }
    first = part_terms(naming, parts[0].earlier, parts[0].last, ending)
    said_adds(naming, first, terms_of(naming, parts[1..], between), style)
    terms_spell_part(naming, parts[0].earlier, parts[0].last, ending, style)
    terms_spell_text(naming, parts[1..], between, style)
    texts = parts.map(part => part_text(naming, part, style))
    prove texts[1..] == parts[1..].map(part => part_text(naming, part, style))
  }
}

proof fn terms_spell_part(
  naming: Platform,
  earlier: [Keystroke],
  last: Span,
  ending: Ending,
  style: Style,
) {
  claim said(naming, part_terms(naming, earlier, last, ending), style)
    == earlier_text(naming, earlier, style)
      + span_text(naming, last, style)
      + ending_text(naming, ending, style)
  decreases earlier.size

  if earlier.size == 0 {
    terms_spell_span(naming, last, ending, style)
  } else {
    first = span_terms(naming, span_of(earlier[0]), :step_joiner)
    said_adds(naming, first, part_terms(naming, earlier[1..], last, ending), style)
    terms_spell_span(naming, span_of(earlier[0]), :step_joiner, style)
    terms_spell_part(naming, earlier[1..], last, ending, style)
    earlier_from_front(naming, earlier, style)
  }
}

proof fn earlier_from_front(naming: Platform, earlier: [Keystroke], style: Style) {
  require earlier.size > 0
  claim earlier_text(naming, earlier, style)
    == keystroke_text(naming, earlier[0], style)
      + naming.step_joiner.in_style(style)
      + earlier_text(naming, earlier[1..], style)
}

proof fn terms_spell_span(naming: Platform, span: Span, ending: Ending, style: Style) {
  claim said(naming, span_terms(naming, span, ending), style)
    == span_text(naming, span, style) + ending_text(naming, ending, style)

  modifiers = modifier_terms(listed(naming, span.held))
  said_adds(naming, modifiers, key_terms(span.keys, ending), style)
  terms_spell_modifiers(naming, listed(naming, span.held), style)
  prove said(naming, modifiers, style) == modifiers_text(naming, span.held, style)
  prove said(naming, key_terms(span.keys, ending), style)
    == keys_text(naming, span.keys, style) + ending_text(naming, ending, style)
}

proof fn terms_spell_modifiers(naming: Platform, modifiers: [Modifier], style: Style) {
  claim spelled(texts_of(naming, modifier_terms(modifiers), style)) == modifiers.flat_map(
    modifier => modifier_name(naming, modifier, style) + naming.joiner.in_style(style)
  )
}

proof fn said_adds(naming: Platform, a: [Term], b: [Term], style: Style) {
  claim said(naming, a + b, style) == said(naming, a, style) + said(naming, b, style)

  spelled_adds(texts_of(naming, a, style), texts_of(naming, b, style))
}

proof fn spelled_adds(a: [[u8]], b: [[u8]]) { claim spelled(a + b) == spelled(a) + spelled(b) }

proof fn text_gives_terms(
  layout: Layout,
  naming: Platform,
  letters: [Capital],
  endings: [Ending],
  pieces: [Text],
  style: Style,
  a: [Term],
  b: [Term],
) {
  require are_pieces(layout, naming, letters, endings, pieces, style), is_unambiguous(pieces)
  require every term in a { is_known(layout, naming, letters, endings, term) }
  require every term in b { is_known(layout, naming, letters, endings, term) }
  require said(naming, a, style) == said(naming, b, style)
  claim a == b

  prove every term in a { all_terms(layout, naming, letters, endings).has(term) } by {
    known_is_listed(layout, naming, letters, endings, term)
  }

  prove every term in b { all_terms(layout, naming, letters, endings).has(term) } by {
    known_is_listed(layout, naming, letters, endings, term)  // The same goes for the second run.
  }

  first = Run { pieces: texts_of(naming, a, style) }
  second = Run { pieces: texts_of(naming, b, style) }
  prove is_made_of(first.pieces, pieces) and is_made_of(second.pieces, pieces)
  prove first.pieces == second.pieces  // The pieces are unambiguous, and each is one term's.
}

proof fn terms_give_parts(
  layout: Layout,
  naming: Platform,
  letters: [Capital],
  a: [Part],
  between_a: Ending,
  b: [Part],
  between_b: Ending,
) {
  require are_on(layout, naming, letters, a), are_on(layout, naming, letters, b)
  require separates(between_a), separates(between_b)
  require terms_of(naming, a, between_a) == terms_of(naming, b, between_b)
  claim a == b
  decreases a.size

  if a.size > 0 and b.size > 0 {
    parts_agree(
      layout,
      naming,
      letters,
      Rest {
        earlier: a[0].earlier,
        last: a[0].last,
        ending: if a.size == 1 { :separator } else { between_a },
        after: terms_of(naming, a[1..], between_a),
      },
      Rest {
        earlier: b[0].earlier,
        last: b[0].last,
        ending: if b.size == 1 { :separator } else { between_b },
        after: terms_of(naming, b[1..], between_b),
      },
    )
    terms_give_parts(layout, naming, letters, a[1..], between_a, b[1..], between_b)
  }
}

// What's left to read of a label, from some step of one of its parts.
spec data Rest { earlier: List<Keystroke>, last: Span, ending: Ending, after: List<Term> }

proof fn parts_agree(layout: Layout, naming: Platform, letters: [Capital], a: Rest, b: Rest) {
  require can_name(layout, naming, letters, a.earlier),
    is_on(layout, naming, letters, a.last),
    separates(a.ending)
  require can_name(layout, naming, letters, b.earlier),
    is_on(layout, naming, letters, b.last),
    separates(b.ending)
  require part_terms(naming, a.earlier, a.last, a.ending) + a.after
    == part_terms(naming, b.earlier, b.last, b.ending) + b.after
  claim a.earlier == b.earlier and a.last == b.last and a.after == b.after
  decreases a.earlier.size

  (span_a, ending_a, after_a) = next_step(naming, a)
  (span_b, ending_b, after_b) = next_step(naming, b)
  spans_agree(naming, span_a, ending_a, after_a, span_b, ending_b, after_b)
  if a.earlier.size > 0 and b.earlier.size > 0 {
    parts_agree(
      layout,
      naming,
      letters,
      Rest { ..a, earlier: a.earlier[1..] },
      Rest { ..b, earlier: b.earlier[1..] },
    )
  }
}

spec fn next_step(naming: Platform, rest: Rest) -> (Span, Ending, [Term]) {
  if rest.earlier.size == 0 { return (rest.last, rest.ending, rest.after) }
  after = part_terms(naming, rest.earlier[1..], rest.last, rest.ending) + rest.after
  (span_of(rest.earlier[0]), :step_joiner, after)
}

proof fn spans_agree(
  naming: Platform,
  a: Span,
  ending_a: Ending,
  after_a: [Term],
  b: Span,
  ending_b: Ending,
  after_b: [Term],
) {
  require has_modifiers(naming, a.held), has_modifiers(naming, b.held)
  require ending_a != :through, ending_b != :through
  require span_terms(naming, a, ending_a) + after_a == span_terms(naming, b, ending_b) + after_b
  claim a == b and ending_a == ending_b and after_a == after_b

  rest_a = key_terms(a.keys, ending_a) + after_a
  rest_b = key_terms(b.keys, ending_b) + after_b
  modifiers_agree(listed(naming, a.held), rest_a, listed(naming, b.held), rest_b)
  keys_agree(a.keys, ending_a, after_a, b.keys, ending_b, after_b)
}

proof fn modifiers_agree(a: [Modifier], after_a: [Term], b: [Modifier], after_b: [Term]) {
  require after_a.size > 0,
    after_a[0] is not :modifier(_),
    after_b.size > 0,
    after_b[0] is not :modifier(_)
  require modifier_terms(a) + after_a == modifier_terms(b) + after_b
  claim a == b and after_a == after_b
}

proof fn keys_agree(
  a: Keys,
  ending_a: Ending,
  after_a: [Term],
  b: Keys,
  ending_b: Ending,
  after_b: [Term],
) {
  require ending_a != :through, ending_b != :through
  require key_terms(a, ending_a) + after_a == key_terms(b, ending_b) + after_b
  claim a == b and ending_a == ending_b and after_a == after_b

  if a is :range(x) and b is :range(y) { cap_is_in_one_place(x.series, x.first, y.series, y.first) }
}

proof fn cap_is_in_one_place(a: Series, i: Int, b: Series, j: Int) {
  require 0 <= i < a.caps().size, 0 <= j < b.caps().size, a.caps()[i] == b.caps()[j]
  claim a == b and i == j
}
