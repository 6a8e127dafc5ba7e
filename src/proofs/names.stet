// Why a keyboard's labels are clear if their pieces are unambiguous. A label's text gives its
// pieces, its pieces give its terms, and its terms give its parts.

part of names

// What one piece of a label stands for. A range is its first key, and then its last as a `key`.
type Term = modifier(Modifier) | key(Text) | arrows | first_key(Text)

// In the order of `label_pieces`.
spec fn all_terms(layout: Layout, platform: Platform) -> [Term] {
  platform.modifiers.keys().map(modifier => Term.modifier(modifier))
    + layout.keys.map(key => Term.key(key.cap))
    + [Term.arrows]
    + layout.keys.map(key => Term.first_key(key.cap))
}

spec fn term_text(platform: Platform, term: Term, style: Style) -> [u8] {
  match term {
    :modifier(modifier) =>
      modifier_name(platform, modifier, style) + platform.joiner.in_style(style)
    :key(cap) => key_name(platform, cap, style) + platform.separator.in_style(style)
    :arrows => platform.arrows.in_style(style).bytes + platform.separator.in_style(style)
    :first_key(cap) => key_name(platform, cap, style) + platform.through.in_style(style)
  }
}

spec fn are_pieces(layout: Layout, platform: Platform, pieces: [Text], style: Style) -> Bool {
  terms = all_terms(layout, platform)
  pieces.size == terms.size
    and every i in 0..terms.size { pieces[i] == term_text(platform, terms[i], style) }
}

// Otherwise a label could be as blank as that of an empty family.
spec fn has_names(layout: Layout, platform: Platform, style: Style) -> Bool {
  platform.arrows.in_style(style).size > 0
    and layout.keys.all(key => key_name(platform, key.cap, style).size > 0)
}

spec fn modifier_terms(modifiers: [Modifier]) -> [Term] {
  modifiers.map(modifier => Term.modifier(modifier))
}

spec fn key_terms(keys: Keys) -> [Term] {
  match keys {
    :one(cap) => [Term.key(cap)]
    :arrows => [Term.arrows]
    :range(range) => [
      Term.first_key(range.series.caps()[range.first]),
      Term.key(range.series.caps()[range.last]),
    ]
  }
}

spec fn terms_of(platform: Platform, parts: [Part]) -> [Term] {
  if parts.size == 0 { return [] }
  modifier_terms(listed(platform, parts[0].last.held))
    + key_terms(parts[0].last.keys)
    + terms_of(platform, parts[1..])
}

spec fn texts_of(platform: Platform, terms: [Term], style: Style) -> [[u8]] {
  terms.map(term => term_text(platform, term, style))
}

proof fn labels_are_clear(layout: Layout, platform: Platform, pieces: [Text], style: Style) {
  require are_pieces(layout, platform, pieces, style), is_unambiguous(pieces)
  require has_names(layout, platform, style)
  claim is_clear(layout, platform, style)

  prove every a: List<Part> {
    every b: List<Part> {
      if are_on(layout, platform, a)
          and are_on(layout, platform, b)
          and parts_text(platform, a, style) == parts_text(platform, b, style) {
        a == b
      }
    }
  } by {
    text_gives_parts(layout, platform, pieces, style, a, b)
  }
}

proof fn text_gives_parts(
  layout: Layout,
  platform: Platform,
  pieces: [Text],
  style: Style,
  a: [Part],
  b: [Part],
) {
  require are_pieces(layout, platform, pieces, style), is_unambiguous(pieces)
  require has_names(layout, platform, style)
  require are_on(layout, platform, a), are_on(layout, platform, b)
  require parts_text(platform, a, style) == parts_text(platform, b, style)
  claim a == b

  terms_are_known(layout, platform, a)
  terms_are_known(layout, platform, b)  // So both texts are runs of the pieces.
  terms_spell_text(platform, a, style)
  terms_spell_text(platform, b, style)  // So both runs spell the same text.
  text_is_not_empty(layout, platform, a, style)
  text_is_not_empty(layout, platform, b, style)
  if a.size > 0 and b.size > 0 {
    text_gives_terms(layout, platform, pieces, style, terms_of(platform, a), terms_of(platform, b))
    terms_give_parts(layout, platform, a, b)
  }
}

proof fn terms_are_known(layout: Layout, platform: Platform, parts: [Part]) {
  require are_on(layout, platform, parts)
  claim every term in terms_of(platform, parts) { all_terms(layout, platform).has(term) }
  decreases parts.size

  if parts.size > 0 { terms_are_known(layout, platform, parts[1..]) }
}

proof fn text_is_not_empty(layout: Layout, platform: Platform, parts: [Part], style: Style) {
  require has_names(layout, platform, style), are_on(layout, platform, parts)
  claim (parts_text(platform, parts, style).size > 0) == (parts.size > 0)
}

proof fn terms_spell_text(platform: Platform, parts: [Part], style: Style) {
  claim if parts.size > 0 {
    spelled(texts_of(platform, terms_of(platform, parts), style))
      == parts_text(platform, parts, style) + platform.separator.in_style(style)
  }

  decreases parts.size

  if parts.size > 0 {
    modifiers = texts_of(platform, modifier_terms(listed(platform, parts[0].last.held)), style)
    keys = texts_of(platform, key_terms(parts[0].last.keys), style)
    rest = texts_of(platform, terms_of(platform, parts[1..]), style)
    separator = platform.separator.in_style(style).bytes
    prove texts_of(platform, terms_of(platform, parts), style) == modifiers + keys + rest
    spelled_adds(modifiers, keys)
    spelled_adds(modifiers + keys, rest)
    terms_spell_modifiers(platform, listed(platform, parts[0].last.held), style)
    prove spelled(modifiers) == modifiers_text(platform, parts[0].last.held, style)
    prove spelled(keys) == keys_text(platform, parts[0].last.keys, style) + separator
    terms_spell_text(platform, parts[1..], style)
    texts = parts.map(part => part_text(platform, part, style))
    prove texts[1..] == parts[1..].map(part => part_text(platform, part, style))
    join_from_front(texts, separator)
  }
}

proof fn terms_spell_modifiers(platform: Platform, modifiers: [Modifier], style: Style) {
  claim spelled(texts_of(platform, modifier_terms(modifiers), style)) == modifiers.flat_map(
    modifier => modifier_name(platform, modifier, style) + platform.joiner.in_style(style)
  )
}

proof fn spelled_adds(a: [[u8]], b: [[u8]]) { claim spelled(a + b) == spelled(a) + spelled(b) }

proof fn join_from_front(texts: [[u8]], between: [u8]) {
  claim if texts.size > 1 {
    texts.join(between) == texts[0] + between + texts[1..].join(between)
  }
}

proof fn text_gives_terms(
  layout: Layout,
  platform: Platform,
  pieces: [Text],
  style: Style,
  a: [Term],
  b: [Term],
) {
  require are_pieces(layout, platform, pieces, style), is_unambiguous(pieces)
  require every term in a { all_terms(layout, platform).has(term) }
  require every term in b { all_terms(layout, platform).has(term) }
  require spelled(texts_of(platform, a, style)) == spelled(texts_of(platform, b, style))
  claim a == b

  first = Run { pieces: texts_of(platform, a, style) }
  second = Run { pieces: texts_of(platform, b, style) }
  prove is_made_of(first.pieces, pieces) and is_made_of(second.pieces, pieces)
  prove first.pieces == second.pieces
  prove every i in 0..a.size { a[i] == b[i] }
}

proof fn terms_give_parts(layout: Layout, platform: Platform, a: [Part], b: [Part]) {
  require are_on(layout, platform, a), are_on(layout, platform, b)
  require terms_of(platform, a) == terms_of(platform, b)
  claim a == b
  decreases a.size

  if a.size > 0 and b.size > 0 {
    after_a = key_terms(a[0].last.keys) + terms_of(platform, a[1..])
    after_b = key_terms(b[0].last.keys) + terms_of(platform, b[1..])
    modifiers_agree(
      listed(platform, a[0].last.held),
      after_a,
      listed(platform, b[0].last.held),
      after_b,
    )
    prove a[0].last.held == b[0].last.held
    keys_agree(
      a[0].last.keys,
      terms_of(platform, a[1..]),
      b[0].last.keys,
      terms_of(platform, b[1..]),
    )
    terms_give_parts(layout, platform, a[1..], b[1..])
  }
}

proof fn modifiers_agree(a: [Modifier], after_a: [Term], b: [Modifier], after_b: [Term]) {
  require after_a.size > 0,
    after_a[0] is not :modifier(_),
    after_b.size > 0,
    after_b[0] is not :modifier(_)
  require modifier_terms(a) + after_a == modifier_terms(b) + after_b
  claim a == b and after_a == after_b
}

proof fn keys_agree(a: Keys, after_a: [Term], b: Keys, after_b: [Term]) {
  require key_terms(a) + after_a == key_terms(b) + after_b
  claim a == b and after_a == after_b

  if a is :range(x) and b is :range(y) { cap_is_in_one_place(x.series, x.first, y.series, y.first) }
}

proof fn cap_is_in_one_place(a: Series, i: Int, b: Series, j: Int) {
  require 0 <= i < a.caps().size, 0 <= j < b.caps().size, a.caps()[i] == b.caps()[j]
  claim a == b and i == j
}
