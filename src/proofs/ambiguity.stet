// Why the pieces are unambiguous once every lead has been followed and none is empty, and why the
// leads run out.

part of ambiguity

// If the longer text starts with the shorter, what's left over is one of the leads.
spec fn has_lead(longer: [u8], shorter: [u8], leads: Map<Text, Text>) -> Bool {
  not shorter.is_prefix_of(longer)
    or any at in 0..leads.size { leads.key_at(at) == longer[shorter.size..] }
}

// The leads that the piece at i has over the first few pieces.
spec fn has_first_leads(pieces: [Text], i: Int, count: Int, leads: Map<Text, Text>) -> Bool {
  0 <= i < pieces.size
    and count <= pieces.size
    and every j in 0..count { i == j or has_lead(pieces[i], pieces[j], leads) }
}

// The leads that come next, when the reading that's behind takes one of these pieces.
spec fn has_next_leads(pieces: [Text], lead: [u8], leads: Map<Text, Text>) -> Bool {
  every piece in pieces {
    has_lead(lead, piece, leads) and (lead == piece or has_lead(piece, lead, leads))
  }
}

spec fn is_closed(pieces: [Text], leads: Map<Text, Text>) -> Bool {
  every i in 0..pieces.size {
    pieces[i].size > 0 and has_first_leads(pieces, i, pieces.size, leads)
  }
    and every at in 0..leads.size {
      leads.key_at(at).size > 0 and has_next_leads(pieces, leads.key_at(at), leads)
    }
}

proof fn closed_is_unambiguous(pieces: [Text], leads: Map<Text, Text>) {
  require is_closed(pieces, leads)
  claim is_unambiguous(pieces)

  prove every a: Run {
    every b: Run {
      if is_made_of(a.pieces, pieces)
          and is_made_of(b.pieces, pieces)
          and spelled(a.pieces) == spelled(b.pieces) {
        a.pieces == b.pieces
      }
    }
  } by {
    runs_agree(pieces, leads, a.pieces, b.pieces)
  }
}

proof fn runs_agree(pieces: [Text], leads: Map<Text, Text>, a: [[u8]], b: [[u8]]) {
  require is_closed(pieces, leads), is_made_of(a, pieces), is_made_of(b, pieces)
  require spelled(a) == spelled(b)
  claim a == b
  decreases a.size

  if a.size > 0 and b.size > 0 {
    if a[0] == b[0] {
      runs_agree(pieces, leads, a[1..], b[1..])
    } else if a[0].size >= b[0].size {
      never_draws_level(pieces, leads, a[0][b[0].size..], a[1..], b[1..])
    } else {
      never_draws_level(pieces, leads, b[0][a[0].size..], b[1..], a[1..])
    }
  }
}

proof fn never_draws_level(
  pieces: [Text],
  leads: Map<Text, Text>,
  lead: [u8],
  ahead: [[u8]],
  behind: [[u8]],
) {
  require is_closed(pieces, leads), is_made_of(ahead, pieces), is_made_of(behind, pieces)
  require any at in 0..leads.size { leads.key_at(at) == lead }
  claim lead + spelled(ahead) != spelled(behind)
  decreases ahead.size + behind.size

  if behind.size > 0 and lead + spelled(ahead) == spelled(behind) {
    piece = behind[0]
    if lead.size >= piece.size {
      never_draws_level(pieces, leads, lead[piece.size..], ahead, behind[1..])
    } else {
      never_draws_level(pieces, leads, piece[lead.size..], behind[1..], ahead)
    }
  }
}

// Each piece, with none, some or all of its start left off.
spec fn ends(pieces: [Text]) -> [[u8]] { pieces.flat_map(piece => ends_of(piece)) }

spec fn ends_of(piece: [u8]) -> [[u8]] { range_list(0, piece.size + 1).map(at => piece[at..]) }

spec fn are_ends(pieces: [Text], leads: Map<Text, Text>) -> Bool {
  every at in 0..leads.size { is_an_end(pieces, leads.key_at(at)) }
}

spec fn is_an_end(pieces: [Text], lead: [u8]) -> Bool {
  any piece in pieces {
    lead.size <= piece.size and piece.bytes[piece.size - lead.size..] == lead
  }
}

proof fn leads_are_few(pieces: [Text], leads: Map<Text, Text>) {
  require are_ends(pieces, leads)
  claim leads.size <= ends(pieces).size

  prove every lead in leads.keys() { ends(pieces).has(lead.bytes) } by { is_listed(pieces, lead) }

  pigeonhole(leads.keys(), lead => lead.bytes, ends(pieces))
}

proof fn is_listed(pieces: [Text], lead: [u8]) {
  require is_an_end(pieces, lead)
  claim ends(pieces).has(lead)

  prove every piece in pieces {
    if lead.size <= piece.size {
      ends_of(piece)[piece.size - lead.size] == piece.bytes[piece.size - lead.size..]
    }
  }
}
