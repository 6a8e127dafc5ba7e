// Finds a text that can be cut into pieces in two ways, by Sardinas and Patterson's method.
//
// Two such readings start with different pieces, so one gets ahead of the other. All that matters
// from then on is its lead: the text that the other has yet to match. The search follows each lead
// that can arise, and the pieces are ambiguous if the reading that's behind can ever draw level.

part proofs/ambiguity

// Returns none if no run of these pieces, however long, spells the same text as another.
pub fn find_ambiguous(pieces: [Text]) -> Text? {
  claim if result is none { is_unambiguous(pieces) }
  claim terminates

  if pieces.any(piece => piece.is_empty()) { return "" }

  // A piece can only start with those that have its first byte.
  by_initial = index_by_initial(pieces)

  // Each lead, with the whole text of the reading that's ahead.
  var leads = Map<Text, Text>()
  for i, piece in pieces {
    invariant every done in 0..i { has_first_leads(pieces, done, pieces.size, leads) }
    invariant are_ends(pieces, leads)

    alike = by_initial[piece[0]]
    for at, j in alike {
      invariant every done in 0..i { has_first_leads(pieces, done, pieces.size, leads) }
      invariant every done in alike[..at] { i == done or has_lead(piece, pieces[done], leads) }
      invariant are_ends(pieces, leads)

      if i != j and piece.strip_prefix(pieces[j]) is some(lead) { leads[lead] = piece }
    }
  }

  // This ends because every lead is the end of some piece, and none is followed twice.
  var followed = 0
  while followed < leads.size {
    decreases ends(pieces).size - followed
    invariant 0 <= followed <= leads.size
    invariant are_ends(pieces, leads)
    invariant every done in 0..pieces.size { has_first_leads(pieces, done, pieces.size, leads) }
    invariant every done in 0..followed {
      leads.key_at(done).size > 0 and has_next_leads(pieces, leads.key_at(done), leads)
    }

    proof leads_are_few(pieces, leads)
    lead = copy leads.key_at(followed)
    text = copy leads.value_at(followed)
    if lead.is_empty() { return text }
    for at, piece in pieces {
      invariant followed < leads.size and leads.key_at(followed) == lead
      invariant every done in 0..pieces.size { has_first_leads(pieces, done, pieces.size, leads) }
      invariant every done in 0..followed {
        leads.key_at(done).size > 0 and has_next_leads(pieces, leads.key_at(done), leads)
      }

      invariant has_next_leads(pieces[..at], lead, leads)
      invariant are_ends(pieces, leads)

      if lead.strip_prefix(piece) is some(rest) {
        _ = leads.get_or_insert(rest, text)
      } else if piece.strip_prefix(lead) is some(rest) {
        _ = leads.get_or_insert(rest, text + rest)
      }
    }

    followed += 1
  }

  proof closed_is_unambiguous(pieces, leads)
  none
}

// Lists the pieces' indexes under their first bytes.
fn index_by_initial(pieces: [Text]) -> List<List<Size>> {
  proved require every piece in pieces { piece.size > 0 }
  claim result.size == 256
  claim every i, piece in pieces { result[piece[0]].has(i) }
  claim every indexes in result {
    every i in indexes { i < pieces.size }
  }

  var by_initial = List.filled(256, List<Size>())
  for i, piece in pieces { by_initial[piece[0]].push(i) }

  by_initial
}

// Some pieces, one after another.
pub spec data Run { pieces: List<List<u8>> }

pub spec fn is_unambiguous(pieces: [Text]) -> Bool {
  opaque
  every i, piece in pieces {
    piece.size > 0 and every j in 0..i { pieces[j] != piece }
  }
    and every a: Run {
      every b: Run {
        if is_made_of(a.pieces, pieces)
            and is_made_of(b.pieces, pieces)
            and spelled(a.pieces) == spelled(b.pieces) {
          a.pieces == b.pieces
        }
      }
    }
}

pub spec fn is_made_of(run: [[u8]], pieces: [Text]) -> Bool {
  every used in run {
    any piece in pieces { piece == used }
  }
}

pub spec fn spelled(run: [[u8]]) -> [u8] {
  if run.size == 0 { "" } else { run[0] + spelled(run[1..]) }
}
