// Finds a text that can be cut into pieces in two ways, by Sardinas and Patterson's method.
//
// Two such readings start with different pieces, so one gets ahead of the other. All that matters
// from then on is its lead: the text that the other has yet to match. The search follows each lead
// that can arise, and the pieces are ambiguous if the reading that's behind can ever draw level.

// Returns none if no run of these pieces, however long, spells the same text as another.
pub fn find_ambiguous(pieces: [Text]) -> Text? {
  if pieces.any(piece => piece.is_empty()) { return "" }

  // Each lead, with the whole text of the reading that's ahead.
  var leads = Map<Text, Text>()
  for i, piece in pieces {
    for j, other in pieces {
      if i != j and piece.strip_prefix(other) is some(lead) { leads[lead] = piece }
    }
  }

  // This ends because every lead is the end of some piece, and none is followed twice.
  var followed = 0
  while followed < leads.size {
    lead = copy leads.key_at(followed)
    text = copy leads.value_at(followed)
    if lead.is_empty() { return text }
    for piece in pieces {
      if lead.strip_prefix(piece) is some(rest) {
        _ = leads.get_or_insert(rest, text)
      } else if piece.strip_prefix(lead) is some(rest) {
        _ = leads.get_or_insert(rest, text + rest)
      }
    }

    followed += 1
  }

  none
}
