// Condenses a family of keystrokes, such as Ctrl+1 to Ctrl+9, into as few parts as it can.
//
// It goes by the caps and the modifiers that are really pressed, and not by how the shortcuts were
// defined, since a layout may put neighboring characters on different levels.

import ./fallback { capitals }
import ./keystrokes { Keystroke, Keystrokes }
import ./modifiers { Modifiers }

// "1–2" is no shorter than naming both keys.
const shortest_range = 3

const arrow_caps: List<Text> = ["ArrowUp", "ArrowDown", "ArrowLeft", "ArrowRight"]
const digit_caps: List<Text> = numbered("", 0, 9)
const keypad_caps: List<Text> = numbered("Numpad", 0, 9)
const function_caps: List<Text> = numbered("F", 1, 24)

fn numbered(prefix: Str, first: u8, last: u8) -> List<Text> {
  var caps = List<Text>()
  for number in first..=last { caps.push("{prefix}{number}") }
  caps
}

// Keys whose order a reader knows, so that two of them tell which others are between.
pub type Series = digits | keypad_digits | function_keys | letters

pub fn Series.caps(self) -> [Text] {
  match self {
    :digits => digit_caps
    :keypad_digits => keypad_caps
    :function_keys => function_caps
    :letters => capitals
  }
}

// The keys of a series from one index to another, including both.
pub data Range { series: Series, first: Size, last: Size } where first <= last < series.caps().size

pub type Keys = one(Text) | range(Range) | arrows

// Some keys that are each pressed with the same modifiers.
pub data Span { held: Modifiers, keys: Keys }

// Whether a reader of the span's label would take it to include this keystroke.
pub spec fn Span.covers(self, held: Modifiers, cap: Text) -> Bool {
  @held == held and match @keys {
    :one(only) => cap == only
    :range(range) => any i in range.first..range.last + 1 { range.series.caps()[i] == cap }
    :arrows => cap == "ArrowUp" or cap == "ArrowDown" or cap == "ArrowLeft" or cap == "ArrowRight"
  }
}

fn Span.has(self, keystroke: Keystroke) -> Bool {
  claim result == @covers(keystroke.held, keystroke.cap())

  cap = keystroke.cap()
  @held == keystroke.held and match @keys {
    :one(only) => cap == only
    :range(range) => range.series.caps()[range.first..range.last + 1].has(cap)
    :arrows => arrow_caps.has(cap)
  }
}

// One part of a family's label: some keystrokes in order, and then any one of a span's.
pub data Part { earlier: List<Keystroke>, last: Span }

// Whether a reader of the part's label would take it to include these keystrokes.
pub spec fn Part.covers(self, member: Keystrokes) -> Bool {
  last = member[member.size - 1]
  member[..member.size - 1] == @earlier and @last.covers(last.held, last.cap())
}

// The parts come in the order of their earliest members.
pub fn condense(members: [Keystrokes]) -> List<Part> {
  claim every member in members { result.any(part => part.covers(member)) }
  claim every part in result { covers_only(part, members) }

  endings = last_steps(members)
  var parts = List<Part>(), spans_after = Map<List<Keystroke>, List<Span>>()
  for at, member in members {
    invariant every done in members[..at] { parts.any(part => part.covers(done)) }
    invariant every part in parts { covers_only(part, members) }
    invariant every start, spans in spans_after {
      every span in spans { parts.has(Part { earlier: start, last: span }) }
    }

    earlier = member[..member.size - 1]
    last = member[member.size - 1]
    edit spans = spans_after.get_or_insert(earlier, [])
    if spans.any(span => span.has(last)) { continue }

    span = widest_span(last, endings[earlier])
    prove covers_only(Part { earlier, last: span }, members)
    spans.push(span)
    parts.push(Part { earlier, last: span })
  }

  parts
}

// Groups the members' last keystrokes by those that come before them.
fn last_steps(members: [Keystrokes]) -> Map<List<Keystroke>, List<Keystroke>> {
  claim every member in members { is_filed(member, result) }
  claim are_all_among(result, members)

  var endings = Map<List<Keystroke>, List<Keystroke>>()
  for at, member in members {
    invariant every done in members[..at] { is_filed(done, endings) }
    invariant are_all_among(endings, members)

    endings.get_or_insert(member[..member.size - 1], []).push(member[member.size - 1])
  }

  endings
}

spec fn is_filed(member: Keystrokes, endings: Map<List<Keystroke>, List<Keystroke>>) -> Bool {
  endings.get(member[..member.size - 1]) is some(lasts) and lasts.has(member[member.size - 1])
}

spec fn are_all_among(
  endings: Map<List<Keystroke>, List<Keystroke>>,
  members: [Keystrokes],
) -> Bool {
  every earlier, lasts in endings {
    every last in lasts {
      any member in members {
        member[..member.size - 1] == earlier and member[member.size - 1] == last
      }
    }
  }
}

pub spec fn covers_only(part: Part, members: [Keystrokes]) -> Bool {
  every cap: Text {
    if part.last.covers(part.last.held, cap) {
      any member in members {
        last = member[member.size - 1]
        member[..member.size - 1] == part.earlier
          and last.held == part.last.held
          and last.cap() == cap
      }
    }
  }
}

spec fn spans_only(span: Span, members: [Keystroke]) -> Bool {
  every cap: Text {
    if span.covers(span.held, cap) {
      any member in members { member.held == span.held and member.cap() == cap }
    }
  }
}

fn widest_span(member: Keystroke, members: [Keystroke]) -> Span {
  proved require members.has(member)
  claim result.covers(member.held, member.cap()) and spans_only(result, members)

  held = member.held
  cap = member.cap()
  if arrow_caps.has(cap) and arrow_caps.all(arrow => is_member(members, held, arrow)) {
    return Span { held, keys: :arrows }
  }

  for series in Series.all {
    caps = series.caps()
    at = caps.find(cap) else continue
    var first = at, last = at
    while first > 0 and is_member(members, held, caps[first - 1]) { first -= 1 }
    while last + 1 < caps.size and is_member(members, held, caps[last + 1]) { last += 1 }
    if last + 1 - first >= shortest_range {
      return Span { held, keys: :range(Range { series, first, last }) }
    }
  }

  Span { held, keys: :one(cap) }
}

fn is_member(members: [Keystroke], held: Modifiers, cap: Text) -> Bool {
  members.any(member => member.held == held and member.cap() == cap)
}
