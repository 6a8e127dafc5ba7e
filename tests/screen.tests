// A model of a screen that draws a left-to-right line by Unicode's bidirectional algorithm, whose
// rules the comments name as UAX #9 does. It knows just the characters that the tests use, and has
// no embeddings, isolates or pairs of brackets.

type Class = left | right | arabic | digit | arabic_digit | sign | separator | accent | neutral

fn class_of(character: Char) -> Class {
  match character {
    'A'..='Z' | 'a'..='z' | 'А'..='я' | '\u{200e}' => :left
    '\u{5be}' | '\u{5d0}'..='\u{5f4}' | '\u{7ca}' | '\u{200f}' | '\u{fb2a}' | '\u{1e900}' => :right
    '\u{61b}'..='\u{64a}' | '\u{780}' | '\u{fefb}' => :arabic
    '0'..='9' | '\u{6f0}'..='\u{6f9}' => :digit
    '\u{660}'..='\u{669}' => :arabic_digit
    '+' | '-' => :sign
    ',' | '.' | '/' | '\u{60c}' => :separator
    '\u{5b4}' | '\u{64e}' => :accent
    ' ' | '!' | '–' | '◌' | '⌃' | '⌥' | '⇧' | '⌘' => :neutral
    else => panic("the screen can't draw U+{Int(character).hex(4)}")
  }
}

// Returns the characters that are seen, from the left.
pub fn drawn(line: Str) -> Text {
  characters = line.char_list()
  levels = levels_of(characters.map(class_of))
  var cells = List.filled_by(characters.size, i => (levels[i], characters[i]))

  // L2
  for level in [2, 1] {
    runs = cells.chunks_by(cell => cell.0 >= level).map(run => run.list())
    cells = runs.flat_map(run => if run[0].0 >= level { run.reversed() } else { run })
  }

  cells
    .filter(cell => cell.1 is not '\u{61c}' | '\u{200e}' | '\u{200f}')
    .map(cell => "{cell.1}")
    .join("")
}

fn levels_of(take classes: List<Class>) -> List<Int> {
  // W1 and W2
  for i in 0..classes.size {
    if classes[i] == :accent { classes[i] = classes.get(i - 1) else :left }
    if classes[i] == :digit and last_letter(classes[..i]) == :arabic { classes[i] = :arabic_digit }
  }

  // W4
  for i in 1..classes.size - 1 {
    if classes[i - 1] == classes[i + 1]
        and (classes[i - 1], classes[i]) is (:digit, :sign | :separator)
          | (:arabic_digit, :separator) {
      classes[i] = classes[i - 1]
    }
  }

  // W7
  for i in 0..classes.size {
    if classes[i] == :digit and last_letter(classes[..i]) == :left { classes[i] = :left }
  }

  // N1, N2 and I1
  List.filled_by(classes.size, i => match classes[i] {
    :left => 0
    :right | :arabic => 1
    :digit | :arabic_digit => 2
    else => {
      before = classes[..i].last_where(has_direction) else :left
      after = classes[i..].first_where(has_direction) else :left
      if before != :left and after != :left { 1 } else { 0 }
    }
  })
}

fn last_letter(classes: [Class]) -> Class {
  classes.last_where(class => class is :left | :right | :arabic) else :left
}

fn has_direction(class: Class) -> Bool { class is not :sign | :separator | :neutral }

test "the screen turns round what a real one does" {
  expect drawn("Ctrl+\u{5e1} 1") == "Ctrl+1 \u{5e1}"
  expect drawn("Ctrl+\u{5dc} 1–3") == "Ctrl+3–1 \u{5dc}"
  expect drawn("⌘\u{5dc} ⌘\u{5d3}") == "⌘\u{5d3}⌘ \u{5dc}"
  expect drawn("\u{5dc} 1-2") == "1-2 \u{5dc}" and drawn("\u{633} 1-2") == "2-1 \u{633}"
  expect drawn("\u{661} \u{662}") == "\u{662} \u{661}"
}
