// Reads a layout from a table with one line for each key.

part of layout

pub type TableError = bad_cell(Cell) | extra_cell(Cell)
pub data Cell { line_number: Int, text: Text }

TableError is Shown {
  fn text(self) -> Text {
    match self {
      :bad_cell(cell) =>
        "line {cell.line_number} of the layout: can't read \"{revealed(cell.text)}\""
      :extra_cell(cell) => "line {cell.line_number} of the layout: \"{cell.text}\" is a fifth level"
    }
  }
}

// A line has a position, and then what the key types alone, with Shift, with AltGr and with both.
// Each of those is a character, a code such as U+0020, a dead key such as dead:^, or none, and the
// last ones can be left out. The line may end with cap=NAME. One that starts with # is a comment.
pub fn Layout.parse(text: Str) -> Layout fails TableError | LayoutError {
  var keys = List<Key>()
  for index, line in text.lines() {
    // Tables can be joined, so a file's byte order mark may come before any line.
    words = line.trim_prefix("\u{feff}").words().list()
    if words.is_empty() or words[0].starts_with("#") { continue }
    keys.push(parse_key(words[0], words[1..], index + 1))
  }

  Layout.new(keys)
}

fn parse_key(position: Str, words: [Str], line_number: Int) -> Key fails TableError {
  cap_start = words.find_where(word => word.starts_with("cap=")) else words.size

  // An invisible character would make a position that no shortcut names, or move the columns along.
  // A key that types one gives its code.
  for word in [position] + words[..cap_start] {
    if not shows_every_character(word) { fail :bad_cell(Cell { line_number, text: word }) }
  }

  var outputs = List.filled(Level.all.size, Output.nothing)
  for i, word in words[..cap_start] {
    if i >= outputs.size { fail :extra_cell(Cell { line_number, text: word }) }
    outputs[i] = parse_output(word) else fail :bad_cell(Cell { line_number, text: word })
  }

  var key = Key.new(position, outputs[0], outputs[1], outputs[2], outputs[3])
  if cap_start < words.size {
    key.cap = words[cap_start..].join(" ").trim_prefix("cap=").trim()
    if key.cap.is_empty() { fail :bad_cell(Cell { line_number, text: "cap=" }) }
  }

  key
}

fn parse_output(cell: Str) -> Output? {
  if cell == "none" { return :nothing }
  if cell.strip_prefix("dead:") is some(accent) { return :dead(try parse_character(accent)) }
  :character(try parse_character(cell))
}

fn parse_character(cell: Str) -> Char? {
  if only_character(cell) is some(character) { return character }
  digits = try cell.strip_prefix("U+")
  Char.of(try u32.of(try digits.parse_digits(16)))
}
