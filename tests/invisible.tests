// Text that's copied from a web page or saved by an editor may have characters that nobody sees.

import ../shortcuts { Layout, Shortcut }

const invisible = "\u{1}\u{b}\u{85}\u{a0}\u{ad}\u{200b}\u{200e}\u{2028}\u{3000}\u{fe0f}\u{feff}"

// The text with one invisible character more, for each such character and each place.
fn spoiled(text: Str) -> List<Text> {
  var texts = List<Text>()
  for character in invisible.chars {
    for at in 0..=text.char_count() {
      var characters = text.char_list()
      characters.insert(at, character)
      texts.push(characters.map(one => "{one}").join(""))
    }
  }

  texts
}

test "a table is either refused or means what it shows" {
  table = "# Keys\nKeyE  e  none  €\n\nEqual  dead:´  U+0020\nEnter\n"
  keys = Layout.parse(table).keys
  for text in spoiled(table) {
    layout = Layout.parse(text) catch _ { continue }
    expect layout.keys == keys
  }
}

test "a shortcut with an invisible character beside its words is refused" {
  for text in spoiled(each("Ctrl+S", "Alt + KeyW", "F5", "Ctrl++", "é")) {
    expect Shortcut.parse(text) fails _
  }
}

test "a sequence with an invisible character beside its words is refused" {
  for text in spoiled("Ctrl+K g F5") { expect Shortcut.parse(text) fails _ }
}
