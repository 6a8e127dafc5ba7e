import ./shortcuts { Layout, Level }

test "each sample, with or without a keypad, has every printable ASCII character" {
  layout = Layout.parse(each(us, german, french) + each("", keypad))
  for code in u8(' ')..=u8('~') {
    expect layout.keys.any(key => Level.all.any(level => {
      key.output(level) == :character(Char(code)) or key.output(level) == :dead(Char(code))
    }))
  }
}

fn top_letters(table: Str) -> Text {
  keys = Layout.parse(table).keys
  ["KeyQ", "KeyW", "KeyE", "KeyR", "KeyT", "KeyY"]
    .flat_map(position => keys.filter(key => key.position == position).map(key => key.cap))
    .join("")
}

test "each sample's top row spells its name" {
  expect top_letters(us) == "QWERTY"
  expect top_letters(german) == "QWERTZ"
  expect top_letters(french) == "AZERTY"
}
