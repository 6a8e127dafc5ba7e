import ./shortcuts { Layout, Level }

test "each sample, with or without a keypad, has every printable ASCII character" {
  layout = Layout.parse(each(us, german, french) + each("", keypad))
  for code in u8(' ')..=u8('~') {
    expect layout.keys.any(key => Level.all.any(level => {
      key.output(level) == :character(Char(code)) or key.output(level) == :dead(Char(code))
    }))
  }
}

fn top_letters(table: Str) -> Text {
  keys = Layout.parse(table).keys
  ["KeyQ", "KeyW", "KeyE", "KeyR", "KeyT", "KeyY"]
    .flat_map(position => keys.filter(key => key.position == position).map(key => key.cap))
    .join("")
}

test "each sample's top row spells its name" {
  expect top_letters(us) == "QWERTY"
  expect top_letters(german) == "QWERTZ"
  expect top_letters(french) == "AZERTY"
}

// The main block's positions, from left to right.
const rows: List<Text> = [
  "Backquote Digit1 Digit2 Digit3 Digit4 Digit5 Digit6 Digit7 Digit8 Digit9 Digit0 Minus Equal",
  "KeyQ KeyW KeyE KeyR KeyT KeyY KeyU KeyI KeyO KeyP BracketLeft BracketRight",
  "KeyA KeyS KeyD KeyF KeyG KeyH KeyJ KeyK KeyL Semicolon Quote Backslash",
  "IntlBackslash KeyZ KeyX KeyC KeyV KeyB KeyN KeyM Comma Period Slash",
]

// Writes one level of the main block, with a space where there's no key or it gives nothing.
fn rows_at(table: Str, level: Level) -> List<Text> {
  keys = Layout.parse(table).keys
  rows.map(row => {
    cells = row.words().map(position => {
      key = keys.first_where(key => key.position == position) else return " "
      match key.output(level) {
        :character(character) | :dead(character) => "{character}"
        :nothing => " "
      }
    })

    "{cells.join("").trim_end()}"
  })
}

test "each sample has its characters where the real keyboard does" {
  expect rows_at(us, :plain) == ["`1234567890-=", "qwertyuiop[]", `asdfghjkl;'\`, " zxcvbnm,./"]
  expect rows_at(us, :shift) == ["~!@#$%^&*()_+", `QWERTYUIOP{}`, `ASDFGHJKL:"|`, " ZXCVBNM<>?"]

  expect rows_at(german, :plain) == ["^1234567890ß´", "qwertzuiopü+", "asdfghjklöä#", "<yxcvbnm,.-"]
  expect rows_at(german, :shift)
    == ["°!\"§$%&/()=?`", "QWERTZUIOPÜ*", "ASDFGHJKLÖÄ'", ">YXCVBNM;:_"]
  expect rows_at(german, :alt_graph) == [`  ²³   {[]}\`, "@ €        ~", "", "|      µ"]

  expect rows_at(french, :plain) == [`²&é"'(-è_çà)=`, "azertyuiop^$", "qsdfghjklmù*", "<wxcvbn,;:!"]
  expect rows_at(french, :shift) == [" 1234567890°+", "AZERTYUIOP¨£", "QSDFGHJKLM%µ", ">WXCVBN?./§"]
  expect rows_at(french, :alt_graph) == ["  ~#\{[|`\\^@]}", "  €        ¤", "", ""]
}
