import ./layouts { french, german, keypad, us }
import ./platforms { linux, mac, windows }

fn keyboard(table: Str, platform: Platform) -> Keyboard { Keyboard(Layout.parse(table), platform) }

test "one shortcut has a different label on each keyboard" {
  comment = Shortcut.parse("Primary+/")
  expect keyboard(us, mac()).label(comment).symbols == "⌘/"
  expect keyboard(german, mac()).label(comment).symbols == "⇧⌘7"
  expect keyboard(german, windows()).label(comment).words == "Ctrl+Shift+7"
  expect keyboard(french, linux()).label(comment).spoken == "Control Shift colon"
}

test "a position is labeled with the cap that the layout has there" {
  forward = Shortcut.parse("KeyW")
  expect keyboard(us, windows()).label(forward).words == "W"
  expect keyboard(french, windows()).label(forward).words == "Z"
}

test "Windows says AltGr for typing, and Ctrl+Alt for a shortcut's own modifiers" {
  expect keyboard(german, windows()).label(Shortcut.parse("@")).words == "AltGr+Q"
  expect keyboard(german, windows()).label(Shortcut.parse("Alt+Ctrl+Q")).words == "Ctrl+Alt+Q"
}

test "an unreachable shortcut has a reason and no label" {
  expect keyboard(german, windows()).label(Shortcut.parse("Primary+`")) fails error
    and "{error}" == "Primary+` can't be pressed: that character is only on a dead key"
}

test "the samples can be used on every platform" {
  _ = keyboard(each(us, german, french) + keypad, each(mac(), windows(), linux()))
}

test "a name that could mean two keys is refused, in any style" {
  var platform = windows()
  name = each("F1", "Alt")
  platform.keys["Tab"] = each(
    Label { symbols: name, words: "Tab", spoken: "Tab" },
    Label { symbols: "Tab", words: name, spoken: "Tab" },
    Label { symbols: "Tab", words: "Tab", spoken: name },
  )

  expect keyboard(us, platform) fails NameError.repeated_name(repeated) and repeated == name

  // It does no harm on a layout that doesn't have the key.
  _ = keyboard("F1", platform)
}

test "a blank name is refused, in any style" {
  var platform = windows()
  platform.modifiers[:shift] = each(
    Label { symbols: "", words: "Shift", spoken: "Shift" },
    Label { symbols: "⇧", words: " ", spoken: "Shift" },
    Label { symbols: "⇧", words: "Shift", spoken: "" },
  )

  expect keyboard(us, platform) fails NameError.blank_name(_)
}
