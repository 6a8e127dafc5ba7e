import ../layouts { french, german, keypad, us }
import ../platforms { linux, mac, windows }

// Gives the keystroke as in "control shift Digit7", or else the obstacle.
fn keys(table: Str, platform: Platform, definition: Str) -> Text {
  layout = Layout.parse(table)
  step = Step.parse(definition)
  found = simplest(layout, platform, [], step) else return "{obstacle(layout, platform, step)}"
  held = Modifier.all.filter(modifier => found.held.has(modifier))
  (held.map(modifier => "{modifier.name}") + [found.key.position]).join(" ")
}

test "a character takes whatever modifiers type it" {
  expect keys(us, windows(), "Ctrl+/") == "control Slash"
  expect keys(german, windows(), "Ctrl+/") == "control shift Digit7"
  expect keys(french, windows(), "Ctrl+1") == "control shift Digit1"
  expect keys(german, linux(), "Ctrl+[") == "control alt_graph Digit8"
  expect keys(german, mac(), "Primary+[") == "alt meta Digit8"
}

test "a character moves with the layout, and a position stays" {
  expect keys(german, windows(), "Ctrl+Z") == "control KeyY"
  expect keys(german, windows(), "Ctrl+KeyZ") == "control KeyZ"
  expect keys(german, windows(), "Ctrl+Backquote") == "control Backquote"
}

test "the primary modifier depends on the platform, and may be named twice" {
  expect keys(us, mac(), "Primary+Ctrl+F") == "control meta KeyF"
  expect keys(us, windows(), "Primary+Ctrl+F") == "control KeyF"
}

test "the simplest level wins, and then the earlier key" {
  expect keys("KeyA a b x\nKeyB c x\nKeyC d x", linux(), "x") == "shift KeyB"
  expect keys("KeyA a x\nKeyB x", linux(), "x") == "KeyB"
}

test "a harder level is used when the simplest is blocked" {
  expect keys("KeyA a x\nKeyB b c x", linux(), "Shift+x") == "shift alt_graph KeyB"
}

test "the keypad is a last resort" {
  expect keys(keypad + german, windows(), "Ctrl+/") == "control shift Digit7"
  expect keys(keypad + german, windows(), "Ctrl+Shift+/") == "control shift NumpadDivide"
}

test "a modifier can't both type the character and be part of the step" {
  expect keys(german, windows(), "Ctrl+Shift+/") == "{Obstacle.modifier_in_use(:shift)}"
  expect keys(german, windows(), "Ctrl+[") == "{Obstacle.modifier_in_use(:control)}"
  expect keys(german, mac(), "Alt+[") == "alt is already needed to type that character"
}

test "a platform can let Shift count twice" {
  browser = Platform { ..windows(), shift_counts_twice: true }
  expect keys(us, browser, "Ctrl+Shift+?") == "control shift Slash"
  expect keys(german, browser, "Ctrl+[") == "{Obstacle.modifier_in_use(:control)}"
}

test "what the layout lacks is named" {
  expect keys(us, windows(), "Ctrl+ö") == "no key types that character"
  expect keys(us, windows(), "Ctrl+IntlBackslash") == "the layout has no key at that position"
  expect keys(german, windows(), "Ctrl+^") == "that character is only on a dead key"
  expect keys(french, linux(), "Ctrl+^") == "control alt_graph Digit9"
  expect keys("", windows(), "Ctrl+S") == "no key types that character"
}

test "what the platform lacks is named" {
  var terminal = linux()
  terminal.modifiers.retain((modifier, _) => modifier != :meta and modifier != :alt_graph)
  expect keys(german, terminal, "Meta+S") == "the platform has no meta modifier"
  expect keys(german, terminal, "@") == "the platform has no alt_graph modifier"
}

test "the obstacle is the one at the character's simplest level" {
  expect keys("KeyA a b x\nKeyB c x", windows(), "Ctrl+Shift+x")
    == "{Obstacle.modifier_in_use(:shift)}"
}
