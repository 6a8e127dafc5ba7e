test "one character is a character, and anything longer is a position" {
  expect Step.parse("Primary+/") == Step { primary: true, trigger: :character('/') }
  expect Step.parse("Alt+KeyW") == Step { alt: true, trigger: :position("KeyW") }
  expect Step.parse("F5") == Step { trigger: :position("F5") }
  expect Step.parse("§") == Step { trigger: :character('§') }
}

test "a capital letter doesn't imply Shift" {
  expect Step.parse("Ctrl+S") == Step { control: true, trigger: :character('s') }
  expect Step.parse("Ctrl+Ö") == Step { control: true, trigger: :character('ö') }
}

test "plus is a key too" {
  expect Step.parse("+") == Step { trigger: :character('+') }
  expect Step.parse(each("Ctrl++", "Ctrl + +")) == Step { control: true, trigger: :character('+') }
}

test "modifiers go by their usual names, in any case and order" {
  expect "{Step.parse("cmd + SHIFT + Option + control + Mod + x")}"
    == "Primary+Ctrl+Alt+Shift+Meta+x"
  expect Step.parse("{each("Meta", "Command", "Super", "Win")}+x")
    == Step { meta: true, trigger: :character('x') }
}

test "a modifier that's named twice is still held" {
  word = each("Primary", "Ctrl", "Alt", "Shift", "Meta")
  expect "{Step.parse("{word}+{word}+x")}" == "{word}+x"
}

test "a shortcut needs a key" {
  text = each("", " ", "Ctrl+", "Ctrl+Shift", "Alt")
  expect Step.parse(text) fails :missing_key(_)
}

test "slips and sequences are refused as a step" {
  expect Step.parse("Crtl+S") fails :unknown_modifier("Crtl")
  expect Step.parse("Ctrl++S") fails :unknown_modifier("")
  expect Step.parse("Ctrl+K Ctrl+C") fails :unknown_modifier("K Ctrl")
  expect Step.parse("G I") fails :not_one_key("G I")
}

test "a refused shortcut's message says what's wrong with it" {
  expect Shortcut.parse("Ctrl+") fails error
    and "{error}" == "the shortcut \"Ctrl+\" doesn't end with a key"
  expect Shortcut.parse("Crtl+S") fails error and "{error}" == "\"Crtl\" isn't a modifier"
}

test "an invisible character doesn't turn a key into a position" {
  expect Step.parse("Ctrl+\u{a0}S") fails error
    and "{error}" == "\"<U+00A0>S\" is neither one character nor a position"
  expect Step.parse("\u{feff}F5") fails :not_one_key(_)
}

test "a written definition reads back the same" (random_step: Step) {
  trigger: Trigger = each(:character('+'), :character('é'), :position("Enter"))
  step = Step { ..random_step, trigger }
  expect Step.parse("{step}") == step
}

test "any text is either read or refused" (text: Text) {
  _ = Shortcut.parse(text) catch _ { return }
}

fn steps_of(text: Str) -> List<Text> { Shortcut.parse(text).steps.map(step => "{step}") }

test "plain spaces part the steps of a sequence" {
  expect steps_of("Primary+K Primary+S") == ["Primary+k", "Primary+s"]
  expect steps_of(each("g i", "g  i", " g i ", "\tg i\n")) == ["g", "i"]
  expect steps_of("Ctrl++ Ctrl+,") == ["Ctrl++", "Ctrl+,"]
  expect steps_of("+ + g +") == ["+", "+", "g", "+"]
  expect steps_of("Ctrl+Page Up") == ["Ctrl+Page", "Up"]
}

test "text that reads as one step is one step" {
  expect steps_of(each("Ctrl + S", "Ctrl+ S", "Ctrl +S", " Ctrl+S ", "Ctrl+ Ctrl+S")) == ["Ctrl+s"]
  expect steps_of(each("Ctrl + +", "Ctrl+ +", "Ctrl ++")) == ["Ctrl++"]
}

test "one malformed step refuses the whole sequence" {
  expect Shortcut.parse("Ctrl+K Ctrl+") fails :missing_key("Ctrl+")
  expect Shortcut.parse("Ctrl+K Shift") fails :missing_key("Shift")
  expect Shortcut.parse("Ctrl + K Ctrl + S") fails :missing_key("Ctrl")
  expect Shortcut.parse("Ctrl+K Crtl+S x") fails :unknown_modifier("Crtl")
}

test "only plain spaces part steps, and a step of a sequence has no space in it" {
  text = each("g\ti", "g \ti", "g\n i", "g\u{a0}i", "g \u{a0} i", "Ctrl+\tK x", "x Ctrl+\u{a0}")
  expect Shortcut.parse(text) fails :not_one_key(_)
}

test "a slip in one step is reported as that step's, even with spaces around its pluses" {
  text = each("", " ", "Ctrl + ", "Ctrl + Shift", "Ctrl + Shfit + S", "Ctrl+\u{a0}S", "Ctrl++S")
  expect Step.parse(text) fails error and Shortcut.parse(text) fails same and same == error
}

test "a written sequence reads back the same" (first: Step, second: Step, third: Step) {
  triggers: List<Trigger> = [:character('+'), :character('g'), :position("Enter")]
  steps = [first, second, third].map(step => Step { ..step, trigger: triggers[each(0..3)] })
  shortcut = Shortcut { steps: steps[..each(1..4)] }
  expect Shortcut.parse("{shortcut}") == shortcut
}
