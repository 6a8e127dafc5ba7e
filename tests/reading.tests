// Checks whole sheets against a person who has nothing but their text.

import sim
import ../layouts { french, german, keypad, us }
import ../platforms { linux, mac, windows }
import ../shortcuts {
  AltGraph, Binding, Key, Keyboard, Layout, Modifier, Output, Platform, Primary, Shortcut, Step,
  Trigger,
}
import ./person { Press, Style, fires, handfuls, read_label, sensed, us_letter }

fn effort(platform: Platform, press: Press) -> (Bool, Int) {
  (press.key.position.starts_with("Numpad"), sensed(platform, press.held).size)
}

// Tries every key with every set of modifiers, and returns the presses that take the least effort.
fn easiest(keyboard: Keyboard, step: Step) -> List<Press> {
  platform = keyboard.platform
  var letter = us_letter(keyboard, step)
  if keyboard.layout.keys.any(key => key.cap == letter) { letter = none }
  ways = handfuls(platform)
    .flat_map(held => keyboard.layout.keys.map(key => Press { held, key, letter }))
    .filter(press => fires(keyboard, press, step))

  least = ways.map(press => effort(platform, press)).min()
  ways.filter(press => effort(platform, press) == least)
}

// Random keyboards and bindings are made of six keys and five symbols. That's few enough that
// they often meet, and enough for a range.
type KeyIndex = Int where 0 <= it < 6
type Symbol = first | second | third | fourth | slash

// Says which keys and characters those are.
data Alphabet {
  positions: List<Text>,
  caps: List<Text>,
  // For each symbol, what shortcuts ask for and dead keys give, and then what other keys type.
  characters: List<Char>,
  typed: List<Char>,
  // Whether every step has Primary, so that any letter may fall back.
  adds_primary: Bool = false,
}

const digit_alphabet = Alphabet {
  positions: ["NumpadAdd", "Digit1", "Digit2", "Digit3", "Digit4", "Slash"],
  caps: ["NumpadAdd", "1", "2", "3", "4", "/"],
  characters: "1234/".char_list(),
  typed: "1234/".char_list(),
}

// An alphabet of a to d, some of which the layout may not type. There's no key at KeyD.
data RandomLetters { typed: [Typed; 4], caps: [KeyIndex?; 6], adds_primary: Bool }

// What a layout has in place of a Latin letter.
table Typed | letters: Str {
  cyrillic  | "фисв"
  capital   | "ABCD"
  small     | "abcd"
}

fn RandomLetters.build(self) -> Alphabet {
  var caps: List<Text> = ["NumpadAdd", "Ф", "И", "С", "Ч", "/"]

  // Any key may have a Latin cap, even one that another key falls back for. The last two are a
  // Cyrillic and a Greek cap that look like the first two.
  for at, cap in ["A", "B", "C", "D", "\u{410}", "\u{392}"] {
    if @caps[at] is some(i) { caps[i] = cap }
  }

  Alphabet {
    positions: ["NumpadAdd", "KeyA", "KeyB", "KeyC", "KeyX", "Slash"],
    caps,
    characters: "abcd/".char_list(),
    typed: List.filled_by(4, i => @typed[i].letters.char_list()[i]) + ['/'],
    adds_primary: @adds_primary,
  }
}

type RandomOutput = nothing | types(Symbol) | dead(Symbol)

fn RandomOutput.build(self, alphabet: Alphabet) -> Output {
  match self {
    :nothing => :nothing
    :types(symbol) => :character(alphabet.typed[Int(symbol)])
    :dead(symbol) => :dead(alphabet.characters[Int(symbol)])
  }
}

data RandomKeyboard {
  outputs: [[RandomOutput; 4]; 6],
  is_mac: Bool,
  // These come first in the platform's order.
  leading: List<Modifier>,
  lacks: Modifier?,
  primary: Primary,
  alt_graph: AltGraph,
  shift_counts_twice: Bool,
}

fn RandomKeyboard.build(self, alphabet: Alphabet) -> Keyboard {
  keys = List.filled_by(@outputs.size, i => Key {
    position: alphabet.positions[i],
    cap: alphabet.caps[i],
    plain: @outputs[i][0].build(alphabet),
    shift: @outputs[i][1].build(alphabet),
    alt_graph: @outputs[i][2].build(alphabet),
    shift_alt_graph: @outputs[i][3].build(alphabet),
  })

  names = if @is_mac { mac() } else { windows() }
  var platform = Platform {
    ..names,
    modifiers: Map(),
    primary: @primary,
    alt_graph: @alt_graph,
    shift_counts_twice: @shift_counts_twice,
  }

  for modifier in @leading + names.modifiers.keys() {
    if modifier != @lacks and names.modifiers.get(modifier) is some(name) {
      platform.modifiers[modifier] = name
    }
  }

  Keyboard(Layout(keys), platform)
}

type RandomTrigger = character(Symbol) | position(KeyIndex) | absent

fn RandomTrigger.build(self, alphabet: Alphabet) -> Trigger {
  match self {
    :character(symbol) => :character(alphabet.characters[Int(symbol)])
    :position(i) => :position(alphabet.positions[i])
    :absent => :position("F13")
  }
}

fn binding_for(alphabet: Alphabet, is_second_command: Bool, steps: [Step]) -> Binding {
  Binding {
    command: if is_second_command { "second" } else { "first" },
    shortcut: Shortcut {
      steps: steps.map(step => Step { ..step, primary: step.primary or alphabet.adds_primary }),
    },
  }
}

// Several triggers with the same modifiers, so that families and ranges are common.
data RandomBindings { is_second_command: Bool, modifiers: Step, triggers: List<RandomTrigger> }

fn RandomBindings.build(self, alphabet: Alphabet) -> List<Binding> {
  steps = @triggers.map(trigger => Step { ..@modifiers, trigger: trigger.build(alphabet) })
  steps.map(step => binding_for(alphabet, @is_second_command, [step]))
}

// These are the modifiers that can also type a character.
data RandomStep { trigger: RandomTrigger, shift: Bool, control_alt: Bool }

// Its steps come from a small pool, so that sequences often start alike. It ends either there or
// with each of some keys, so that ranges are common.
data RandomSequences { is_second_command: Bool, picks: [u8?; 3], last_keys: [KeyIndex?; 6]? }

fn RandomSequences.build(self, alphabet: Alphabet, pool: [RandomStep]) -> List<Binding> {
  start = @picks.filter_map(pick => {
    RandomStep { trigger, shift, control_alt } = pool[Int(try pick) % pool.size]
    Step { trigger: trigger.build(alphabet), shift, control: control_alt, alt: control_alt }
  })

  sequences: List<List<Step>> = match @last_keys {
    some(keys) =>
      keys.filter_map(i => start + [Step { trigger: :position(alphabet.positions[try i]) }])
    none => if start.is_empty() { [] } else { [start] }
  }

  sequences.map(steps => binding_for(alphabet, @is_second_command, steps))
}

test "a sheet says just what a person would find by trying every key" (
  random_keyboard: RandomKeyboard,
  groups: [RandomBindings; 3],
  style: Style,
) {
  bindings = groups.flat_map(group => group.build(digit_alphabet))
  check_sheet(random_keyboard.build(digit_alphabet), bindings, style)
}

test "a sheet of sequences says just what a person would find by pressing them" (
  random_keyboard: RandomKeyboard,
  pool: [RandomStep; 3],
  groups: [RandomSequences; 8],
  style: Style,
) {
  bindings = groups.flat_map(group => group.build(digit_alphabet, pool))
  check_sheet(random_keyboard.build(digit_alphabet), bindings, style)
}

test "a sheet of letters says just what a person would find, whichever of them the layout types" (
  random_keyboard: RandomKeyboard,
  letters: RandomLetters,
  groups: [RandomBindings; 3],
  pool: [RandomStep; 3],
  sequences: [RandomSequences; 4],
  style: Style,
) {
  alphabet = letters.build()
  bindings = groups.flat_map(group => group.build(alphabet))
    + sequences.flat_map(group => group.build(alphabet, pool))
  check_sheet(random_keyboard.build(alphabet), bindings, style)
}

fn check_sheet(keyboard: Keyboard, bindings: [Binding], style: Style) {
  platform = keyboard.platform
  sheet = keyboard.sheet(bindings)

  var unreachable = List<(Binding, Int)>(), reachable = List<Binding>()
  var labeled = Map<Text, Set<List<Press>>>(), told = List<List<Press>>()
  for binding in bindings {
    edit members = labeled.get_or_insert(binding.command, Set())
    ways = binding.shortcut.steps.map(step => easiest(keyboard, step))
    if ways.find_where(presses => presses.is_empty()) is some(at) {
      unreachable.push((binding, at + 1))
      continue
    }

    [presses] =
      read_label(keyboard, keyboard.label(binding.shortcut), style) else panic("not one shortcut")
    expect presses.size == ways.size
    for at, press in presses { expect ways[at].has(press) }
    members.add(presses)
    reachable.push(binding)
    told.push(presses)
  }

  expect sheet.unreachable.map(entry => (entry.binding, entry.step)) == unreachable
  expect sheet.rows.map(row => row.command) == labeled.keys()
  for row in sheet.rows {
    members = if row.label is some(label) { read_label(keyboard, label, style) } else { [] }
    expect Set.of(members) == labeled[row.command] and members.size == labeled[row.command].size
  }

  var clashes = Map<List<(Text, List<Bool>)>, List<Binding>>()
  for presses in told {
    for count in 1..=presses.size {
      pressed = presses[..count]
      met = reachable.filter(other => follows(keyboard, pressed, other.shortcut))
      completed = met.count(other => other.shortcut.steps.size == count)
      begun = met.count(other => other.shortcut.steps.size > count)
      if completed > 1 or (completed == 1 and begun > 0) {
        clashes[pressed.map(press => as_sensed(platform, press))] = met
      }
    }
  }

  expect sheet.clashes.map(clash => clash.bindings) == clashes.values()
  for i, clash in sheet.clashes {
    [pressed] = read_label(keyboard, clash.label, style) else panic("not one shortcut")
    expect pressed.map(press => as_sensed(platform, press)) == clashes.key_at(i)
  }
}

// Whether each press sets off the shortcut's next step.
fn follows(keyboard: Keyboard, presses: [Press], shortcut: Shortcut) -> Bool {
  for at, press in presses {
    step = shortcut.steps.get(at) else return false
    if not fires(keyboard, press, step) { return false }
  }

  true
}

fn as_sensed(platform: Platform, press: Press) -> (Text, List<Bool>) {
  down = sensed(platform, press.held)
  (press.key.position, Modifier.all.map(modifier => down.has(modifier)))
}

test "every character of the samples can be pressed from its label" {
  keyboard =
    Keyboard(Layout.parse(each(us, german, french) + keypad), each(mac(), windows(), linux()))
  is_primary = each(false, true)
  for key in keyboard.layout.keys {
    for output in [key.plain, key.shift, key.alt_graph] {
      :character(character) = output else continue
      step = Step { primary: is_primary, trigger: :character(character) }
      label = keyboard.label(Shortcut { steps: [step] }) catch _ {
        expect easiest(keyboard, step) == []
        continue
      }

      for style in Style.all {
        [[press]] = read_label(keyboard, label, style) else panic("not one key")
        expect fires(keyboard, press, step)
      }
    }
  }
}

test "any keys of a sample read back from their family's label" (
  left_out: List<u8>,
  shifted: List<u8>,
  first_key: u8?,
  style: Style,
) {
  tables = [us, german, french]
  platforms = [mac(), windows(), linux()]
  keyboard = Keyboard(Layout.parse(tables[Sim.below(3)] + keypad), platforms[Sim.below(3)])
  keys = keyboard.layout.keys
  earlier = [first_key].filter_map(pick => keys[Int(try pick) % keys.size])
  var members = List<Shortcut>(), expected = Set<List<Press>>()
  for i, key in keys {
    if left_out.any(pick => Int(pick) % keys.size == i) { continue }
    shift = shifted.any(pick => Int(pick) % keys.size == i)
    steps = earlier.map(first => Step { trigger: :position(first.position) })
    members.push(Shortcut { steps: steps + [Step { shift, trigger: :position(key.position) }] })
    press = Press { held: if shift { [:shift] } else { [] }, key }
    expected.add(earlier.map(first => Press { held: [], key: first }) + [press])
  }

  presses = read_label(keyboard, keyboard.family_label(members), style)
  expect Set.of(presses) == expected and presses.size == expected.size
}

test "the digits make a range, whatever shares their keys" (
  others: [(Bool, u8); 9],
  digits_take_shift: Bool,
) {
  keys = List.filled_by(9, i => {
    (is_dead, pick) = others[i]
    character = "&é^ß´+aQ".char_list()[Int(pick) % 8]
    other: Output = if is_dead { :dead(character) } else { :character(character) }
    digit = Output.character("123456789".char_list()[i])
    position = "Digit{i + 1}"
    if digits_take_shift {
      Key.new(position, other, digit)
    } else {
      Key.new(position, digit, other)
    }
  })

  members = List.filled_by(9, i => Shortcut.parse("{i + 1}"))
  expect Keyboard(Layout(keys), windows()).family_label(members).words
    == if digits_take_shift { "Shift+1–9" } else { "1–9" }
}

test "each set of digits is condensed as far as it can be" {
  keyboard = Keyboard(Layout.parse(us), windows())
  for chosen in 0..1024 {
    digits = List.filled_by(10, digit => digit).filter(digit => ((chosen >> digit) & 1) == 1)
    runs = List.filled_by(10, digit => digit).split_where(digit => not digits.has(digit))
    parts = runs.flat_map(run => {
      if run.size >= 3 { ["{run[0]}–{run[run.size - 1]}"].list() } else { run.map(n => "{n}") }
    })

    members = digits.map(digit => Shortcut.parse("{digit}"))
    expect keyboard.family_label(members).words == parts.join(" or ")
  }
}
