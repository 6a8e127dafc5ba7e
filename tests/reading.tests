// Checks whole sheets against a person who has nothing but their text.

import sim
import ../layouts { french, german, keypad, us }
import ../platforms { linux, mac, windows }
import ../shortcuts {
  AltGraph, Binding, Key, Keyboard, Layout, Modifier, Output, Platform, Primary, Shortcut, Step,
  Trigger,
}
import ./person { Press, Style, fires, handfuls, read_label, sensed }

fn effort(platform: Platform, press: Press) -> (Bool, Int) {
  (press.key.position.starts_with("Numpad"), sensed(platform, press.held).size)
}

// Tries every key with every set of modifiers, and returns the presses that take the least effort.
fn easiest(keyboard: Keyboard, step: Step) -> List<Press> {
  platform = keyboard.platform
  ways = handfuls(platform)
    .flat_map(held => keyboard.layout.keys.map(key => Press { held, key }))
    .filter(press => fires(platform, press, step))

  least = ways.map(press => effort(platform, press)).min()
  ways.filter(press => effort(platform, press) == least)
}

// Few enough that they often meet, with enough digits for a range.
table Symbol | character: Char {
  one        | '1'
  two        | '2'
  three      | '3'
  four       | '4'
  slash      | '/'
}

type DrawnOutput = nothing | types(Symbol) | dead(Symbol)

const positions: List<Text> = ["NumpadAdd", "Digit1", "Digit2", "Digit3", "Digit4", "Slash"]
const caps: List<Text> = ["NumpadAdd", "1", "2", "3", "4", "/"]

type KeyIndex = Int where 0 <= it < 6
type DrawnTrigger = character(Symbol) | position(KeyIndex) | absent

data DrawnKeyboard {
  outputs: [[DrawnOutput; 4]; 6],
  is_mac: Bool,
  // These come first in the platform's order.
  leading: List<Modifier>,
  lacks: Modifier?,
  primary: Primary,
  alt_graph: AltGraph,
  shift_counts_twice: Bool,
}

// Several triggers with the same modifiers, so that families and ranges are common.
data DrawnBindings { is_second_command: Bool, modifiers: Step, triggers: List<DrawnTrigger> }

fn DrawnOutput.build(self) -> Output {
  match self {
    :nothing => :nothing
    :types(symbol) => :character(symbol.character)
    :dead(symbol) => :dead(symbol.character)
  }
}

fn DrawnKeyboard.build(self) -> Keyboard {
  keys = List.filled_by(positions.size, i => Key {
    position: positions[i],
    cap: caps[i],
    plain: @outputs[i][0].build(),
    shift: @outputs[i][1].build(),
    alt_graph: @outputs[i][2].build(),
    shift_alt_graph: @outputs[i][3].build(),
  })

  names = if @is_mac { mac() } else { windows() }
  var platform = Platform {
    ..names,
    modifiers: Map(),
    primary: @primary,
    alt_graph: @alt_graph,
    shift_counts_twice: @shift_counts_twice,
  }

  for modifier in @leading + names.modifiers.keys() {
    if modifier != @lacks and names.modifiers.get(modifier) is some(name) {
      platform.modifiers[modifier] = name
    }
  }

  Keyboard(Layout(keys), platform)
}

fn DrawnBindings.build(self) -> List<Binding> {
  @triggers.map(drawn => {
    trigger: Trigger = match drawn {
      :character(symbol) => :character(symbol.character)
      :position(i) => :position(positions[i])
      :absent => :position("F13")
    }

    command = if @is_second_command { "second" } else { "first" }
    Binding { command, shortcut: Shortcut { steps: [Step { ..@modifiers, trigger }] } }
  })
}

test "a sheet says just what a person would find by trying every key" (
  drawn: DrawnKeyboard,
  groups: [DrawnBindings; 3],
  style: Style,
) {
  keyboard = drawn.build()
  platform = keyboard.platform
  bindings = groups.flat_map(group => group.build())
  sheet = keyboard.sheet(bindings)

  var unreachable = List<Binding>(), labeled = Map<Text, Set<Press>>()
  var clashes = Map<(Text, List<Bool>), List<Binding>>()
  for binding in bindings {
    edit presses = labeled.get_or_insert(binding.command, Set())
    ways = easiest(keyboard, binding.shortcut.steps[0])
    if ways.is_empty() {
      unreachable.push(binding)
      continue
    }

    [press] =
      read_label(keyboard, keyboard.label(binding.shortcut), style) else panic("not one key")
    expect ways.has(press)
    presses.add(press)

    rivals = bindings.filter(other => fires(platform, press, other.shortcut.steps[0]))
    if rivals.size > 1 { clashes[as_sensed(platform, press)] = rivals }
  }

  expect sheet.unreachable.map(entry => entry.binding) == unreachable
  expect sheet.rows.map(row => row.command) == labeled.keys()
  for row in sheet.rows {
    presses = if row.label is some(label) { read_label(keyboard, label, style) } else { [] }
    expect Set.of(presses) == labeled[row.command] and presses.size == labeled[row.command].size
  }

  expect sheet.clashes.map(clash => clash.bindings) == clashes.values()
  for i, clash in sheet.clashes {
    expect read_label(keyboard, clash.label, style).map(press => as_sensed(platform, press))
      == [clashes.key_at(i)]
  }
}

fn as_sensed(platform: Platform, press: Press) -> (Text, List<Bool>) {
  down = sensed(platform, press.held)
  (press.key.position, Modifier.all.map(modifier => down.has(modifier)))
}

test "every character of the samples can be pressed from its label" {
  keyboard =
    Keyboard(Layout.parse(each(us, german, french) + keypad), each(mac(), windows(), linux()))
  is_primary = each(false, true)
  for key in keyboard.layout.keys {
    for output in [key.plain, key.shift, key.alt_graph] {
      :character(character) = output else continue
      step = Step { primary: is_primary, trigger: :character(character) }
      label = keyboard.label(Shortcut { steps: [step] }) catch _ {
        expect easiest(keyboard, step) == []
        continue
      }

      for style in Style.all {
        [press] = read_label(keyboard, label, style) else panic("not one key")
        expect fires(keyboard.platform, press, step)
      }
    }
  }
}

test "any keys of a sample read back from their family's label" (
  left_out: List<u8>,
  shifted: List<u8>,
  style: Style,
) {
  tables = [us, german, french]
  platforms = [mac(), windows(), linux()]
  keyboard = Keyboard(Layout.parse(tables[Sim.below(3)] + keypad), platforms[Sim.below(3)])
  keys = keyboard.layout.keys
  var members = List<Shortcut>(), expected = Set<Press>()
  for i, key in keys {
    if left_out.any(pick => Int(pick) % keys.size == i) { continue }
    shift = shifted.any(pick => Int(pick) % keys.size == i)
    members.push(Shortcut { steps: [Step { shift, trigger: :position(key.position) }] })
    expected.add(Press { held: if shift { [:shift] } else { [] }, key })
  }

  presses = read_label(keyboard, keyboard.family_label(members), style)
  expect Set.of(presses) == expected and presses.size == expected.size
}

test "the digits make a range, whatever shares their keys" (
  others: [(Bool, u8); 9],
  digits_take_shift: Bool,
) {
  keys = List.filled_by(9, i => {
    (is_dead, pick) = others[i]
    character = "&é^ß´+aQ".char_list()[Int(pick) % 8]
    other: Output = if is_dead { :dead(character) } else { :character(character) }
    digit = Output.character("123456789".char_list()[i])
    position = "Digit{i + 1}"
    if digits_take_shift {
      Key.new(position, other, digit)
    } else {
      Key.new(position, digit, other)
    }
  })

  members = List.filled_by(9, i => Shortcut.parse("{i + 1}"))
  expect Keyboard(Layout(keys), windows()).family_label(members).words
    == if digits_take_shift { "Shift+1–9" } else { "1–9" }
}

test "each set of digits is condensed as far as it can be" {
  keyboard = Keyboard(Layout.parse(us), windows())
  for chosen in 0..1024 {
    digits = List.filled_by(10, digit => digit).filter(digit => ((chosen >> digit) & 1) == 1)
    runs = List.filled_by(10, digit => digit).split_where(digit => not digits.has(digit))
    parts = runs.flat_map(run => {
      if run.size >= 3 { ["{run[0]}–{run[run.size - 1]}"].list() } else { run.map(n => "{n}") }
    })

    members = digits.map(digit => Shortcut.parse("{digit}"))
    expect keyboard.family_label(members).words == parts.join(" or ")
  }
}
