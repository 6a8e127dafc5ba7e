// A slow model of a person who reads a label and presses its keys. It sees only the label's text,
// the layout and the platform's conventions, and calls none of the package's functions.

import ../shortcuts { Key, Keyboard, Label, Modifier, Platform, Step }

pub type Style = symbols | words | spoken

// The modifiers are in the platform's order. The letter is the Latin one that the key was found by,
// if that isn't its cap.
pub data Press { held: List<Modifier>, key: Key, letter: Text? = none }

fn in_style(label: Label, style: Style) -> Text {
  match style {
    :symbols => label.symbols
    :words => label.words
    :spoken => label.spoken
  }
}

// Each set of modifiers that the platform has keys for.
pub fn handfuls(platform: Platform) -> List<List<Modifier>> {
  var all: List<List<Modifier>> = [[]]
  for modifier, _ in platform.modifiers { all += all.map(held => held + [modifier]) }
  all
}

// Returns each list of presses that the label gives. It has to have exactly one reading, with no
// modifiers out of order, and with the separator of sequences just if it has one.
pub fn read_label(keyboard: Keyboard, label: Label, style: Style) -> List<List<Press>> {
  text = in_style(label, style)
  if text.is_empty() { return [] }

  platform = keyboard.platform
  var readings = List<List<List<Press>>>()
  for has_sequence in [false, true] {
    separator = if has_sequence { platform.sequence_separator } else { platform.separator }
    parts =
      text.split_text(in_style(separator, style)).map(part => read_part(keyboard, part, style))
    if parts.any(part => part.is_empty()) { continue }
    if parts.any(part => part.size > 1) { panic("a part of \"{text}\" has several readings") }

    members = parts.flat_map(part => part[0])
    if members.any(member => member.size > 1) == has_sequence { readings.push(members) }
  }

  if readings.size != 1 { panic("\"{text}\" has {readings.size} readings") }
  readings[0]
}

// Returns each family that the text could mean. Only its last step can stand for several keys.
fn read_part(keyboard: Keyboard, text: Str, style: Style) -> List<List<List<Press>>> {
  var readings = read_step(keyboard, text, style).map(choice => choice.map(press => [press].list()))
  joiner = in_style(keyboard.platform.step_joiner, style)
  cuts = text.split_text(joiner).list()
  for at in 1..cuts.size {
    for choice in read_step(keyboard, cuts[..at].join(joiner), style) {
      if choice.size > 1 { continue }
      for family in read_part(keyboard, cuts[at..].join(joiner), style) {
        readings.push(family.map(rest => choice + rest))
      }
    }
  }

  readings
}

// Returns each choice of presses that the text could mean.
fn read_step(keyboard: Keyboard, text: Str, style: Style) -> List<List<Press>> {
  platform = keyboard.platform
  var readings = List<List<Press>>()
  for held in handfuls(platform) {
    prefix = held
      .map(
        modifier => in_style(platform.modifiers[modifier], style) + in_style(platform.joiner, style)
      )
      .join("")

    rest = text.strip_prefix(prefix) else continue
    for keys in read_keys(keyboard, rest, style) {
      readings.push(keys.map(key => Press { ..key, held }))
    }
  }

  readings
}

// Returns each group of keys that the text could mean, as presses with nothing held.
fn read_keys(keyboard: Keyboard, text: Str, style: Style) -> List<List<Press>> {
  var readings = keys_called(keyboard, text, style).map(key => [key].list())
  if text == in_style(keyboard.platform.arrows, style) {
    readings.push(["Up", "Down", "Left", "Right"].map(way => key_with_cap(keyboard, "Arrow{way}")))
  }

  if text.cut_text(in_style(keyboard.platform.through, style)) is (from, some(to)) {
    for first in keys_called(keyboard, from, style) {
      for last in keys_called(keyboard, to, style) {
        caps = count_up(first.letter else first.key.cap, last.letter else last.key.cap)
        readings.push(caps.map(cap => key_with_cap(keyboard, cap)))
      }
    }
  }

  readings
}

fn keys_called(keyboard: Keyboard, name: Str, style: Style) -> List<Press> {
  keys = keyboard.layout.keys.filter(key => {
    label = keyboard.platform.keys.get(key.cap) else return own_name(keyboard, key) == name
    in_style(label, style) == name
  })

  if keys.is_empty() and printed_with(keyboard, name) is some(press) { return [press] }
  keys.map(key => Press { held: [], key })
}

// A cap goes by its script too, if the letter that it looks like is found on another key.
fn own_name(keyboard: Keyboard, key: Key) -> Text {
  (script, _, _) =
    look_alikes.first_where(((_, capitals, _)) => capitals.contains(key.cap)) else return key.cap

  twin = glanced(key.cap)
  step = Step { control: true, trigger: :character(Char(twin[0]).lower_ascii()) }
  is_elsewhere = us_letter(keyboard, step) is not none
    and printed_with(keyboard, twin) is some(press)
    and press.key != key

  if is_elsewhere { "{script} {key.cap}" } else { key.cap }
}

// A keyboard also has the Latin capitals printed on it, where a US one does.
fn printed_with(keyboard: Keyboard, letter: Str) -> Press? {
  if letter.char_list() is not ['A'..='Z'] { return none }
  key = try keyboard.layout.keys.first_where(key => key.position == "Key{letter}")
  Press { held: [], key, letter }
}

fn key_with_cap(keyboard: Keyboard, cap: Str) -> Press {
  if keyboard.layout.keys.first_where(key => key.cap == cap) is some(key) {
    return Press { held: [], key }
  }

  printed_with(keyboard, cap) else panic("no key shows {cap}")
}

// Counts from F9 to F11, or from A to C.
fn count_up(first: Text, last: Text) -> List<Text> {
  var caps: List<Text> = [first]
  while caps[caps.size - 1] != last {
    if caps.size > 26 { panic("{first} doesn't lead to {last}") }
    cap = caps[caps.size - 1]
    stem = cap.trim_chars(ascii_set("0123456789"))
    number = cap[stem.size..].to_int()
    caps.push(if number is some(n) { "{stem}{n + 1}" } else { "{Char(cap[0] + 1)}" })
  }

  caps
}

pub fn sensed(platform: Platform, held: [Modifier]) -> Set<Modifier> {
  Set.of(held.flat_map(modifier => match (modifier, platform.alt_graph) {
    (:alt_graph, :alt) => [Modifier.alt].list()
    (:alt_graph, :control_alt) => [Modifier.control, Modifier.alt].list()
    else => [modifier].list()
  }))
}

// Returns the step's Latin capital, if the system looks for it at its US position.
pub fn us_letter(keyboard: Keyboard, step: Step) -> Text? {
  :character(character) = step.trigger else return none
  if not "abcdefghijklmnopqrstuvwxyz".char_list().has(character) { return none }
  if step == (Step { trigger: step.trigger, shift: step.shift }) { return none }
  for key in keyboard.layout.keys {
    if [key.plain, key.shift, key.alt_graph, key.shift_alt_graph].has(:character(character)) {
      return none
    }
  }

  "{character}".upper_ascii()
}

// Whether a program that's waiting for the step would get it from this press.
pub fn fires(keyboard: Keyboard, press: Press, step: Step) -> Bool {
  platform = keyboard.platform
  down = sensed(platform, press.held)
  if down.any(modifier => not platform.modifiers.has(modifier)) { return false }

  var wanted = Set<Modifier>()
  if step.primary {
    wanted.add(Modifier.from_name(platform.primary.name) else panic("unknown"))
  }

  if step.control { wanted.add(:control) }
  if step.alt { wanted.add(:alt) }
  if step.shift { wanted.add(:shift) }
  if step.meta { wanted.add(:meta) }

  key = press.key
  if us_letter(keyboard, step) is some(letter) {
    return key.position == "Key{letter}" and down == wanted
  }

  :character(character) =
    step.trigger else return step.trigger == :position(key.position) and down == wanted

  levels: List<List<Modifier>> = [[], [:shift], [:alt_graph], [:shift, :alt_graph]]
  for i, output in [key.plain, key.shift, key.alt_graph, key.shift_alt_graph] {
    typing = sensed(platform, levels[i])
    if output != :character(character) or not down.has_all(typing) { continue }

    // What's left once the character has been typed is the step's.
    var left = down.difference(typing)
    if left == wanted { return true }
    if platform.shift_counts_twice and down.has(:shift) { left.add(:shift) }
    if left == wanted { return true }
  }

  false
}

// Each script's capitals that a person takes for Latin ones, and those Latin ones.
pub const look_alikes: List<(Text, Text, Text)> = [
  ("Cyrillic", "АВЕІЈКМНОРСЅТУХ", "ABEIJKMHOPCSTYX"),
  ("Greek", "ΑΒΕΖΗΙΚΜΝΟΡΤΥΧ", "ABEZHIKMNOPTYX"),
]

// What a person takes the text for, at a glance.
pub fn glanced(text: Str) -> Text {
  var seen: Text = text
  for (_, capitals, twins) in look_alikes {
    for i, capital in capitals.char_list() { seen = seen.replace("{capital}", twins[i..i + 1]) }
  }

  seen
}
