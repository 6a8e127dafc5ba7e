// Why following each label's keys, and filing clashes by their presses, finds each clash once.

part of clashes

spec fn sensed_presses(platform: Platform, keystrokes: [Keystroke]) -> [Keystroke] {
  keystrokes.map(keystroke => Keystroke {
    held: platform.sensed(keystroke.held),
    key: keystroke.key,
  })
}

spec fn starts_one(pressed: [Keystroke], labeled: [Keystrokes]) -> Bool {
  any keystrokes in labeled { pressed.is_prefix_of(keystrokes) }
}

// Each clash is real, and is filed under its own presses.
spec fn is_sound(layout: Layout, platform: Platform, found: Found, bindings: [Binding]) -> Bool {
  every presses, clash in found {
    presses == sensed_presses(platform, clash.keystrokes)
      and is_real_clash(layout, platform, clash, bindings)
  }
}

spec fn is_filed(
  layout: Layout,
  platform: Platform,
  found: Found,
  pressed: [Keystroke],
  bindings: [Binding],
) -> Bool {
  not is_clash(pressed.size, set_off_by(layout, platform, pressed, bindings))
    or found.has(sensed_presses(platform, pressed))
}

// Any clash on up to this many of the keystrokes has been found.
spec fn has_clashes_on(
  layout: Layout,
  platform: Platform,
  found: Found,
  keystrokes: [Keystroke],
  most: Int,
  bindings: [Binding],
) -> Bool {
  most <= keystrokes.size and every count in 1..most + 1 {
    is_filed(layout, platform, found, keystrokes[..count], bindings)
  }
}

proof fn one_more_press(
  layout: Layout,
  platform: Platform,
  keystrokes: [Keystroke],
  at: Int,
  bindings: [Binding],
  before: Branch,
  after: Branch,
) {
  require 0 <= at < keystrokes.size, before.press_count == at
  require picked(bindings, before.rivals)
    == set_off_by(layout, platform, keystrokes[..at], bindings)
  require follows(layout, platform, bindings, before, keystrokes[at], after)
  claim picked(bindings, after.rivals)
    == set_off_by(layout, platform, keystrokes[..at + 1], bindings)

  sifting_twice(layout, platform, keystrokes, at, bindings)
}

proof fn sifting_twice(
  layout: Layout,
  platform: Platform,
  keystrokes: [Keystroke],
  at: Int,
  bindings: [Binding],
) {
  require 0 <= at < keystrokes.size
  claim set_off_by(layout, platform, keystrokes[..at + 1], bindings)
    == set_off_by(layout, platform, keystrokes[..at], bindings)
      .filter(rival => goes_on(layout, platform, rival, at, keystrokes[at]))
}

proof fn found_is_accounted_for(
  layout: Layout,
  platform: Platform,
  found: Found,
  pressed: [Keystroke],
  bindings: [Binding],
) {
  require is_sound(layout, platform, found, bindings),
    is_filed(layout, platform, found, pressed, bindings)
  claim is_accounted_for(layout, platform, pressed, bindings, found.values())

  if is_clash(pressed.size, set_off_by(layout, platform, pressed, bindings))
      and found.get(sensed_presses(platform, pressed)) is some(clash) {
    alike_set_off_the_same(layout, platform, clash.keystrokes, pressed, bindings)
  }
}

proof fn found_has_no_repeats(
  layout: Layout,
  platform: Platform,
  found: Found,
  bindings: [Binding],
) {
  require is_sound(layout, platform, found, bindings)
  claim has_no_repeats(platform, found.values())

  clashes = found.values()
  prove every i in 0..clashes.size {
    every j in 0..i {
      not are_same_presses(platform, clashes[j].keystrokes, clashes[i].keystrokes)
    }
  } by {
    sensed_alike(platform, clashes[j].keystrokes, clashes[i].keystrokes)
  }
}

proof fn sensed_alike(platform: Platform, a: [Keystroke], b: [Keystroke]) {
  claim (sensed_presses(platform, a) == sensed_presses(platform, b))
    == are_same_presses(platform, a, b)
}

proof fn alike_set_off_the_same(
  layout: Layout,
  platform: Platform,
  a: [Keystroke],
  b: [Keystroke],
  bindings: [Binding],
) {
  require are_same_presses(platform, a, b)
  require every keystroke in a { can_hold(platform, keystroke.held) }
  require every keystroke in b { can_hold(platform, keystroke.held) }
  claim set_off_by(layout, platform, a, bindings) == set_off_by(layout, platform, b, bindings)

  prove every binding in bindings {
    leads_to(layout, platform, a, binding.shortcut)
      == leads_to(layout, platform, b, binding.shortcut)
  } by {
    steps = binding.shortcut.steps
    prove every i in 0..min(a.size, steps.size) {
      produces(layout, platform, a[i].held, a[i].key, steps[i])
        == produces(layout, platform, b[i].held, b[i].key, steps[i])
    }
  }
}

// If one binding's keys are another's, or the start of them, then the clash on those keys has both.
pub proof fn both_are_named(
  layout: Layout,
  platform: Platform,
  bindings: [Binding],
  i: Int,
  j: Int,
  shorter: Keystrokes,
  longer: Keystrokes,
  clashes: [Clash],
) {
  require 0 <= i < bindings.size, 0 <= j < bindings.size, i != j, shorter.is_prefix_of(longer)
  require are_simplest(layout, platform, shorter, bindings[i].shortcut)
  require are_simplest(layout, platform, longer, bindings[j].shortcut)
  require is_accounted_for(
    layout,
    platform,
    shorter,
    reachable_among(layout, platform, bindings),
    clashes,
  )
  claim any clash in clashes {
    clash.bindings.has(bindings[i]) and clash.bindings.has(bindings[j])
  }

  prove is_reachable(layout, platform, bindings[i].shortcut.steps)
    and leads_to(layout, platform, shorter, bindings[i].shortcut)
  prove is_reachable(layout, platform, bindings[j].shortcut.steps)
    and leads_to(layout, platform, shorter, bindings[j].shortcut)
}
