// Finds the labels whose keys would set off more than one shortcut.

import ./keystrokes { Keystroke, sets_off, simplest }
import ./labels { shortcut_label }
import ./layout { Layout }
import ./platform { Label, Platform }
import ./pressing { can_hold, is_same_press, produces }
import ./reading { is_shortcut_label }
import ./shortcut { Binding }

// A keystroke, its label, and all the bindings that it sets off.
pub data Clash { keystroke: Keystroke, label: Label, bindings: List<Binding> }

pub fn find_clashes(layout: Layout, platform: Platform, bindings: [Binding]) -> List<Clash> {
  // Each clash is real, and is on keys that some label gives.
  claim every clash in result {
    clash.bindings.size >= 2
      and clash.bindings == set_off_by(platform, clash.keystroke, bindings)
      and is_shortcut_label(platform, clash.label, [clash.keystroke])
      and bindings.any(binding => simplest(layout, platform, binding.shortcut) == clash.keystroke)
  }

  // None is missed.
  claim every binding in bindings {
    if simplest(layout, platform, binding.shortcut) is some(keystroke) {
      is_accounted_for(platform, keystroke, bindings, result)
    }
  }

  claim has_no_repeats(platform, result)

  var clashes = List<Clash>()
  for at, binding in bindings {
    invariant every clash in clashes {
      can_hold(platform, clash.keystroke.held)
        and clash.bindings == set_off_by(platform, clash.keystroke, bindings)
    }

    invariant every done in bindings[..at] {
      if simplest(layout, platform, done.shortcut) is some(keystroke) {
        is_accounted_for(platform, keystroke, bindings, clashes)
      }
    }

    keystroke = simplest(layout, platform, binding.shortcut) else continue
    if clashes.first_where(clash => is_alike(platform, clash.keystroke, keystroke)) is some(known) {
      proof alike_sets_off_the_same(platform, known.keystroke, keystroke, bindings)
      continue
    }

    rivals = bindings.filter(other => sets_off(platform, keystroke, other.shortcut))
    if rivals.size >= 2 {
      clashes.push(Clash {
        keystroke,
        label: shortcut_label(platform, [keystroke]),
        bindings: rivals,
      })
    }
  }

  clashes
}

pub spec fn set_off_by(platform: Platform, keystroke: Keystroke, bindings: [Binding]) -> [Binding] {
  bindings.filter(binding => produces(platform, keystroke.held, keystroke.key, binding.shortcut))
}

// If the keystroke sets off more than one binding, a clash on those keys names them all.
pub spec fn is_accounted_for(
  platform: Platform,
  keystroke: Keystroke,
  bindings: [Binding],
  clashes: [Clash],
) -> Bool {
  rivals = set_off_by(platform, keystroke, bindings)
  rivals.size <= 1
    or clashes.any(
      clash => is_same_press(platform, clash.keystroke, keystroke) and clash.bindings == rivals
    )
}

pub spec fn has_no_repeats(platform: Platform, clashes: [Clash]) -> Bool {
  every i, clash in clashes {
    every other in clashes[..i] {
      not is_same_press(platform, other.keystroke, clash.keystroke)
    }
  }
}

// AltGr+Q and Ctrl+Alt+Q are one keystroke on Windows, so they make one clash.
fn is_alike(platform: Platform, a: Keystroke, b: Keystroke) -> Bool {
  claim result == is_same_press(platform, a, b)

  a.key == b.key and platform.sensed(a.held) == platform.sensed(b.held)
}

proof fn alike_sets_off_the_same(
  platform: Platform,
  a: Keystroke,
  b: Keystroke,
  bindings: [Binding],
) {
  require is_alike(platform, a, b), can_hold(platform, a.held), can_hold(platform, b.held)
  claim set_off_by(platform, a, bindings) == set_off_by(platform, b, bindings)

  prove every binding in bindings {
    produces(platform, a.held, a.key, binding.shortcut)
      == produces(platform, b.held, b.key, binding.shortcut)
  }
}
