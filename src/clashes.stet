// Finds the keys that complete one binding, and complete or begin another.

import ./branches { Branches }
import ./keystrokes { Keystroke, Keystrokes, keystrokes_for }
import ./labels { shortcut_label }
import ./layout { Layout }
import ./platform { Label, Platform }
import ./pressing { are_same_presses, is_reachable, leads_to }
import ./reading { is_shortcut_label }
import ./shortcut { Binding }

// Some keystrokes, their label, and all the bindings that they complete or begin.
pub data Clash { keystrokes: Keystrokes, label: Label, bindings: List<Binding> }

// The clashes come in the order of the first bindings that have their keystrokes.
pub fn find_clashes(layout: Layout, platform: Platform, bindings: [Binding]) -> List<Clash> {
  // Each clash is real, and is on keys that some label gives or starts with.
  claim every clash in result {
    is_real_clash(layout, platform, clash, bindings) and any binding in bindings {
      keystrokes_for(layout, platform, binding.shortcut) is some(keystrokes)
        and clash.keystrokes.is_prefix_of(keystrokes)
    }
  }

  // None is missed.
  claim every binding in bindings {
    if keystrokes_for(layout, platform, binding.shortcut) is some(keystrokes) {
      every count in 1..keystrokes.size + 1 {
        is_accounted_for(layout, platform, keystrokes[..count], bindings, result)
      }
    }
  }

  claim has_no_repeats(platform, result)

  found = bindings.map(binding => keystrokes_for(layout, platform, binding.shortcut))
  reachable = List.filled_by(bindings.size, i => Size(i)).filter(i => found[i] is not none)
  var branches = Branches(platform, bindings, reachable)
  var clashes = List<Clash>(), reported = Set<List<Keystroke>>()
  for entry in found {
    keystrokes = entry else continue
    var place: Size = 0
    for at, keystroke in keystrokes {
      place = branches.follow(place, keystroke)
      branch = branches.all[place]
      pressed = keystrokes[..at + 1]
      if branch.completes_one
          and branch.rivals.size >= 2
          and reported.add(as_sensed(platform, pressed)) {
        clashes.push(Clash {
          keystrokes: pressed,
          label: shortcut_label(platform, pressed),
          bindings: branch.rivals.map(i => bindings[i]),
        })
      }
    }
  }

  clashes
}

// AltGr+Q and Ctrl+Alt+Q are one press on Windows, so they make one clash.
fn as_sensed(platform: Platform, keystrokes: [Keystroke]) -> List<Keystroke> {
  keystrokes.map(keystroke => Keystroke { ..keystroke, held: platform.sensed(keystroke.held) })
}

// The reachable bindings that the keystrokes complete or begin.
pub spec fn set_off_by(
  layout: Layout,
  platform: Platform,
  keystrokes: [Keystroke],
  bindings: [Binding],
) -> [Binding] {
  bindings.filter(binding => {
    is_reachable(layout, platform, binding.shortcut.steps)
      and leads_to(platform, keystrokes, binding.shortcut)
  })
}

// So many presses complete one of the bindings that they lead to, and it isn't the only one.
spec fn is_clash(press_count: Int, rivals: [Binding]) -> Bool {
  rivals.size >= 2 and any rival in rivals { rival.shortcut.steps.size == press_count }
}

pub spec fn is_real_clash(
  layout: Layout,
  platform: Platform,
  clash: Clash,
  bindings: [Binding],
) -> Bool {
  clash.bindings == set_off_by(layout, platform, clash.keystrokes, bindings)
    and is_clash(clash.keystrokes.size, clash.bindings)
    and is_shortcut_label(platform, clash.label, clash.keystrokes)
}

// If the keystrokes clash, a clash on those presses names all that they complete or begin.
pub spec fn is_accounted_for(
  layout: Layout,
  platform: Platform,
  keystrokes: [Keystroke],
  bindings: [Binding],
  clashes: [Clash],
) -> Bool {
  rivals = set_off_by(layout, platform, keystrokes, bindings)
  not is_clash(keystrokes.size, rivals) or any clash in clashes {
    are_same_presses(platform, clash.keystrokes, keystrokes) and clash.bindings == rivals
  }
}

pub spec fn has_no_repeats(platform: Platform, clashes: [Clash]) -> Bool {
  every i, clash in clashes {
    every other in clashes[..i] {
      not are_same_presses(platform, other.keystrokes, clash.keystrokes)
    }
  }
}
