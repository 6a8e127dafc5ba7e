// Finds the keys that complete one binding, and complete or begin another.

part proofs/clashes

import ./branches { Branch, Branches, follows, goes_on, picked }
import ./fallback { Capital }
import ./keystrokes { Keystroke, Keystrokes, keystrokes_for }
import ./labels { shortcut_label }
import ./layout { Layout }
import ./platform { Label, Platform }
import ./pressing {
  are_same_presses, are_simplest, can_hold, is_reachable, is_same_press, leads_to, produces,
}
import ./reading { is_shortcut_label }
import ./shortcut { Binding }

// Some keystrokes, their label, and all the bindings that they complete or begin.
pub data Clash { keystrokes: Keystrokes, label: Label, bindings: List<Binding> }

// The clashes come in the order of the first bindings that have their keystrokes.
pub fn find_clashes(
  layout: Layout,
  platform: Platform,
  naming: Platform,
  letters: [Capital],
  bindings: [Binding],
) -> List<Clash> {
  spec candidates = reachable_among(layout, platform, bindings)

  // Each clash is real, and is on keys that some label gives or starts with.
  claim every clash in result {
    is_real_clash(layout, platform, clash, candidates) and any binding in bindings {
      keystrokes_for(layout, platform, letters, binding.shortcut) is some(keystrokes)
        and clash.keystrokes.is_prefix_of(keystrokes)
    }
  }

  // None is missed.
  claim every binding in bindings {
    if keystrokes_for(layout, platform, letters, binding.shortcut) is some(keystrokes) {
      every count in 1..keystrokes.size + 1 {
        is_accounted_for(layout, platform, keystrokes[..count], candidates, result)
      }
    }
  }

  claim has_no_repeats(platform, result)
  claim every clash in result { has_its_label(naming, clash) }

  var reachable = List<read Binding>(), labeled = List<Keystrokes>()
  for at, binding in bindings {
    invariant reachable == reachable_among(layout, platform, bindings[..at])
    invariant every done in bindings[..at] {
      if keystrokes_for(layout, platform, letters, done.shortcut) is some(keystrokes) {
        labeled.has(keystrokes)
      }
    }

    invariant every keystrokes in labeled {
      any done in bindings {
        keystrokes_for(layout, platform, letters, done.shortcut) == keystrokes
      }
    }

    labeled.push(keystrokes_for(layout, platform, letters, binding.shortcut) else continue)
    reachable.push(binding)
  }

  clashes_on(layout, platform, naming, labeled, reachable)
}

// Each clash so far, by its presses as the system senses them.
type Found = Map<List<Keystroke>, Clash>

// Finds the clashes on each list of keystrokes, and on its first few.
fn clashes_on(
  layout: Layout,
  platform: Platform,
  naming: Platform,
  labeled: [Keystrokes],
  bindings: [read Binding],
) -> List<Clash> {
  claim every clash in result {
    is_real_clash(layout, platform, clash, bindings) and starts_one(clash.keystrokes, labeled)
  }

  claim every keystrokes in labeled {
    every count in 1..keystrokes.size + 1 {
      is_accounted_for(layout, platform, keystrokes[..count], bindings, result)
    }
  }

  claim has_no_repeats(platform, result)
  claim every clash in result { has_its_label(naming, clash) }

  var branches = Branches(layout, platform, bindings), found = Found()
  for at, keystrokes in labeled {
    invariant every _, clash in found {
      starts_one(clash.keystrokes, labeled) and has_its_label(naming, clash)
    }

    invariant every done in labeled[..at] {
      has_clashes_on(layout, platform, found, done, done.size, bindings)
    }

    add_clashes(layout, platform, naming, edit found, edit branches, keystrokes)
  }

  prove every keystrokes in labeled {
    every count in 1..keystrokes.size + 1 {
      is_accounted_for(layout, platform, keystrokes[..count], bindings, found.values())
    }
  } by {
    found_is_accounted_for(layout, platform, found, keystrokes[..count], bindings)
  }

  proof found_has_no_repeats(layout, platform, found, bindings)
  into_clashes(found)
}

// Like `values`, but with no copies, since a clash may list many bindings.
fn into_clashes(take found: Found) -> List<Clash> {
  claim result == (old found).values()

  var clashes = List<Clash>()
  for (_, clash) in take found.into_list() { clashes.push(clash) }
  clashes
}

fn add_clashes(
  layout: Layout,
  platform: Platform,
  naming: Platform,
  edit found: Found,
  edit branches: Branches,
  keystrokes: [Keystroke],
) {
  spec bindings = old branches.bindings

  proved require branches.layout == layout and identical(branches.platform, platform),
    is_sound(layout, platform, found, branches.bindings)
  claim branches.layout == layout
    and identical(branches.platform, platform)
    and branches.bindings == bindings
  claim is_sound(layout, platform, found, bindings)
  claim has_clashes_on(layout, platform, found, keystrokes, keystrokes.size, bindings)
  claim every presses, _ in old found { found.has(presses) }
  claim every presses, clash in found {
    (old found).get(presses) == clash
      or (clash.keystrokes.is_prefix_of(keystrokes) and has_its_label(naming, clash))
  }

  var place: Size = 0
  proof filter_all(
    bindings,
    binding => leads_to(layout, platform, keystrokes[..0], binding.shortcut),
  )
  for at, keystroke in keystrokes {
    invariant branches.layout == layout
      and identical(branches.platform, platform)
      and branches.bindings == bindings
    invariant place < branches.all.size and branches.all[place].press_count == at
    invariant picked(bindings, branches.all[place].rivals)
      == set_off_by(layout, platform, keystrokes[..at], bindings)
    invariant is_sound(layout, platform, found, bindings)
    invariant has_clashes_on(layout, platform, found, keystrokes, at, bindings)
    invariant every presses, _ in old found { found.has(presses) }
    invariant every presses, clash in found {
      (old found).get(presses) == clash
        or (clash.keystrokes.is_prefix_of(keystrokes) and has_its_label(naming, clash))
    }

    spec before = branches.all[place]
    place = branches.follow(place, keystroke)
    branch = branches.all[place]
    pressed = keystrokes[..at + 1]
    proof one_more_press(layout, platform, keystrokes, at, bindings, before, branch)
    if not branch.completes_one or branch.rivals.size < 2 { continue }

    presses = as_sensed(platform, pressed)
    if not found.has(presses) {
      label = shortcut_label(naming, pressed)
      found[presses] = Clash {
        keystrokes: pressed,
        label,
        bindings: branch.rivals.map(i => copy branches.bindings[i]),
      }
    }
  }
}

// AltGr+Q and Ctrl+Alt+Q are one press on Windows, so they make one clash. So do Ctrl+V and Ctrl+М
// on a Russian layout.
fn as_sensed(platform: Platform, keystrokes: [Keystroke]) -> List<Keystroke> {
  claim result == sensed_presses(platform, keystrokes)

  keystrokes.map(keystroke => Keystroke {
    held: platform.sensed(keystroke.held),
    key: keystroke.key,
  })
}

pub spec fn reachable_among(layout: Layout, platform: Platform, bindings: [Binding]) -> [Binding] {
  bindings.filter(binding => is_reachable(layout, platform, binding.shortcut.steps))
}

// The bindings that the keystrokes complete or begin.
pub spec fn set_off_by(
  layout: Layout,
  platform: Platform,
  keystrokes: [Keystroke],
  bindings: [Binding],
) -> [Binding] {
  bindings.filter(binding => leads_to(layout, platform, keystrokes, binding.shortcut))
}

// So many presses complete one of the bindings that they lead to, and it isn't the only one.
spec fn is_clash(press_count: Int, rivals: [Binding]) -> Bool {
  rivals.size >= 2 and any rival in rivals { rival.shortcut.steps.size == press_count }
}

pub spec fn is_real_clash(
  layout: Layout,
  platform: Platform,
  clash: Clash,
  bindings: [Binding],
) -> Bool {
  clash.bindings == set_off_by(layout, platform, clash.keystrokes, bindings)
    and is_clash(clash.keystrokes.size, clash.bindings)
}

pub spec fn has_its_label(naming: Platform, clash: Clash) -> Bool {
  is_shortcut_label(naming, clash.label, clash.keystrokes)
}

// If the keystrokes clash, a clash on those presses names all that they complete or begin.
pub spec fn is_accounted_for(
  layout: Layout,
  platform: Platform,
  keystrokes: [Keystroke],
  bindings: [Binding],
  clashes: [Clash],
) -> Bool {
  rivals = set_off_by(layout, platform, keystrokes, bindings)
  not is_clash(keystrokes.size, rivals) or any clash in clashes {
    are_same_presses(platform, clash.keystrokes, keystrokes) and clash.bindings == rivals
  }
}

pub spec fn has_no_repeats(platform: Platform, clashes: [Clash]) -> Bool {
  every i, clash in clashes {
    every other in clashes[..i] {
      not are_same_presses(platform, other.keystrokes, clash.keystrokes)
    }
  }
}
