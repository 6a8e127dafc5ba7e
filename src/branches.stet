// Follows key presses through a list of bindings, and remembers where they led. So the many
// sequences that start alike are only sifted once for each step that they share.

import ./keystrokes { Keystroke, sets_off }
import ./layout { Layout }
import ./platform { Platform }
import ./pressing { produces }
import ./shortcut { Binding, Shortcut, Step }

// Where some presses lead.
pub data Branch {
  press_count: Int,
  // The bindings that they complete or begin, by their indexes.
  rivals: List<Int>,
  completes_one: Bool,
}

pub type Branches {
  pub readonly layout: read Layout,
  pub readonly platform: read Platform,
  pub readonly bindings: [read Binding],
  // The first is the root, where nothing has been pressed.
  pub readonly all: List<Branch>,
  next: Map<(Size, Keystroke), Size>,
}
  claim @all.size > 0
    and @all[0].press_count == 0
    and picked(@bindings, @all[0].rivals) == @bindings
  claim every branch in @all { are_indexes(@bindings, branch.rivals) }

  // What's remembered is what sifting again would give.
  claim every way, to in @next {
    way.0 < @all.size
      and to < @all.size
      and follows(@layout, @platform, @bindings, @all[way.0], way.1, @all[to])
  }

pub fn Branches.new(layout: Layout, platform: Platform, bindings: [read Binding]) -> Branches {
  claim result.layout == layout
    and identical(result.platform, platform)
    and result.bindings == bindings

  rivals = List.filled_by(bindings.size, i => Int(i))
  root = Branch { press_count: 0, rivals, completes_one: false }
  Branches { layout, platform, bindings, all: [root], next: Map() }
}

// Returns the index of the branch that one more keystroke leads to.
pub fn Branches.follow(edit self, start: Size, keystroke: Keystroke) -> Size {
  require start < @all.size, 0 <= @all[start].press_count < Int.max_value()
  claim @layout == old @layout
    and identical(@platform, old @platform)
    and @bindings == old @bindings
  claim result < @all.size
    and follows(@layout, @platform, @bindings, old @all[start], keystroke, @all[result])

  way = (start, keystroke)
  if @next.get(way) is some(known) { return known }

  branch = sifted(@layout, @platform, @bindings, @all[start], keystroke)
  @all.push(branch)
  @next[way] = @all.size - 1
  @all.size - 1
}

fn sifted(
  layout: Layout,
  platform: Platform,
  bindings: [read Binding],
  start: Branch,
  keystroke: Keystroke,
) -> Branch {
  proved require are_indexes(bindings, start.rivals), 0 <= start.press_count < Int.max_value()
  claim are_indexes(bindings, result.rivals)
    and follows(layout, platform, bindings, start, keystroke, result)

  rivals = start.rivals.filter(i => {
    bindings[i].shortcut.steps.get(start.press_count) is some(step)
      and sets_off(layout, platform, keystroke, step)
  })

  proof filter_picked(layout, platform, bindings, start.rivals, start.press_count, keystroke)
  prove rivals == start.rivals.filter(
    i => goes_on(layout, platform, binding_at(bindings, i), start.press_count, keystroke)
  )
  press_count = start.press_count + 1
  completes_one = rivals.any(i => bindings[i].shortcut.steps.size == press_count)
  Branch { press_count, rivals, completes_one }
}

// One more keystroke leads from one branch to the other.
pub spec fn follows(
  layout: Layout,
  platform: Platform,
  bindings: [Binding],
  start: Branch,
  keystroke: Keystroke,
  to: Branch,
) -> Bool {
  rivals = picked(bindings, to.rivals)
  to.press_count == start.press_count + 1
    and rivals == picked(bindings, start.rivals)
      .filter(rival => goes_on(layout, platform, rival, start.press_count, keystroke))
    and to.completes_one == any rival in rivals { rival.shortcut.steps.size == to.press_count }
}

pub spec fn goes_on(
  layout: Layout,
  platform: Platform,
  binding: Binding,
  at: Int,
  keystroke: Keystroke,
) -> Bool {
  binding.shortcut.steps.get(at) is some(step)
    and produces(layout, platform, keystroke.held, keystroke.key, step)
}

pub spec fn picked(bindings: [Binding], indexes: [Int]) -> [Binding] {
  indexes.map(i => binding_at(bindings, i))
}

// A spec function needs a value for any index, though only those in range are used.
spec fn binding_at(bindings: [Binding], i: Int) -> Binding {
  bindings.get(i)
    else Binding { command: "", shortcut: Shortcut { steps: [Step { trigger: :position("") }] } }
}

spec fn are_indexes(bindings: [Binding], indexes: [Int]) -> Bool {
  every i in indexes { 0 <= i < bindings.size }
}

proof fn filter_picked(
  layout: Layout,
  platform: Platform,
  bindings: [Binding],
  indexes: [Int],
  at: Int,
  keystroke: Keystroke,
) {
  claim picked(
    bindings,
    indexes.filter(i => goes_on(layout, platform, binding_at(bindings, i), at, keystroke)),
  ) == picked(bindings, indexes).filter(rival => goes_on(layout, platform, rival, at, keystroke))
}
