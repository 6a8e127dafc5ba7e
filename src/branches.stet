// Follows key presses through a list of bindings, and remembers where they led. So the many
// sequences that start alike are only sifted once for each step that they share.

import ./keystrokes { Keystroke, sets_off }
import ./platform { Platform }
import ./shortcut { Binding }

// Where some presses lead.
pub data Branch {
  press_count: Size,
  // The bindings that they complete or begin, by their indexes.
  rivals: List<Size>,
  completes_one: Bool,
}

pub type Branches {
  pub readonly platform: read Platform,
  pub readonly bindings: [Binding],
  // The first is the root, where nothing has been pressed.
  pub readonly all: List<Branch>,
  next: Map<(Size, Keystroke), Size>,
}

pub fn Branches.new(platform: Platform, bindings: [Binding], take rivals: List<Size>) -> Branches {
  root = Branch { press_count: 0, rivals, completes_one: false }
  Branches { platform, bindings, all: [root], next: Map() }
}

// Returns the index of the branch that one more keystroke leads to.
pub fn Branches.follow(edit self, from: Size, keystroke: Keystroke) -> Size {
  to = @next.get_or_insert((from, keystroke), @all.size)
  if to == @all.size {
    @all.push(narrowed(@platform, @bindings, @all[from], keystroke))
  }

  to
}

fn narrowed(platform: Platform, bindings: [Binding], from: Branch, keystroke: Keystroke) -> Branch {
  rivals = from.rivals.filter(i => {
    bindings[i].shortcut.steps.get(from.press_count) is some(step)
      and sets_off(platform, keystroke, step)
  })

  press_count = from.press_count + 1
  completes_one = rivals.any(i => bindings[i].shortcut.steps.size == press_count)
  Branch { press_count, rivals, completes_one }
}
