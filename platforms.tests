import ./shortcuts { Modifiers }

const everything = Modifiers { control: true, alt: true, shift: true, meta: true, alt_graph: true }
const alt_graph = Modifiers { alt_graph: true }

test "each platform has its own order" {
  expect mac().in_order(everything) == [:control, :alt, :shift, :meta]
  expect windows().in_order(everything) == [:meta, :control, :alt, :alt_graph, :shift]
  expect linux().in_order(everything) == [:meta, :control, :alt, :alt_graph, :shift]
  expect mac().in_order(Modifiers { meta: true, shift: true }) == [:shift, :meta]
}

test "AltGr is Option on a Mac, Ctrl and Alt on Windows, and itself on Linux" {
  expect mac().alt_graph_keys() == Modifiers { alt: true }
  expect windows().alt_graph_keys() == alt_graph and linux().alt_graph_keys() == alt_graph
  expect windows().sensed(alt_graph) == Modifiers { control: true, alt: true }
  expect linux().sensed(alt_graph) == alt_graph
}

test "a Mac has no AltGr key to hold" {
  expect mac().missing_modifier(everything) == :alt_graph
  expect windows().missing_modifier(everything) is none
}
