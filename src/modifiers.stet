// The keys that are held down while another one is pressed.

// Alt is Option on a Mac. Meta is Command, the Windows key or Super.
pub type Modifier = control | alt | shift | meta | alt_graph

// A set of modifiers. It has no order, since that's up to the platform.
pub data Modifiers {
  control: Bool = false,
  alt: Bool = false,
  shift: Bool = false,
  meta: Bool = false,
  alt_graph: Bool = false,
}

pub fn Modifiers.has(self, modifier: Modifier) -> Bool {
  match modifier {
    :control => @control
    :alt => @alt
    :shift => @shift
    :meta => @meta
    :alt_graph => @alt_graph
  }
}

pub fn Modifiers.union(self, other: Modifiers) -> Modifiers {
  claim every modifier: Modifier {
    result.has(modifier) == (@has(modifier) or other.has(modifier))
  }

  Modifiers {
    control: @control or other.control,
    alt: @alt or other.alt,
    shift: @shift or other.shift,
    meta: @meta or other.meta,
    alt_graph: @alt_graph or other.alt_graph,
  }
}

// Returns a modifier that's in both sets, if there is one.
pub fn Modifiers.shared_with(self, other: Modifiers) -> Modifier? {
  Modifier.all.first_where(modifier => @has(modifier) and other.has(modifier))
}
