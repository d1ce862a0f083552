// The matcher's settings, and the times that follow from them.

pub type Span = Duration where it >= 0s

pub data Settings {
  window: Span = 5m,     // A payment's deadline is this long after its time.
  tolerance: Span = 1m,  // How far apart the two sides may date the same event.
}
