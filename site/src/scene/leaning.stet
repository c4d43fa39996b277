// Spreads out things that would overlap in a row, such as the stakes' signs or the roots' names.

// `xs` has where each would like its middle to be, from left to right. They end up at least `pitch`
// apart, and inside `width`.
pub fn lean_apart(xs: [F64], pitch: F64, width: F64) -> List<F64> {
  List.filled_by(xs.size, i => leaned(xs, i, pitch, width))
}

// Each goes halfway between where those on its left would push it, and those on its right.
fn leaned(xs: [F64], own: Size, pitch: F64, width: F64) -> F64 {
  var pushed_right = xs[own], pushed_left = xs[own]
  for other, x in xs {
    clear = x + F64(own - other) * pitch
    if other < own { pushed_right = max(pushed_right, clear) }
    if other > own { pushed_left = min(pushed_left, clear) }
  }

  (least, most) = ((F64(own) + 0.5) * pitch, width - (F64(xs.size - own) - 0.5) * pitch)
  max(min((pushed_right + pushed_left) / 2.0, most), least)
}
