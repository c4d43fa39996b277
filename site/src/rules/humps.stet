// Finds the humps in a row of heights, which may be a histogram's or a smoothed curve's.

// The positions from `first` to `last` are all at one height, so a flat top is a single hump.
pub data Hump { first: Int, last: Int }

pub fn Hump.middle(self) -> Int {
  claim ((result - @first) - (@last - result)).abs() <= 1

  (@first + @last) / 2
}

// Beyond its ends, a row is at ground level.
spec fn height_at(heights: [Int], at: Int) -> Int {
  if 0 <= at < heights.size { heights[at] } else { 0 }
}

// A hump is a level run that's higher than what's on each side of it.
pub spec fn is_hump(heights: [Int], hump: Hump) -> Bool {
  0 <= hump.first <= hump.last < heights.size
    and (every at in hump.first..=hump.last { heights[at] == heights[hump.first] })
    and height_at(heights, hump.first - 1) < heights[hump.first]
    and height_at(heights, hump.last + 1) < heights[hump.last]
}

pub fn find_humps(heights: [Int]) -> List<Hump> {
  // Every hump is found, and nothing else is.
  claim every hump in result { is_hump(heights, hump) }
  claim every hump: Hump {
    if is_hump(heights, hump) { result.has(hump) }
  }

  // They're in order, with a dip between each and the next, so none is counted twice.
  claim every i in 1..result.size { result[i - 1].last + 1 < result[i].first }

  var humps = List<Hump>(), first = 0, has_risen = false
  for at, height in heights {
    // The level run that leads up to here began at `first`.
    invariant 0 <= first <= at and (every i in first..at { heights[i] == heights[at - 1] })
    invariant has_risen == (height_at(heights, first - 1) < height_at(heights, at - 1))
    invariant first == 0 or heights[first - 1] != heights[at - 1]
    invariant every hump in humps { is_hump(heights, hump) and hump.last < at }
    invariant every hump: Hump {
      if is_hump(heights, hump) and hump.last < at { humps.has(hump) }
    }

    before = if at == 0 { 0 } else { heights[at - 1] }
    after = if at + 1 == heights.size { 0 } else { heights[at + 1] }
    if height != before {
      first = at
      has_risen = height > before
    }

    if has_risen and after < height { humps.push(Hump { first, last: at }) }
  }

  humps
}
