// Follows each peak down through the levels of smoothing, for as long as it lasts. Here a level is
// just the hills of its curve, and level 0 has the lightest smoothing.
import ./curve { Hill }

// `path` has the peak, on its hill, at each level that it lasts for, from level 0 down.
pub data Root { path: List<Hill> } where path.size >= 1

// A tie goes to the heavier peak, as it does at a bin's boundary.
spec fn is_nearer(hill: Hill, other: Hill, to: Hill) -> Bool {
  (gap, other_gap) = ((hill.peak - to.peak).abs(), (other.peak - to.peak).abs())
  gap < other_gap or (gap == other_gap and hill.peak > other.peak)
}

fn nearest(hills: [Hill], to: Hill) -> Hill? {
  claim (result is none) == hills.is_empty()
  claim if result is some(found) {
    hills.has(found) and every other in hills { not is_nearer(other, found, to) }
  }

  hills.min_by(hill => ((hill.peak - to.peak).abs(), -hill.peak))
}

// Peaks on neighboring levels are the same peak if each is the other's nearest. So when two merge,
// just one of them goes on.
spec fn are_partners(upper: [Hill], tip: Hill, lower: [Hill], next: Hill) -> Bool {
  nearest(lower, tip) == next and nearest(upper, next) == tip
}

// A peak that has slid a long way may have no partner above it. It's then the same peak as the
// nearest of those that stood on its hill and have no partner either.
spec fn has_slid(upper: [Hill], tip: Hill, lower: [Hill], next: Hill) -> Bool {
  lower.first_where(hill => hill.from <= tip.peak < hill.to) == next
    and (every other in upper { not are_partners(upper, other, lower, next) })
    and nearest(left_over_on(next, upper, lower), next) == tip
}

pub spec fn is_same_peak(upper: [Hill], tip: Hill, lower: [Hill], next: Hill) -> Bool {
  opaque

  are_partners(upper, tip, lower, next) or has_slid(upper, tip, lower, next)
}

fn partner(own_level: [Hill], hill: Hill, other_level: [Hill]) -> Hill? {
  found = try nearest(other_level, hill)
  if nearest(own_level, found) == hill { found } else { none }
}

fn left_over_on(next: Hill, upper: [Hill], lower: [Hill]) -> List<Hill> {
  claim every hill: Hill {
    result.has(hill)
      == (upper.has(hill)
        and next.from <= hill.peak < next.to
        and every other in lower { not are_partners(upper, hill, lower, other) })
  }

  upper.filter(hill => next.holds(hill.peak) and partner(upper, hill, lower) is none)
}

// What a peak has become at the next level, or none if it has gone.
fn follow(upper: [Hill], tip: Hill, lower: [Hill]) -> Hill? {
  claim if result is some(next) { lower.has(next) and is_same_peak(upper, tip, lower, next) }
  claim if result is none {
    every next in lower { not is_same_peak(upper, tip, lower, next) }
  }

  if partner(upper, tip, lower) is some(found) { return found }
  next = try lower.first_where(hill => hill.holds(tip.peak))
  if partner(lower, next, upper) is not none { return none }
  if nearest(left_over_on(next, upper, lower), next) == tip { next } else { none }
}

pub spec fn follows_one_peak(levels: [List<Hill>], path: [Hill]) -> Bool {
  path.size <= levels.size
    and (every at in 0..path.size { levels[at].has(path[at]) })
    and (every at in 1..path.size {
      is_same_peak(levels[at - 1], path[at - 1], levels[at], path[at])
    })
}

// A root ends only at the last level, or where its peak has gone.
pub spec fn is_full_grown(levels: [List<Hill>], path: [Hill]) -> Bool {
  if 1 <= path.size < levels.size {
    every next in levels[path.size] {
      not is_same_peak(levels[path.size - 1], path[path.size - 1], levels[path.size], next)
    }
  } else {
    true
  }
}

fn grow_root(levels: [List<Hill>], peak: Hill) -> Root {
  require levels.size >= 1 and levels[0].has(peak)
  claim result.path[0] == peak
  claim follows_one_peak(levels, result.path) and is_full_grown(levels, result.path)

  var path: List<Hill> = [peak]
  while path.size < levels.size {
    next = follow(levels[path.size - 1], path[path.size - 1], levels[path.size]) else break
    path.push(next)
  }

  Root { path }
}

// Grows a root from each peak of the first level.
pub fn grow_roots(levels: [List<Hill>]) -> List<Root> {
  require levels.size >= 1
  claim result.size == levels[0].size
  claim every i, root in result { root.path[0] == levels[0][i] }
  claim every root in result {
    follows_one_peak(levels, root.path) and is_full_grown(levels, root.path)
  }

  levels[0].map(peak => grow_root(levels, peak))
}

// Roots that start apart never meet, so one peak can't be counted as two sizes of potato.
pub proof fn roots_never_meet(levels: [List<Hill>], a: [Hill], b: [Hill], level: Size) {
  require follows_one_peak(levels, a) and follows_one_peak(levels, b)
  require level < a.size and level < b.size and a[0] != b[0]
  claim a[level] != b[level]

  if level > 0 { roots_never_meet(levels, a, b, level - 1) }
}
