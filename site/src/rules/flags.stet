// Says which of a histogram's humps stand for a sturdy peak.
import ./bins { Bin }
import ./humps { Hump, find_humps }
import ./survey { Peak }
import ./weight { Weight }

// `weight` is that of the hump's middle potato, and `height` is how many each of its bins holds.
pub data Flag { hump: Hump, weight: Int, height: Int, is_rooted: Bool = false }

// Each sturdy peak roots the tallest hump on its hill, or the nearest of those that are tallest.
pub fn flag_humps(weights: [Weight], bins: [Bin], peaks: [Peak]) -> List<Flag> {
  claim every flag in result {
    if flag.is_rooted {
      peaks.any(peak => peak.verdict == :sturdy and peak.hill.holds(flag.weight))
    }
  }

  claim result.count(flag => flag.is_rooted) <= peaks.count(peak => peak.verdict == :sturdy)

  var flags =
    find_humps(bins.map(bin => bin.potatoes.size)).map(hump => plain_flag(weights, bins, hump))
  for peak in peaks {
    if peak.verdict == :sturdy and best_on_hill(flags, peak) is some(best) {
      flags[best].is_rooted = true
    }
  }

  flags
}

fn plain_flag(weights: [Weight], bins: [Bin], hump: Hump) -> Flag {
  piled = bins[hump.first..=hump.last].flat_map(bin => bin.potatoes.map(potato => weights[potato]))
  Flag { hump, weight: piled.sorted()[piled.size / 2], height: bins[hump.first].potatoes.size }
}

fn best_on_hill(flags: [Flag], peak: Peak) -> Int? {
  best = try flags.find_max_by(
    flag => (peak.hill.holds(flag.weight), flag.height, -(flag.weight - peak.weight).abs())
  )
  if peak.hill.holds(flags[best].weight) { best } else { none }
}
