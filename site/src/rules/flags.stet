// Says which of a histogram's humps stand for a sturdy peak.
import ./bins { Bin }
import ./humps { Hump, find_humps }
import ./peaks { Peak }
import ./survey { stand_apart }

// `place` is that of the hump's middle potato, and `height` is how many each of its bins holds.
pub data Flag { hump: Hump, place: Int, height: Int, is_rooted: Bool = false }

spec fn is_on_hill(flag: Flag, peak: Peak) -> Bool { peak.hill.from <= flag.place < peak.hill.to }

// No hump on the hill is taller, and none that's as tall is nearer to the peak.
spec fn is_best_on_hill(flag: Flag, flags: [Flag], peak: Peak) -> Bool {
  is_on_hill(flag, peak) and every other in flags {
    not is_on_hill(other, peak)
      or other.height < flag.height
      or (other.height == flag.height
        and (other.place - peak.hill.peak).abs() >= (flag.place - peak.hill.peak).abs())
  }
}

spec fn earns_pennant(peak: Peak, flags: [Flag]) -> Bool {
  peak.verdict == :sturdy and flags.any(flag => is_on_hill(flag, peak))
}

// Each sturdy peak roots the tallest hump on its hill, or the nearest of those that are tallest.
// `places` has each potato's, on the ruler that the peaks were found on.
pub fn flag_humps(places: [Int], bins: [Bin], peaks: [Peak]) -> List<Flag> {
  // There's a flag for each of the piles' humps.
  claim result.map(flag => flag.hump) == find_humps(bins.map(bin => bin.potatoes.size))
  claim every flag in result {
    Flag { ..flag, is_rooted: false } == plain_flag(places, bins, flag.hump)
  }

  // Only the best hump on a sturdy peak's hill gets a pennant.
  claim every flag in result {
    if flag.is_rooted {
      peaks.any(peak => peak.verdict == :sturdy and is_best_on_hill(flag, result, peak))
    }
  }

  // Every sturdy peak that has a hump on its hill does get one there, and only one.
  claim every peak in peaks {
    if earns_pennant(peak, result) {
      result.any(flag => flag.is_rooted and is_best_on_hill(flag, result, peak))
    }
  }

  claim result.count(flag => flag.is_rooted) <= peaks.count(peak => peak.verdict == :sturdy)
  claim if stand_apart(peaks) {
    result.count(flag => flag.is_rooted) == peaks.count(peak => earns_pennant(peak, result))
  }

  plain = find_humps(bins.map(bin => bin.potatoes.size)).map(hump => plain_flag(places, bins, hump))
  var flags: List<Flag> = plain
  for done, peak in peaks {
    invariant every i, flag in flags { Flag { ..flag, is_rooted: false } == plain[i] }
    invariant every i, flag in flags {
      if flag.is_rooted {
        any k in 0..done {
          peaks[k].verdict == :sturdy and is_best_on_hill(plain[i], plain, peaks[k])
        }
      }
    }

    invariant every k in 0..done {
      if earns_pennant(peaks[k], plain) {
        any i in 0..plain.size {
          flags[i].is_rooted and is_best_on_hill(plain[i], plain, peaks[k])
        }
      }
    }

    invariant if stand_apart(peaks) {
      flags.count(flag => flag.is_rooted)
        == peaks[..done].count(earlier => earns_pennant(earlier, plain))
    }

    if peak.is_size() and best_on_hill(plain, peak) is some(best) {
      // Hills that are apart can't share a hump, so each pennant is a new one.
      prove if stand_apart(peaks) { not flags[best].is_rooted }
      flags[best].is_rooted = true
    }
  }

  prove every peak in peaks { earns_pennant(peak, flags) == earns_pennant(peak, plain) }
  flags
}

fn plain_flag(places: [Int], bins: [Bin], hump: Hump) -> Flag {
  claim result.hump == hump and not result.is_rooted
  claim result.height == bins[hump.first].potatoes.size

  // Its place is one of the hump's own potatoes', with no more than half of them on either side.
  claim is_middle_of(
    bins[hump.first..=hump.last].flat_map(bin => bin.potatoes.map(potato => places[potato])),
    result.place,
  )

  piled = bins[hump.first..=hump.last].flat_map(bin => bin.potatoes.map(potato => places[potato]))
  Flag { hump, place: middle_of(piled), height: bins[hump.first].potatoes.size }
}

spec fn is_middle_of(places: [Int], middle: Int) -> Bool {
  places.any(place => place == middle)
    and 2 * places.count(place => place < middle) <= places.size
    and 2 * places.count(place => place > middle) < places.size
}

fn middle_of(places: [Int]) -> Int {
  claim is_middle_of(places, result)

  places.sorted()[places.size / 2]
}

fn best_on_hill(flags: [Flag], peak: Peak) -> Int? {
  claim if result is some(best) {
    0 <= best < flags.size and is_best_on_hill(flags[best], flags, peak)
  }

  claim (result is none) == not flags.any(flag => is_on_hill(flag, peak))

  best = try flags.find_max_by(
    flag => (peak.hill.holds(flag.place), flag.height, -(flag.place - peak.hill.peak).abs())
  )
  if peak.hill.holds(flags[best].place) { best } else { none }
}
