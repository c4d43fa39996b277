// Sorts one harvest in many ways, to see which humps keep turning up.
import ./bins { Bin, Slots, sort_into_bins }
import ./flags { Flag, flag_humps }
import ./peaks { Peak }
import ./weight { Weight }

pub data Trial { slots: Slots, bins: List<Bin>, flags: List<Flag> }

pub fn Trial.new(weights: [Weight], slots: Slots, peaks: [Peak]) -> Trial {
  // A sketch has the same piles and pennants as the belt would have at its setting.
  claim result.slots == slots and result.bins == sort_into_bins(weights, slots)
  claim result.flags == flag_humps(slots.measure.places_of(weights), result.bins, peaks)

  // It's said to hide a sturdy peak only if it has no hump on that peak's hill.
  claim every peak in peaks {
    if peak.verdict == :sturdy {
      result.shows(peak) == result.flags.any(flag => peak.hill.from <= flag.place < peak.hill.to)
    }
  }

  sorted = sort_into_bins(weights, slots)
  Trial { slots, flags: flag_humps(slots.measure.places_of(weights), sorted, peaks), bins: sorted }
}

// Whether a sturdy peak has a hump of its own.
pub fn Trial.shows(self, peak: Peak) -> Bool {
  @flags.any(flag => flag.is_rooted and peak.hill.holds(flag.place))
}

pub type Standing = rooted | loose | slope

pub fn Trial.standing_of(self, bin: Int) -> Standing {
  flag = @flags.first_where(it => it.hump.first <= bin <= it.hump.last) else return :slope
  if flag.is_rooted { :rooted } else { :loose }
}
