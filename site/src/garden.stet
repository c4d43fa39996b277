// What the gardener has chosen, and all that follows from it.
import ./rules/bins { Slots, sort_into_bins }
import ./rules/dials { Dials }
import ./rules/dividers { divide }
import ./rules/flags { flag_humps }
import ./rules/measure { Measure }
import ./rules/peaks { count_sizes, lasting_among }
import ./rules/sacks { Harvest, Sack }
import ./rules/survey { Survey }
import ./rules/weight { Weight }

// This is none while her own weights are on the belt.
pub var sack: Sack? = Sack.back_bed
pub var harvest = Sack.back_bed.harvest(0)
pub var measure = Measure.grams
var chosen_slots: Slots? = none
var chosen_depth: Int? = none
pub var is_washed = false

// This goes up each time that potatoes are tipped onto the belt.
pub var load_number = 0

// Both are needed for the second opinion, so a switch only swaps them.
live by_grams = Survey(@harvest.weights, :grams)
live by_proportion = Survey(@harvest.weights, :proportion)
pub live survey = if @measure == :grams { @by_grams } else { @by_proportion }
live other_survey = if @measure == :grams { @by_proportion } else { @by_grams }

pub live dials = Dials(@survey.ruler)
pub live slots = @chosen_slots else @dials.first_setting()
pub live bins = sort_into_bins(@harvest.weights, @slots)

// The level at which the stated range of smoothing ends.
pub live depth = @chosen_depth else @survey.suggested_depth

live range = @survey.range_to(@depth)

pub live stated_range =
  "{@measure.length_text(@range.lightest)} to {@measure.length_text(@range.heaviest)}"

live division = divide(@survey, @depth)
pub live peaks = @division.peaks
pub live lasting = lasting_among(@peaks)
pub live size_count = count_sizes(@peaks)
pub live dividers = @division.weights
pub live flags = flag_humps(@survey.places, @bins, @peaks)

// How many sizes she'd be shown on switching rulers.
pub live other_size_count = @other_survey.suggested_size_count()

pub fn set_slots(width: Int, start: Int) { @chosen_slots = @dials.setting(width, start) }

pub fn slide_slots(from: Slots, length: Int) { @chosen_slots = @dials.slid(from, length) }

pub fn jiggle() { @chosen_slots = @dials.jiggled(@slots, luck()) }

pub fn open_sack(chosen: Sack) { load(chosen, chosen.harvest(luck())) }

pub fn load_own(weights: [Weight]) { load(none, Harvest { weights }) }

fn load(source: Sack?, potatoes: Harvest) {
  @sack = source
  @harvest = potatoes
  @chosen_slots = none
  @chosen_depth = none
  @is_washed = false
  @load_number += 1
}

pub fn switch_to(chosen: Measure) {
  // Switching never adds, drops or alters a potato.
  claim identical(@harvest, old @harvest) and @is_washed == old @is_washed

  // It goes to that ruler's first setting, and to the range that the second opinion was at.
  claim @measure == chosen
  claim if chosen != old @measure { @chosen_slots is none and @chosen_depth is none }

  if chosen == @measure { return }
  @measure = chosen
  @chosen_slots = none
  @chosen_depth = none
}

pub fn set_depth(level: Int) { @chosen_depth = level.clamp(1, @survey.curves.size - 1) }

pub fn wash() { @is_washed = true }

fn luck() -> Int { Random.below(1_000_000) }
