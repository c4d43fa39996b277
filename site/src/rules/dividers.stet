// Says at which weights to divide the sizes. It finds the dips, and figures.stet chooses a weight
// in each.
import ./curve { Hill }
import ./figures { Dip, figure_for }
import ./peaks { Peak, sizes_among }
import ./rounding { roundest_between }
import ./survey { Survey }

// With more dips than this, it says nothing.
const most_dividers = 3

// The peaks as the page names them, and the weights at which to divide the sizes.
pub data Division { peaks: List<Peak>, weights: List<Int> }

// The weights are chosen to suit the roundest names, and any name that still clashes gives way.
pub fn divide(survey: Survey, depth: Size) -> Division {
  claim result.weights == dividing_weights(survey, depth, survey.judge_peaks(depth, dividers: []))
  claim result.peaks == survey.judge_peaks(depth, result.weights)

  // The name of a peak that lasts is on the same side of each as the peak is, and never on it.
  claim every peak in result.peaks {
    every weight in result.weights {
      if peak.verdict != :fleeting {
        (peak.weight >= weight or peak.name < weight)
          and (peak.weight <= weight or peak.name > weight)
      }
    }
  }

  weights = dividing_weights(survey, depth, survey.judge_peaks(depth, dividers: []))
  Division { peaks: survey.judge_peaks(depth, weights), weights }
}

// There's one for each dip in the vine between the lightest size and the heaviest, lightest first.
// `peaks` are the survey's at this depth.
fn dividing_weights(survey: Survey, depth: Size, peaks: [Peak]) -> List<Int> {
  spec measure = survey.ruler.measure
  spec vine = survey.curves[depth].hills()
  spec wanted = dips_between_sizes(vine, peaks)
  claim result.is_empty() or (result.size == wanted.size and result.size <= 3)

  // Each lies in the dip that it's for, so no size's own peak ends up in the wrong bag.
  claim every k, weight in result {
    (lighter, heavier) = (vine[wanted[k] - 1], vine[wanted[k]])
    weight > 1 and measure.weight_at(lighter.peak) < weight < measure.weight_at(heavier.peak)
  }

  // A potato is as heavy as one just when it's counted on the heavier side of that dip.
  claim every k, weight in result {
    every i, potato in survey.weights {
      (potato >= weight) == (survey.places[i] >= vine[wanted[k]].from)
    }
  }

  // It's within a name's step of the bottom, unless the bags forbid that.
  claim every k, weight in result {
    dip_between(survey, depth, vine[wanted[k] - 1], vine[wanted[k]])
      .is_near_enough(weight, survey.ruler.notch)
  }

  // Up to three dips go without only if one of them has no room for a weight.
  claim if result.is_empty() and 1 <= wanted.size <= 3 {
    wanted.any(i => not dip_between(survey, depth, vine[i - 1], vine[i]).has_room())
  }

  hills = survey.curves[depth].hills()
  dips = dips_between_sizes(hills, peaks)
  if dips.size > most_dividers { return [] }
  var weights = List<Int>()
  for i in dips {
    dip = dip_between(survey, depth, hills[i - 1], hills[i])

    // Bags that were divided at only some of the dips would still have two sizes in one.
    weights.push(figure_for(dip, peaks, survey.ruler.notch) else return [])
  }

  weights
}

// A dip goes by the position of the hill on its heavier side.
fn dips_between_sizes(hills: [Hill], peaks: [Peak]) -> List<Int> {
  claim every k in 1..result.size { result[k - 1] < result[k] }
  claim every i: Int {
    result.has(i)
      == (1 <= i < hills.size
        and peaks.any(peak => peak.verdict == :sturdy and peak.hill.peak <= hills[i - 1].peak)
        and peaks.any(peak => peak.verdict == :sturdy and peak.hill.peak >= hills[i].peak))
  }

  sizes = sizes_among(peaks).map(peak => peak.hill.peak)
  (some(lightest), some(heaviest)) = (sizes.min(), sizes.max()) else return []
  var dips = List<Int>()
  for i in 1..hills.size {
    if lightest <= hills[i - 1].peak and hills[i].peak <= heaviest { dips.push(i) }
  }

  dips
}

fn dip_between(survey: Survey, depth: Size, lighter: Hill, heavier: Hill) -> Dip {
  claim result.lighter == survey.ruler.measure.weight_at(lighter.peak)
  claim result.heavier == survey.ruler.measure.weight_at(heavier.peak)
  claim every i, potato in survey.weights {
    if survey.places[i] < heavier.from {
      potato <= result.last_light
    } else {
      potato >= result.first_heavy
    }
  }

  // Both are potatoes on those sides, so no weight is ruled out that would fill the bags rightly.
  claim survey.weights.has(result.last_light) and survey.weights.has(result.first_heavy)
  claim survey.ruler.measure.place_of(result.last_light) < heavier.from
  claim survey.ruler.measure.place_of(result.first_heavy) >= heavier.from

  measure = survey.ruler.measure
  bottom = survey.curves[depth].bottom_before(heavier, survey.places)
  light = survey.weights.filter(potato => measure.place_of(potato) < heavier.from)
  heavy = survey.weights.filter(potato => measure.place_of(potato) >= heavier.from)
  Dip {
    lighter: measure.weight_at(lighter.peak),
    bottom: roundest_between(measure.weight_at(bottom.from), measure.weight_at(bottom.to)),
    heavier: measure.weight_at(heavier.peak),
    last_light: light.max() else panic("there's a size on the lighter side"),
    first_heavy: heavy.min() else panic("there's a size on the heavier side"),
  }
}
