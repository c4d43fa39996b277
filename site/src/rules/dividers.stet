// Says at which weights to divide the sizes.
import ./curve { Hill }
import ./names { first_step, finer }
import ./ruler { power_of_ten_up_to, round_to }
import ./survey { Peak, Survey }

// With more dips than this, it says nothing.
const most_dividers = 3

// The weights of a dip's two peaks, and of its bottom.
data Dip { lighter: Int, bottom: Int, heavier: Int }

// There's one for each dip in the vine between the lightest size and the heaviest, lightest first.
// `peaks` are the survey's at this depth.
pub fn dividing_weights(survey: Survey, depth: Size, peaks: [Peak]) -> List<Int> {
  spec measure = survey.ruler.measure
  spec vine = survey.curves[depth].hills()
  spec wanted = dips_between_sizes(vine, peaks)
  claim result.is_empty() or (result.size == wanted.size and result.size <= 3)

  // Each lies in the dip that it's for, so no size's own peak ends up in the wrong bag.
  claim every k, weight in result {
    (lighter, heavier) = (vine[wanted[k] - 1], vine[wanted[k]])
    weight >= 1 and measure.weight_at(lighter.peak) < weight < measure.weight_at(heavier.peak)
  }

  // A potato is as heavy as one just when it's counted on the heavier side of that dip.
  claim every k, weight in result {
    every i, potato in survey.weights {
      (potato >= weight) == (survey.places[i] >= vine[wanted[k]].from)
    }
  }

  // It's within a name's step of the bottom.
  claim every k, weight in result {
    bottom = dip_between(survey, depth, vine[wanted[k] - 1], vine[wanted[k]]).bottom
    (weight - bottom).abs() <= first_step(bottom, survey.ruler.notch)
  }

  // Up to three dips go without only if one of them has no room for a weight.
  claim if result.is_empty() and 1 <= wanted.size <= 3 {
    wanted.any(i => not dip_between(survey, depth, vine[i - 1], vine[i]).has_room())
  }

  hills = survey.curves[depth].hills()
  dips = dips_between_sizes(hills, peaks)
  if dips.size > most_dividers { return [] }
  var weights = List<Int>()
  for i in dips {
    dip = dip_between(survey, depth, hills[i - 1], hills[i])

    // Bags that were divided at only some of the dips would still have two sizes in one.
    weights.push(figure_for(dip, peaks, survey.ruler.notch) else return [])
  }

  weights
}

// A dip goes by the position of the hill on its heavier side.
fn dips_between_sizes(hills: [Hill], peaks: [Peak]) -> List<Int> {
  claim every k in 1..result.size { result[k - 1] < result[k] }
  claim every i: Int {
    result.has(i)
      == (1 <= i < hills.size
        and peaks.any(peak => peak.verdict == :sturdy and peak.hill.peak <= hills[i - 1].peak)
        and peaks.any(peak => peak.verdict == :sturdy and peak.hill.peak >= hills[i].peak))
  }

  sizes = peaks.filter(peak => peak.verdict == :sturdy).map(peak => peak.hill.peak)
  (some(lightest), some(heaviest)) = (sizes.min(), sizes.max()) else return []
  var dips = List<Int>()
  for i in 1..hills.size {
    if lightest <= hills[i - 1].peak and hills[i].peak <= heaviest { dips.push(i) }
  }

  dips
}

fn dip_between(survey: Survey, depth: Size, lighter: Hill, heavier: Hill) -> Dip {
  measure = survey.ruler.measure
  bottom = survey.curves[depth].bottom_before(heavier, survey.places)
  Dip {
    lighter: measure.weight_at(lighter.peak),
    bottom: roundest_between(measure.weight_at(bottom.from), measure.weight_at(bottom.to)),
    heavier: measure.weight_at(heavier.peak),
  }
}

// Of those that are equally round, it's the nearest to the middle.
fn roundest_between(from: Int, to: Int) -> Int {
  claim if from <= to { from <= result <= to }

  middle = from + (to - from) / 2
  var step = power_of_ten_up_to(to)
  while step > 1 {
    rounded = round_to(middle, step)
    if from <= rounded <= to { return rounded }
    step = finer(step)
  }

  middle
}

// Some weight within 0.01 g of the bottom is between the peaks.
spec fn Dip.has_room(self) -> Bool {
  any weight in @bottom - 1..=@bottom + 1 { weight >= 1 and @lighter < weight < @heavier }
}

fn figure_for(dip: Dip, peaks: [Peak], notch: Int) -> Int? {
  require notch >= 1
  spec name_step = first_step(dip.bottom, notch)
  claim if result is some(figure) {
    figure >= 1 and dip.lighter < figure < dip.heavier and (figure - dip.bottom).abs() <= name_step
  } else {
    not dip.has_room()
  }

  // It's the bottom, rounded as a name would be, whenever that will do.
  spec rounded = round_to(dip.bottom, name_step)
  claim if dip.bottom >= 0
      and dip.is_divided_by(rounded, name_step)
      and not belies_a_name(rounded, peaks) {
    result == rounded
  }

  // Rounding never cuts a size in two: a figure stays nearer to the bottom than to either peak.
  claim if result is some(figure) and dip.bottom >= 0 {
    off_by = (figure - dip.bottom).abs()
    off_by <= 1 or (off_by < figure - dip.lighter and off_by < dip.heavier - figure)
  }

  reach = first_step(dip.bottom, notch)
  var step = reach
  loop {
    nearest = round_to(dip.bottom, step)
    best = [nearest, nearest + step, nearest - step]
      .filter(figure => (figure - dip.bottom).abs() <= reach and dip.is_divided_by(figure, step))
      .min_by(figure => (belies_a_name(figure, peaks), (figure - dip.bottom).abs()))
    if step == 1 { return best }

    // A name may be rounded right past the bottom, so the names cost one step of roundness at most.
    if best is some(figure) and (step < reach or not belies_a_name(figure, peaks)) { return figure }
    step = finer(step)
  }
}

// A round figure that's high on a peak's side would cut that size in two.
fn Dip.is_divided_by(self, figure: Int, step: Int) -> Bool {
  room = min(figure - @lighter, @heavier - figure)
  figure >= 1 and room > 0 and (step == 1 or (figure - @bottom).abs() < room)
}

// As in "near 110 g and 120 g, so divide them at 110 g", which reads as a mistake.
fn belies_a_name(figure: Int, peaks: [Peak]) -> Bool {
  peaks.any(peak => {
    peak.verdict != :fleeting
      and (if peak.weight < figure { peak.name >= figure } else { peak.name <= figure })
  })
}
