// Chooses the *figure* for one dip, which is the weight that the page says to divide it at. Several
// things are wanted of a figure, and each of these outranks those below it.
//
// 1. The dip. It's strictly between the dip's two peaks.
// 2. The bags. It sends each potato to the side on which it's counted.
// 3. Nearness. It's within a name's step of the bottom, and nearer to that than to either peak.
// 4. Roundness. It's a multiple of the coarsest step that gives such a figure.
// 5. The names. It's between the peaks' names.
//
// There are two exceptions. The names may cost a figure its first step of roundness, and they have
// no say at all in a figure that the bags have moved.
import ./names { belies }
import ./peaks { Peak }
import ./rounding { finer, first_step, round_to }
import ./weight { Weight }

// The weights of a dip's two peaks and of its bottom, and of the nearest potato that's counted on
// each side of it.
pub data Dip { lighter: Int, bottom: Int, heavier: Int, last_light: Weight, first_heavy: Weight }

// A weight has to be in the dip, and to send each potato to the side on which it's counted.
pub fn Dip.allows(self, weight: Int) -> Bool {
  @lighter < weight < @heavier and @last_light < weight <= @first_heavy
}

pub spec fn Dip.has_room(self) -> Bool {
  any weight: Int { @allows(weight) }
}

// It's within a name's step of the bottom if any weight that's allowed is, and otherwise no more
// than a step further off than the nearest.
pub spec fn Dip.is_near_enough(self, figure: Int, notch: Int) -> Bool {
  step = first_step(@bottom, notch)
  every weight: Int {
    if @allows(weight) {
      least = (weight - @bottom).abs()
      (figure - @bottom).abs() <= (if least <= step { step } else { least + step })
    }
  }
}

pub fn figure_for(dip: Dip, peaks: [Peak], notch: Int) -> Int? {
  require notch >= 1
  claim if result is some(figure) {
    dip.allows(figure) and dip.is_near_enough(figure, notch)
  } else {
    not dip.has_room()
  }

  // It's the bottom, rounded as a name would be, whenever that will do.
  spec name_step = first_step(dip.bottom, notch)
  spec rounded = round_to(dip.bottom, name_step)
  claim if dip.bottom >= 0
      and dip.allows(rounded)
      and (name_step == 1 or dip.is_nearer_than_a_peak(rounded, dip.bottom))
      and not belies_a_name(rounded, peaks) {
    result == rounded
  }

  // Rounding alone never takes a figure nearer to either peak than to the bottom.
  claim if result is some(figure) and dip.allows(dip.bottom) {
    off_by = (figure - dip.bottom).abs()
    off_by <= 1 or (off_by < figure - dip.lighter and off_by < dip.heavier - figure)
  }

  whole_dip = try dip.room(max(dip.lighter, 0) + 1, dip.heavier - 1, notch)
  figure = whole_dip.figure_between_names(peaks)
  if dip.allows(figure) { return figure }

  // That one would put a potato in the wrong bag, so it's chosen again from those that wouldn't.
  (least, most) = (max(whole_dip.least, dip.last_light + 1), min(whole_dip.most, dip.first_heavy))
  between_potatoes = try dip.room(least, most, notch)
  between_potatoes.roundest_figures(between_potatoes.name_step)[0]
}

// The part of a dip that a figure may be taken from, which is from `least` to `most`. `name_step`
// is the step that a peak's name would have at the dip's bottom.
data Room { dip: Dip, least: Int, most: Int, name_step: Int }
  where 1 <= least <= most and name_step >= 1

fn Dip.room(self, least: Int, most: Int, notch: Int) -> Room? {
  if least > most { return none }
  Room { dip: self, least, most, name_step: first_step(@bottom, notch) }
}

// A name may be rounded right past the bottom, so the names rule figures out only at the first
// step. After that they just choose among the roundest, and a name that still clashes gives way.
fn Room.figure_between_names(self, peaks: [Peak]) -> Int {
  spec rounded = round_to(@dip.bottom, @name_step)
  claim if @will_take(rounded) and not belies_a_name(rounded, peaks) { result == rounded }

  if first_between_names(@figures_at(@name_step), peaks) is some(figure) { return figure }
  finer_figures = @roundest_figures(finer(@name_step))
  first_between_names(finer_figures, peaks) else finer_figures[0]
}

fn first_between_names(figures: [Int], peaks: [Peak]) -> Int? {
  figures.first_where(figure => not belies_a_name(figure, peaks))
}

fn belies_a_name(figure: Int, peaks: [Peak]) -> Bool {
  peaks.any(peak => peak.lasts() and belies(peak.name, peak.weight, figure))
}

// The figures at the first step that has any, going from `coarsest` to finer and finer ones.
fn Room.roundest_figures(self, coarsest: Int) -> List<Int> {
  claim every figure in result { @is_near_aim(figure) and @keeps_off_the_peaks(figure) }
  spec rounded = round_to(@dip.bottom, @name_step)
  claim if coarsest == @name_step and @will_take(rounded) { result.first() == rounded }

  var step = coarsest
  loop {
    invariant if coarsest == @name_step and @will_take(rounded) { step == coarsest }

    figures = @figures_at(step)
    if not figures.is_empty() { return figures }
    step = finer(step)
  }
}

// Those of the three nearest multiples of `step` that are near enough, nearest first. At 0.01 g
// there's no finer step to try, so it doesn't matter how near a peak is, and there's always one.
fn Room.figures_at(self, step: Int) -> List<Int> {
  claim every figure in result { @is_near_aim(figure) and @keeps_off_the_peaks(figure) }
  claim step != 1 or not result.is_empty()

  (rounded, aim) = (round_to(@nearest_to_bottom(), step), @aim())
  [rounded, rounded + step, rounded - step]
    .filter(figure => @is_near_aim(figure))
    .filter(figure => step == 1 or @dip.is_nearer_than_a_peak(figure, aim))
    .sorted_by(figure => (figure - aim).abs())
}

// Whether the bottom will do as it's first rounded, leaving the names aside.
spec fn Room.will_take(self, rounded: Int) -> Bool {
  @least <= @dip.bottom <= @most
    and @least <= rounded <= @most
    and (@name_step == 1 or @dip.is_nearer_than_a_peak(rounded, @dip.bottom))
}

spec fn Room.keeps_off_the_peaks(self, figure: Int) -> Bool {
  (figure - @nearest_to_bottom()).abs() <= 1 or @dip.is_nearer_than_a_peak(figure, @aim())
}

fn Room.is_near_aim(self, figure: Int) -> Bool {
  @least <= figure <= @most and (figure - @aim()).abs() <= @name_step
}

// What a figure has to be near. That's the bottom, unless the whole room is over a step from it.
fn Room.aim(self) -> Int {
  nearest = @nearest_to_bottom()
  if (nearest - @dip.bottom).abs() <= @name_step { @dip.bottom } else { nearest }
}

fn Room.nearest_to_bottom(self) -> Int { @dip.bottom.clamp(@least, @most) }

// Whether a figure is nearer to `aim` than to either peak. A round one that's high on a peak's side
// wouldn't look as if it were in the dip.
fn Dip.is_nearer_than_a_peak(self, figure: Int, aim: Int) -> Bool {
  (figure - aim).abs() < min(figure - @lighter, @heavier - figure)
}
