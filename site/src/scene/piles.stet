// Lays a histogram out as crates, and gives each potato a spot in its own.
import ../rules/bins { Bin }
import ../rules/weight { Weight }
import ./stage { Point, Stage }

// However few potatoes there are, each takes up at most this many square pixels of its crate.
const roomiest = 880.0

// `crest` is the top of the heap, which may stand a little above the crate's rim.
pub data Crate { left: F64, right: F64, count: Int, crest: F64 }

pub fn Crate.width(self) -> F64 { @right - @left }

pub fn Crate.middle(self) -> F64 { (@left + @right) / 2.0 }

pub data Spot { at: Point, radius: F64, crate: Int }

// Every potato makes its crate `rise` taller, so the crates are a true histogram. `spots` is in
// the harvest's order.
pub data Piles { crates: List<Crate>, spots: List<Spot>, rise: F64 }

spec fn are_placed(potatoes: [Int], spots: [Spot], bins: [Bin]) -> Bool {
  every potato in potatoes {
    spots.get(potato) is some(spot)
      and bins.get(spot.crate) is some(bin)
      and bin.potatoes.has(potato)
  }
}

pub fn Piles.new(stage: Stage, weights: [Weight], bins: [Bin]) -> Piles {
  // Each crate shows its own bin's count, and a potato is sent only to the crate of a bin that has
  // it.
  claim result.crates.map(crate => crate.count) == bins.map(bin => bin.potatoes.size)
  claim every bin in bins { are_placed(bin.potatoes, result.spots, bins) }

  fullest = bins.map(bin => bin.potatoes.size).max()
    else return Piles { crates: [], spots: [], rise: 0.0 }
  widest = bins.filter(bin => bin.potatoes.size > 0).map(bin => width_of(stage, bin)).max()
    else panic("the row has no spare bins")
  rise = min(stage.pile_room() / F64(fullest), min(roomiest / widest, widest))
  usual = F64(weights.sorted()[weights.size / 2])
  var crates = bins.map(bin => crate_for(stage, bin, rise))
  var spots =
    List.filled(weights.size, Spot { at: Point { x: 0.0, y: 0.0 }, radius: 0.0, crate: 0 })
  for crate, bin in bins {
    width = width_of(stage, bin)
    cell = min((rise * width).sqrt(), width / F64(columns_across(width, rise)))
    for place, potato in bin.potatoes {
      invariant every done in bins[..crate] { are_placed(done.potatoes, spots, bins) }
      invariant are_placed(bin.potatoes[..place], spots, bins)

      plumpness = (F64(weights[potato]) / usual).cbrt().clamp(0.8, 1.12)
      at = place_in(crates[crate], place, stage.ground(), rise)
      spots[potato] = Spot { at, radius: 0.5 * cell * plumpness, crate }
      crates[crate].crest = min(crates[crate].crest, at.y - spots[potato].radius)
    }
  }

  Piles { crates, spots, rise }
}

// By proportion, rounding makes the lightest bins uneven, and one can be longer than the ruler.
fn width_of(stage: Stage, bin: Bin) -> F64 {
  measure = stage.ruler.measure
  min(F64(measure.place_of(bin.to) - measure.place_of(bin.from)) * stage.scale(), stage.width)
}

// A wide bin at either end may run off the canvas, so its crate is just the part that shows.
fn crate_for(stage: Stage, bin: Bin, rise: F64) -> Crate {
  Crate {
    left: max(stage.x_of(bin.from), 0.0),
    right: min(stage.x_of(bin.to), stage.width),
    count: bin.potatoes.size,
    crest: stage.ground() - F64(bin.potatoes.size) * rise,
  }
}

// This leans toward more columns, since a lone column of squashed potatoes looks worst.
fn columns_across(width: F64, rise: F64) -> Int {
  ((width / rise).sqrt() + 0.65).to_int_clamped(low: 1)
}

// A crate fills row by row. A top row that isn't full is centered, and nestles into the one below.
fn place_in(crate: Crate, place: Int, ground: F64, rise: F64) -> Point {
  columns = columns_across(crate.width(), rise)
  (row, column) = (place / columns, place % columns)
  missing = max((row + 1) * columns - crate.count, 0)
  stagger = if row % 2 == 0 { -0.07 } else { 0.07 }
  across = (F64(column) + 0.5 + F64(missing) / 2.0 + stagger) / F64(columns)
  nestle = if row == 0 { 0.0 } else { 0.4 * F64(missing) / F64(columns) }
  Point {
    x: crate.left + across * crate.width(),
    y: ground - (F64(row) + 0.5 - nestle) * F64(columns) * rise,
  }
}
