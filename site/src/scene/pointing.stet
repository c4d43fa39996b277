// Finds what's under the pointer.
import ../rules/peaks { Peak }
import ./piles { Piles }
import ./stage { Point, Stage }

// Roots are thin, so the pointer only has to be within this many pixels of one.
const root_reach = 12.0

// Each case has a position: in the harvest, in the row of bins, or among the peaks.
pub type Subject = potato(Int) | bin(Int) | root(Int)

pub data Target { subject: Subject, at: Point }

pub fn target_at(point: Point, stage: Stage, piles: Piles, peaks: [Peak]) -> Target? {
  if point.y > stage.soil_top() { return root_at(point, stage, peaks) }
  potato = try piles.spots.find_min_by(spot => spot.at.distance_to(point))
  nearest = piles.spots[potato]
  if nearest.at.distance_to(point) <= nearest.radius + 3.0 {
    return Target { subject: :potato(potato), at: nearest.at }
  }

  bin = try piles.crates.find_where(crate => crate.left <= point.x < crate.right)
  Target {
    subject: :bin(bin),
    at: Point { x: piles.crates[bin].middle(), y: piles.crates[bin].crest },
  }
}

fn root_at(point: Point, stage: Stage, peaks: [Peak]) -> Target? {
  places = List.filled_by(peaks.size, i => {
    path = peaks[i].root.path
    level = min(stage.level_at(point.y), path.size - 1)
    Target {
      subject: :root(i),
      at: Point { x: stage.x_at(path[level].peak), y: stage.y_of(level) },
    }
  })

  nearest = try places.min_by(place => place.at.distance_to(point))
  if nearest.at.distance_to(point) <= root_reach { nearest } else { none }
}
