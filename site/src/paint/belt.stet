// The belt, the hopper that feeds it, and the slots that hang under it.
import browser
import ../scene/piles { Piles }
import ../scene/stage { Stage, belt_bottom, belt_top, slots_bottom }
import ./pen { Pen, box, disc, line, polygon }

const machine_green = "#44705a"
const dark_green = "#2f5242"
const roller_gap = 36.0
const tread_gap = 12.0

pub fn paint_belt(pen: Pen, stage: Stage, travel: F64) {
  box(pen, 0.0, belt_top, stage.width, belt_bottom - belt_top, "#33302c")
  for tread in -1..=(stage.width / tread_gap).to_int_clamped() {
    box(pen, F64(tread) * tread_gap + travel.floor_mod(tread_gap), belt_top, 5.0, 2.0, "#6c665c")
  }

  y = (belt_top + belt_bottom) / 2.0
  (dx, dy) = (4.0 * (travel / 14.0).cos(), 4.0 * (travel / 14.0).sin())
  for roller in 0..=(stage.width / roller_gap).to_int_clamped() {
    x = (F64(roller) + 0.5) * roller_gap
    disc(pen, x, y, 5.5, "#b9b2a2")
    line(pen, (x - dx, y - dy), (x + dx, y + dy), 1.5, "#5d574d")
  }
}

// A funnel hangs over each bin, and a faint line runs down from each boundary.
pub fn paint_slots(pen: Pen, stage: Stage, piles: Piles) {
  for i, crate in piles.crates {
    line(pen, (crate.left, belt_bottom), (crate.left, stage.ground()), 1.0, "#3a2a1c14")
    taper = min(crate.width() * 0.2, 9.0)
    corners = [
      (crate.left, belt_bottom),
      (crate.right, belt_bottom),
      (crate.right - taper, slots_bottom),
      (crate.left + taper, slots_bottom),
    ]
    polygon(pen, corners, if i % 2 == 0 { machine_green } else { "#5a8a70" })
  }

  box(pen, 0.0, belt_bottom, stage.width, 3.0, dark_green)
}

pub fn paint_hopper(pen: Pen) {
  polygon(
    pen,
    [(0.0, 0.0), (74.0, 0.0), (42.0, 26.0), (42.0, belt_top), (0.0, belt_top)],
    machine_green,
  )
  polygon(pen, [(0.0, 0.0), (78.0, 0.0), (72.0, 6.0), (0.0, 6.0)], dark_green)
  box(pen, 38.0, 26.0, 6.0, belt_top - 26.0, dark_green)
  disc(pen, 19.0, 33.0, 12.0, dark_green)
  disc(pen, 19.0, 33.0, 10.0, "#fff6e0")
  line(pen, (19.0, 33.0), (24.0, 27.0), 2.0, "#c0432f")
}
