// The histogram's bars, as wooden crates.
import browser
import ../rules/flags { Flag }
import ../scene/piles { Piles }
import ../scene/stage { Stage }
import ./colors { gold, ink }
import ./pen { Pen, box, disc, line, polygon, stroke, write }

// `counts` has how many potatoes have landed in each crate.
pub fn paint_crates(pen: Pen, stage: Stage, piles: Piles, counts: [Int]) {
  for i, crate in piles.crates {
    height = F64(counts[i]) * piles.rise
    box(pen, crate.left, stage.ground() - height, crate.width(), height, "#8a6238")
    for slat in 1..=(height / 14.0).to_int_clamped() {
      box(pen, crate.left, stage.ground() - F64(slat) * 14.0, crate.width(), 1.0, "#75512c")
    }
  }
}

// The frames go in front of the potatoes, so that it's plain which crate each one is in.
pub fn paint_frames(pen: Pen, stage: Stage, piles: Piles, counts: [Int]) {
  for i, crate in piles.crates {
    if counts[i] == 0 { continue }
    height = F64(counts[i]) * piles.rise
    pen.stroke_style = "#5c3d1f"
    pen.line_width = if crate.width() < 16.0 { 1.0 } else { 2.0 }
    pen.stroke_rect(crate.left, stage.ground() - height, crate.width(), height)
  }
}

pub fn paint_counts(pen: Pen, piles: Piles, counts: [Int]) {
  for i, crate in piles.crates {
    if counts[i] == 0 or crate.width() < 15.0 { continue }
    still_to_come = F64(crate.count - counts[i]) * piles.rise
    y = crate.crest + still_to_come - 9.0
    write(pen, "{counts[i]}", crate.middle(), y, ink, outline: "#fbf6e2")
  }
}

// A rooted hump flies a gold pennant, and a loose one gets a question mark.
pub fn paint_flags(pen: Pen, piles: Piles, flags: [Flag]) {
  for flag in flags {
    (first, last) = (piles.crates[flag.hump.first], piles.crates[flag.hump.last])
    (x, y) = ((first.left + last.right) / 2.0, first.crest - 19.0)
    if flag.is_rooted {
      polygon(pen, [(x, y - 24.0), (x + 21.0, y - 16.5), (x, y - 9.0)], gold)
      stroke(pen, 1.2, ink)
      line(pen, (x, y), (x, y - 25.0), 2.0, ink)
    } else {
      disc(pen, x, y - 8.0, 8.5, "#ffffff")
      stroke(pen, 1.0, "#8a7a66")
      write(pen, "?", x, y - 7.0, "#6b5b49")
    }
  }
}
