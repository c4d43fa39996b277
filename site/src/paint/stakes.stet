// The stakes at the dividing weights. No part of one is above the ground, so it can't hide a pile's
// count or a pennant.
import browser
import ../scene/stage { Stage }
import ../scene/stakes { Stake, stake_depth }
import ./colors { cream }
import ./pen { Pen, polygon, stroke }

const stake_red = "#b5382a"

pub fn paint_post(pen: Pen, stage: Stage, stake: Stake) {
  (top, point) = (stage.soil_top() - 4.0, stage.soil_top() + stake_depth)
  shoulder = stake.x + (stake.sign_x - stake.x) * 8.0 / (point - top)
  polygon(
    pen,
    [
      (stake.sign_x - 4.0, top),
      (stake.sign_x + 4.0, top),
      (shoulder + 4.0, point - 8.0),
      (stake.x, point),
      (shoulder - 4.0, point - 8.0),
    ],
    stake_red,
  )
  stroke(pen, 1.0, cream)
}

pub fn paint_sign(pen: Pen, stage: Stage, stake: Stake) {
  top = stage.ground() + 3.0
  pen.fill_style = stake_red
  pen.begin_path()
  pen.round_rect(stake.sign_x - stake.sign_width / 2.0, top, stake.sign_width, 23.0, 3.0)
  pen.fill()
  stroke(pen, 1.0, cream)
  pen.text_align = :center
  pen.fill_style = cream
  pen.fill_text(stake.figure, stake.sign_x, top + 12.0, max_width: stake.sign_width - 6.0)
}
