// Round numbers, for the names, the dividing weights, the dials and the marks on the ruler.

// The nearest multiple of `step`.
pub fn round_to(weight: Int, step: Int) -> Int {
  require step >= 1
  claim result >= 0 and result % step == 0
  claim if weight >= 0 { 2 * (result - weight).abs() <= step }

  max(weight + step / 2, 0) / step * step
}

// The step that a weight is first rounded to. It begins as `notch`, and is made finer for as long
// as it's over a tenth of the weight.
pub fn first_step(weight: Int, notch: Int) -> Int {
  claim if notch >= 1 {
    1 <= result <= notch and (result == 1 or 10 * result <= weight)
  }

  var step = notch
  while step > 1 and 10 * step > weight { step = finer(step) }
  step
}

// A hundredth of a gram stays as it is.
pub fn finer(step: Int) -> Int { step.ceil_div(10) }

// The roundest number from `from` to `to`, or of those that are equally round, the most central.
pub fn roundest_between(from: Int, to: Int) -> Int {
  claim if from <= to { from <= result <= to }

  middle = from + (to - from) / 2
  var step = power_of_ten_up_to(to)
  while step > 1 {
    rounded = round_to(middle, step)
    if from <= rounded <= to { return rounded }
    step = finer(step)
  }

  middle
}

// The first of 1, 2, 5, 10, 20, 50 and so on that's no less than `least`.
pub fn round_number_from(least: Int) -> Int {
  power = power_of_ten_up_to(least)
  [power, 2 * power, 5 * power].first_where(number => number >= least) else (10 * power)
}

pub fn power_of_ten_up_to(limit: Int) -> Int {
  var power = 1
  while power <= limit / 10 { power *= 10 }
  power
}
