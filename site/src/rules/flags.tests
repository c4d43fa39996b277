import ./bins { Slots, sort_into_bins }
import ./helpers { peak_on }
import ./weight { Weight }

// In bins that are 10 wide, these pile up as 2, 0, 3, 0, 2, 0, 2.
fn rooted(width: Weight, peaks: [Peak]) -> List<Bool> {
  weights: List<Weight> = [11, 12, 31, 32, 33, 51, 52, 71, 72]
  flag_humps(weights, sort_into_bins(weights, Slots { width, start: 0 }), peaks)
    .map(flag => flag.is_rooted)
}

test "a sturdy peak roots the tallest hump on its hill, and then the nearest" {
  expect rooted(10, [peak_on(0, 15, 45, :sturdy), peak_on(45, 70, 99, :sturdy)])
    == [false, true, false, true]
}

test "a stray or a fleeting peak roots no hump" {
  expect rooted(10, [peak_on(0, 30, 45, :fleeting), peak_on(45, 70, 99, :stray)]) == [false; 4]
}

test "wide bins can leave a sturdy peak with no hump" {
  expect rooted(40, [peak_on(0, 30, 45, :sturdy), peak_on(45, 70, 99, :sturdy)]) == [true]
  expect rooted(40, [peak_on(45, 70, 99, :sturdy)]) == [false]
}

test "a flat hump's place is that of the middle potato in all its bins" {
  weights: List<Weight> = [28, 11, 35, 21, 19]
  flags = flag_humps(weights, sort_into_bins(weights, Slots { width: 10, start: 0 }), [])
  expect flags == [Flag { hump: Hump { first: 0, last: 1 }, place: 21, height: 2 }]
}

test "a hump that's right in a valley belongs to the heavier hill" {
  expect rooted(10, [peak_on(0, 30, 32, :sturdy), peak_on(32, 70, 99, :sturdy)])
    == [true, true, false, false]
}
