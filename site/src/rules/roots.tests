// Each of these peaks has a hill that holds nothing else.
fn paths(levels: List<List<Int>>) -> List<List<Int>> {
  grow_roots(levels.map(peaks => peaks.map(peak => Hill { from: peak, peak, to: peak + 1 })))
    .map(root => root.path.map(hill => hill.peak))
}

test "when two peaks merge, the nearer goes on" {
  expect paths([[10, 20, 90], [17, 88], [40]]) == [[10], [20, 17, 40], [90, 88]]
}

test "when two peaks merge halfway, the heavier goes on" {
  expect paths([[10, 20], [15]]) == [[10], [20, 15]]
}

test "a peak that has gone doesn't come back" {
  expect paths([[10, 50], [50], [10, 50]]) == [[10], [50, 50, 50]]
}

fn hill(from: Int, peak: Int, to: Int) -> Hill { Hill { from, peak, to } }

test "a peak with no partner goes on from the nearest that stood on its hill" {
  upper = [hill(0, 5, 8), hill(8, 10, 30), hill(30, 50, 99)]
  lower = [hill(0, 40, 45), hill(45, 50, 99)]
  expect upper.map(tip => follow(upper, tip, lower)?.peak) == [none, 40, 50]
}

test "a new peak can't take over the root of one that ended somewhere else" {
  upper = [hill(0, 10, 20), hill(20, 30, 99)]
  lower = [hill(0, 25, 60), hill(60, 80, 99)]
  expect upper.map(tip => follow(upper, tip, lower)?.peak) == [none, 25]
}

expect paths([[], []]).is_empty()
