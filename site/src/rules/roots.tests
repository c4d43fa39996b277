// Each of these peaks has a hill that holds nothing else.
fn paths(levels: List<List<Int>>) -> List<List<Int>> {
  grow_roots(levels.map(peaks => peaks.map(peak => Hill { from: peak, peak, to: peak + 1 })))
    .map(root => root.path.map(hill => hill.peak))
}

test "when two peaks merge, the nearer goes on" {
  expect paths([[10, 20, 90], [17, 88], [40]]) == [[10], [20, 17, 40], [90, 88]]
}

test "when two merge halfway, the heavier goes on" {
  expect paths([[10, 20], [15]]) == [[10], [20, 15]]
}

test "a peak that has gone doesn't come back" {
  expect paths([[10, 50], [50], [10, 50]]) == [[10], [50, 50, 50]]
}

expect paths([[], []]).is_empty()
