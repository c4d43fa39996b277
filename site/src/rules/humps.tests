fn runs(heights: [Int]) -> List<(Int, Int)> {
  find_humps(heights).map(hump => (hump.first, hump.last))
}

test "a hump may be at either end" {
  expect runs([3, 1, 2, 0, 4]) == [(0, 0), (2, 2), (4, 4)]
  expect runs([1]) == [(0, 0)]
}

test "a flat top is one hump, and a shelf on a slope is none" {
  expect runs([1, 4, 4, 4, 2]) == [(1, 3)]
  expect runs([1, 2, 2, 5, 3, 3, 1]) == [(3, 3)]
}

test "bare ground has no humps" { expect runs([]).is_empty() and runs([0, 0]).is_empty() }
