fn groups_tried(items: [Int], awkward: [Int]) -> List<List<Int>> {
  var tried = List<List<Int>>()
  try_in_halves(items, group => {
    tried.push(copy group)
    not group.any(item => awkward.has(item))
  })

  tried
}

test "only a group that fails is split, and its first half is finished first" {
  expect groups_tried([1, 2, 3, 4, 5], awkward: []) == [[1, 2, 3, 4, 5]]
  expect groups_tried([1, 2, 3, 4, 5], awkward: [2])
    == [[1, 2, 3, 4, 5], [1, 2], [1], [2], [3, 4, 5]]
}

test "no items give nothing to try" { expect groups_tried([], awkward: []).is_empty() }
