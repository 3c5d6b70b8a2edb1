fn one_to_one(rows: [List<Int>]) -> List<List<List<Fit>>> {
  rows.map(row => row.map(likeness => [Fit { likeness }].list()))
}

expect line_up([]) == []
expect line_up(one_to_one([[1, 9, 0], [0, 1, 1]])) == [(0, 1, 1, 1), (1, 2, 1, 1)]
expect line_up(one_to_one([[8, 9], [8, 9]])) == [(0, 0, 1, 1), (1, 1, 1, 1)]

test "a fit of two scenes leaves neither for the next row" {
  var fits = one_to_one([[1, 0, 0], [0, 9, 9]])
  fits[0][0].push(Fit { likeness: 9, columns: 2 })
  expect line_up(fits) == [(0, 0, 1, 2), (1, 2, 1, 1)]
}

test "a fit of two old scenes leaves neither for the next column" {
  var fits = one_to_one([[1, 0], [0, 9], [0, 8]])
  fits[0][0].push(Fit { likeness: 9, rows: 2 })
  expect line_up(fits) == [(0, 0, 2, 1), (2, 1, 1, 1)]
}
