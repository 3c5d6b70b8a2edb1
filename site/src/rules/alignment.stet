// Lines up two drafts' scenes, without changing the order of either.

// `likeness` has a row for each old scene, with a number for each new one. Returns the pairs, in
// order on both sides, whose likeness adds up to the most.
pub fn line_up(likeness: [List<Int>]) -> List<(Size, Size)> {
  (rows, columns) = (likeness.size, likeness.first()?.size else 0)

  // The most that's to be had from each row and column on.
  var best = List.filled(rows + 1, List.filled(columns + 1, 0))
  for row in reverse 0..rows {
    for column in reverse 0..columns {
      unpaired = max(best[row + 1][column], best[row][column + 1])
      best[row][column] = max(unpaired, likeness[row][column] + best[row + 1][column + 1])
    }
  }

  var pairs = List<(Size, Size)>(), row: Size = 0, column: Size = 0
  while row < rows and column < columns {
    if best[row][column] == likeness[row][column] + best[row + 1][column + 1] {
      pairs.push((row, column))
      row += 1
      column += 1
    } else if best[row][column] == best[row + 1][column] {
      row += 1
    } else {
      column += 1
    }
  }

  pairs
}

expect line_up([]) == []
expect line_up([[1, 9, 0], [0, 1, 1]]) == [(0, 1), (1, 2)]
expect line_up([[8, 9], [8, 9]]) == [(0, 0), (1, 1)]
