// Lines up two drafts' scenes, without changing the order of either.

// What it's worth to take an old scene for `size` new ones in a row. The `hints` only choose
// between ways of lining up that have as much `likeness`, and the first counts for more.
pub data Fit { likeness: Int, hints: (Int, Int) = (0, 0), size: Size = 1 }

type Worth = (Int, Int, Int)

fn Fit.plus(self, rest: Worth) -> Worth {
  (@likeness + rest.0, @hints.0 + rest.1, @hints.1 + rest.2)
}

// `fits` has a row for each old scene, with the fits that start at each new one. Returns those, in
// order on both sides, that are worth the most together, each as its row, column and size.
pub fn line_up(fits: [List<List<Fit>>]) -> List<(Size, Size, Size)> {
  (rows, columns) = (fits.size, fits.first()?.size else 0)

  // The most that's to be had from each row and column on.
  var best: List<List<Worth>> = List.filled(rows + 1, List.filled(columns + 1, (0, 0, 0)))
  for row in reverse 0..rows {
    for column in reverse 0..columns {
      best[row][column] = max(best[row + 1][column], best[row][column + 1])
      for fit in fits[row][column] {
        best[row][column] = max(best[row][column], fit.plus(best[row + 1][column + fit.size]))
      }
    }
  }

  var chosen = List<(Size, Size, Size)>(), row: Size = 0, column: Size = 0
  while row < rows and column < columns {
    most = best[row][column]
    if fits[row][column].first_where(it => it.plus(best[row + 1][column + it.size]) == most)
        is some(fit) {
      chosen.push((row, column, fit.size))
      row += 1
      column += fit.size
    } else if most == best[row + 1][column] {
      row += 1
    } else {
      column += 1
    }
  }

  chosen
}
