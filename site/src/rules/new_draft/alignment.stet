// Lines up two drafts' scenes, without changing the order of either.

// What it's worth to take some old scenes in a row for some new ones. The `hints` only choose
// between ways of lining up that have as much `likeness`, and the first counts for more.
pub data Fit { likeness: Int, hints: (Int, Int) = (0, 0), rows: Size = 1, columns: Size = 1 }

type Worth = (Int, Int, Int)

fn Fit.plus(self, rest: Worth) -> Worth {
  (@likeness + rest.0, @hints.0 + rest.1, @hints.1 + rest.2)
}

// `fits` has a row for each old scene, with the fits that start at each new one. Returns those, in
// order on both sides, that are worth the most together, each as its row, its column and how
// many of each it takes.
pub fn line_up(fits: [List<List<Fit>>]) -> List<(Size, Size, Size, Size)> {
  (rows, columns) = (fits.size, fits.first()?.size else 0)

  // The most that's to be had from each row and column on.
  var best: List<List<Worth>> = List.filled(rows + 1, List.filled(columns + 1, (0, 0, 0)))
  for row in reverse 0..rows {
    for column in reverse 0..columns {
      best[row][column] = max(best[row + 1][column], best[row][column + 1])
      for fit in fits[row][column] {
        best[row][column] =
          max(best[row][column], fit.plus(best[row + fit.rows][column + fit.columns]))
      }
    }
  }

  var chosen = List<(Size, Size, Size, Size)>(), row: Size = 0, column: Size = 0
  while row < rows and column < columns {
    most = best[row][column]
    if fits[row][column].first_where(
      it => it.plus(best[row + it.rows][column + it.columns]) == most
    ) is some(fit) {
      chosen.push((row, column, fit.rows, fit.columns))
      row += fit.rows
      column += fit.columns
    } else if most == best[row + 1][column] {
      row += 1
    } else {
      column += 1
    }
  }

  chosen
}
