// `rows` has each old scene's likeness to each new one.
fn lined_up(rows: [List<Int>], more: [Fit] = []) -> List<Span> {
  var fits = List<Fit>()
  for from, row in rows {
    for to, likeness in row {
      fits.push(Fit { span: Span { from, to }, worth: Worth { likeness } })
    }
  }

  line_up(fits + more, rows.size, rows.first()?.size else 0)
}

expect lined_up([]) == []
expect lined_up([[1, 9, 0], [0, 1, 1]]) == [Span { from: 0, to: 1 }, Span { from: 1, to: 2 }]
expect lined_up([[8, 9], [8, 9]]) == [Span { from: 0, to: 0 }, Span { from: 1, to: 1 }]

test "a fit of two new scenes leaves neither for the next old one" {
  split = Fit { span: Span { from: 0, to: 0, new_size: 2 }, worth: Worth { likeness: 9 } }
  expect lined_up([[1, 0, 0], [0, 9, 9]], more: [split]) == [split.span, Span { from: 1, to: 2 }]
}

test "a fit of two old scenes leaves neither for the next new one" {
  join = Fit { span: Span { from: 0, to: 0, old_size: 2 }, worth: Worth { likeness: 9 } }
  expect lined_up([[1, 0], [0, 9], [0, 8]], more: [join]) == [join.span, Span { from: 2, to: 1 }]
}
