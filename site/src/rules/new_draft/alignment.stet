// Lines up two drafts' scenes, without changing the order of either.

// Some old scenes in a row that start at `from`, and some new ones that start at `to`.
pub data Span { from: Size, to: Size, old_size: Size = 1, new_size: Size = 1 }

// Each field only chooses between ways of lining up that are equal in those before it.
pub data Worth { likeness: Int = 0, numbers_kept: Int = 0, words_shared: Int = 0 }
pub Worth is Ordered

fn Worth.plus(self, other: Worth) -> Worth {
  Worth {
    likeness: @likeness + other.likeness,
    numbers_kept: @numbers_kept + other.numbers_kept,
    words_shared: @words_shared + other.words_shared,
  }
}

// What it's worth to take a span's old scenes for its new ones.
pub data Fit { span: Span, worth: Worth }

// The most that's to be had from this fit and those after it.
fn Fit.with_the_rest(self, best: [List<Worth>]) -> Worth {
  @worth.plus(best[@span.from + @span.old_size][@span.to + @span.new_size])
}

// Returns the spans, in order on both sides, that are worth the most together.
pub fn line_up(fits: [Fit], old_count: Size, new_count: Size) -> List<Span> {
  var starting_at = List.filled(old_count, List.filled(new_count, List<Fit>()))
  for fit in fits { starting_at[fit.span.from][fit.span.to].push(fit) }

  // The most that's to be had from each old scene and each new one on.
  var best = List.filled(old_count + 1, List.filled(new_count + 1, Worth {}))
  for from in reverse 0..old_count {
    for to in reverse 0..new_count {
      var most = max(best[from + 1][to], best[from][to + 1])
      for fit in starting_at[from][to] { most = max(most, fit.with_the_rest(best)) }
      best[from][to] = most
    }
  }

  var chosen = List<Span>(), from: Size = 0, to: Size = 0
  while from < old_count and to < new_count {
    most = best[from][to]
    if starting_at[from][to].first_where(it => it.with_the_rest(best) == most) is some(fit) {
      chosen.push(fit.span)
      from += fit.span.old_size
      to += fit.span.new_size
    } else if most == best[from + 1][to] {
      from += 1
    } else {
      to += 1
    }
  }

  chosen
}
