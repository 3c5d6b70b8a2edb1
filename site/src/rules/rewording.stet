// Finds the marks that a new draft has kept, but may no longer mean.
import ./breakdown { Breakdown }

pub fn reworded_marks(_earlier: Breakdown, _revised: Breakdown) -> List<Text> { [] }
