// What many of the tests set up.
import ./breakdown { Breakdown }
import ./condition { Change, Passage }
import ./report { Report }
import ./scenes { read_scenes }
import ./script { Script }

pub fn report_on(breakdown: Breakdown) -> Report {
  Report(breakdown, read_scenes(breakdown.script))
}

// A tear for good.
pub fn tear_at(passage: Passage) -> Change { Change { passage, kind: :torn, is_permanent: true } }

// Its only item is a coat, with the id 1. Each of the `tears` is kept, even if they overlap.
pub fn with_a_torn_coat(script: Script, tears: [Passage]) -> Breakdown {
  var breakdown = Breakdown(script)
  breakdown.catalog.add("coat", :costume)
  breakdown.catalog.items[1].changes = tears.map(tear_at)
  breakdown
}
