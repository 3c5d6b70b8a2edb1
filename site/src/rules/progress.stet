// How far the filming has got.
import ./breakdown { Breakdown, rank }

// Crosses a scene off, or takes that back.
pub fn with_filmed(breakdown: Breakdown, scene: Size, is_filmed: Bool) -> Breakdown {
  require scene < breakdown.script.scenes.size
  claim result.filmed.has(scene) == is_filmed
  claim every other: Size {
    other == scene or result.filmed.has(other) == breakdown.filmed.has(other)
  }

  claim identical(result, Breakdown { ..breakdown, filmed: result.filmed })

  others = breakdown.filmed.filter(other => other != scene)
  Breakdown { ..breakdown, filmed: if is_filmed { (others + [scene]).sorted() } else { others } }
}

// Scenes that are crossed off are filmed before all the others. Among each, the strips decide.
pub spec fn is_filmed_before(breakdown: Breakdown, one: Size, other: Size) -> Bool {
  if breakdown.filmed.has(one) != breakdown.filmed.has(other) { return breakdown.filmed.has(one) }
  rank(breakdown.filming, one) < rank(breakdown.filming, other)
}

pub fn filmed_count(breakdown: Breakdown) -> Int {
  breakdown.filming.count(scene => breakdown.filmed.has(scene))
}
