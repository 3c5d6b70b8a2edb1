// Finds each stretch's ends in a new draft. `origins` has the old index of each new scene, and
// `old_story` and `story` are the two drafts' story orders.
import ./breakdown { Breakdown, place_in }
import ./scenes { Scene }
import ./stretches { Stretch, is_within }

// It's none if every scene that the stretch covered has been cut.
pub fn carry_stretch(was: Stretch, old_story: [Size], origins: [Size?], story: [Size]) -> Stretch? {
  claim if result is some(now) {
    now.person == was.person and (now.last is none) == (was.last is none)
  }

  surviving = old_story.filter(scene => was.covers(scene, old_story) and origins.has(scene))
  (earliest, latest) = (try surviving.first(), try surviving.last())
  if was.last is none {
    return Stretch { ..was, first: try story.first_where(scene => origins[scene] == earliest) }
  }

  // Either end may be in pieces, and the new draft may have turned the two round.
  pieces = story.filter(scene => origins[scene] == earliest or origins[scene] == latest)
  (start, end) = (try pieces.first(), try pieces.last())
  is_backward = place_in(old_story, was.last else was.first) < place_in(old_story, was.first)
  if origins[start] == if is_backward { latest } else { earliest } {
    Stretch { ..was, first: start, last: end }
  } else {
    Stretch { ..was, first: end, last: start }
  }
}

fn has_an_end_cut(stretch: Stretch, origins: [Size?]) -> Bool {
  not origins.has(stretch.first) or not origins.has(stretch.last else stretch.first)
}

// `gone` describes each stretch that has no scene left, by the old draft's numbers, and `shortened`
// each that has had an end moved inward, by the new draft's.
pub data StretchNews { gone: List<Text> = [], shortened: List<Text> = [] }

pub fn stretch_news(
  earlier: Breakdown,
  before: [Scene],
  after: [Scene],
  origins: [Size?],
  story: [Size],
) -> StretchNews {
  var news = StretchNews {}
  for _, item in earlier.catalog.items {
    for was in item.stretches {
      match carry_stretch(was, earlier.story, origins, story) {
        none => news.gone.push(was.full_text(item, earlier.catalog, before))
        some(now) => if has_an_end_cut(was, origins) {
          news.shortened.push(now.full_text(item, earlier.catalog, after))
        }
      }
    }
  }

  news
}
