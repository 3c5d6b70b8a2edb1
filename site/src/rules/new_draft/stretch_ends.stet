// Finds each stretch's ends in a new draft. `origins` has the old indexes of each new scene, and
// `old_story` and `story` are the two drafts' story orders.
import ../breakdown { Breakdown, place_in, rank }
import ../items { Item }
import ./pairing { Origin, survives }
import ../scenes { Scene }
import ../stretches { Stretch, is_within }

// It's none if every scene that the stretch covered has been cut.
pub fn carry_stretch(
  was: Stretch,
  old_story: [Size],
  origins: [Origin],
  story: [Size],
) -> Stretch? {
  claim (result is none) == every scene in old_story {
    not (is_within(was, scene, old_story) and survives(scene, origins))
  }

  claim if result is some(now) {
    now.person == was.person and (now.last is none) == (was.last is none)
  }

  // It covers every piece of each end that hasn't been cut.
  claim if result is some(now) {
    every scene in story {
      if any from in origins[scene] { from == was.first or from == was.last } {
        is_within(now, scene, story)
      }
    }
  }

  surviving = old_story.filter(scene => was.covers(scene, old_story) and survives(scene, origins))
  if surviving.is_empty() { return none }
  first = nearest(was.first, surviving, old_story)
  last = was.last.map(end => nearest(end, surviving, old_story))

  // Either end may be in pieces, and the new draft may have turned the two round.
  (start, end) = outermost(
    story.filter(scene => origins[scene].any(from => from == first or from == last)),
    story,
  )
  if last is none { return Stretch { ..was, first: start } }
  if origins[start].has(first) {
    Stretch { ..was, first: start, last: end }
  } else {
    Stretch { ..was, first: end, last: start }
  }
}

fn nearest(end: Size, scenes: [Size], story: [Size]) -> Size {
  claim scenes.has(result)
  claim if scenes.has(end) { result == end }

  time = place_in(story, end)
  scenes.min_by(scene => (place_in(story, scene) - time).abs()) else panic("some scene survives")
}

// The first and the last of these scenes in the story.
fn outermost(scenes: [Size], story: [Size]) -> (Size, Size) {
  claim every scene in scenes {
    rank(story, result.0) <= rank(story, scene) <= rank(story, result.1)
  }

  start = scenes.min_by(scene => place_in(story, scene)) else panic("a surviving scene has a piece")
  (start, scenes.max_by(scene => place_in(story, scene)) else start)
}

fn has_an_end_cut(stretch: Stretch, origins: [Origin]) -> Bool {
  not survives(stretch.first, origins) or not survives(stretch.last else stretch.first, origins)
}

// `gone` describes each stretch that has no scene left, by the old draft's numbers, and `shortened`
// each that has had an end moved inward, by the new draft's.
pub data StretchNews { gone: List<Text> = [], shortened: List<Text> = [] }

pub fn stretch_news(
  earlier: Breakdown,
  before: [Scene],
  after: [Scene],
  origins: [Origin],
  story: [Size],
) -> StretchNews {
  // Each stretch that goes is named, and so is each that stays but loses an end.
  claim every _, item in earlier.catalog.items {
    every was in item.stretches {
      is_named_if_hurt(was, item, result, earlier, before, after, origins, story)
    }
  }

  var news = StretchNews {}
  for _, item in earlier.catalog.items {
    for was in item.stretches {
      match carry_stretch(was, earlier.story, origins, story) {
        none => news.gone.push(was.full_text(item, earlier.catalog, before))
        some(now) => if has_an_end_cut(was, origins) {
          news.shortened.push(now.full_text(item, earlier.catalog, after))
        }
      }
    }
  }

  news
}

spec fn is_named_if_hurt(
  was: Stretch,
  item: Item,
  news: StretchNews,
  earlier: Breakdown,
  before: [Scene],
  after: [Scene],
  origins: [Origin],
  story: [Size],
) -> Bool {
  match carry_stretch(was, earlier.story, origins, story) {
    none => news.gone.has(was.full_text(item, earlier.catalog, before))
    some(now) => (survives(was.first, origins)
        and (if was.last is some(last) { survives(last, origins) }))
      or news.shortened.has(now.full_text(item, earlier.catalog, after))
  }
}
