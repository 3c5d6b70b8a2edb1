// Who wears or carries an item, and for how long. Either way, that person is said to hold it.
import json { Json }
import ./breakdown { place_in, rank }
import ./items { Catalog, Item }
import ./reasons { Reasons }
import ./scenes { Scene }

// `person` is the id of one of the cast. With no `last` scene, it runs to the end of the story.
pub data Stretch is Json { person: Int, first: Size, last: Size? }

pub fn Stretch.covers(self, scene: Size, story: [Size]) -> Bool {
  claim result == is_within(self, scene, story)

  start = place_in(story, @first)
  end = if @last is some(last) { place_in(story, last) } else { story.size - 1 }
  min(start, end) <= place_in(story, scene) <= max(start, end)
}

pub spec fn is_within(stretch: Stretch, scene: Size, story: [Size]) -> Bool {
  (first, here) = (rank(story, stretch.first), rank(story, scene))
  last = stretch.last else return first <= here
  first <= here <= rank(story, last) or rank(story, last) <= here <= first
}

pub fn is_destroyed_before(item: Item, scene: Size, story: [Size]) -> Bool {
  claim result == is_gone_by(item, scene, story)

  item.changes.any(
    it => it.kind == :destroyed and place_in(story, it.passage.scene) < place_in(story, scene)
  )
}

pub spec fn is_gone_by(item: Item, scene: Size, story: [Size]) -> Bool {
  any change in item.changes {
    change.kind == :destroyed and rank(story, change.passage.scene) < rank(story, scene)
  }
}

// Whether the person has the item with them, if they're in this scene.
pub fn goes_with(item: Item, person: Int, scene: Size, story: [Size]) -> Bool {
  claim result == is_given_to(item, person, scene, story)

  item.stretches.any(it => it.person == person and it.covers(scene, story))
    and not is_destroyed_before(item, scene, story)
}

pub spec fn is_given_to(item: Item, person: Int, scene: Size, story: [Size]) -> Bool {
  opaque

  claim if result {
    any stretch in item.stretches { stretch.person == person }
  }

  (any stretch in item.stretches {
    stretch.person == person and is_within(stretch, scene, story)
  }) and not is_gone_by(item, scene, story)
}

// The ids of the items that someone in a scene holds, even those that are unticked there. `named`
// has the ids that the scene names.
pub fn held_items(catalog: Catalog, scene: Size, named: [Int], story: [Size]) -> List<Int> {
  claim are_held(result, catalog, scene, named, story)

  // No stretch brings a person, so the cast is known before what they hold.
  present = catalog.needs(scene, named, [])
  prove every other: Int {
    present.has(other)
      == (catalog.items.get(other) is some(person)
        and person.is_needed(scene, Reasons { is_named: named.has(other) }))
  }

  var held = List<Int>()
  for id, item in catalog.items {
    invariant every done, it in catalog.items {
      held.has(done)
        == (not _rest.has(done) and any person in present { is_given_to(it, person, scene, story) })
    }

    if present.any(person => goes_with(item, person, scene, story)) { held.push(id) }
  }

  held
}

pub spec fn are_held(
  ids: [Int],
  catalog: Catalog,
  scene: Size,
  named: [Int],
  story: [Size],
) -> Bool {
  opaque

  every id, item in catalog.items {
    ids.has(id) == any other, person in catalog.items {
      person.is_needed(scene, Reasons { is_named: named.has(other) })
        and is_given_to(item, other, scene, story)
    }
  }
}

// It's on a costume or a prop, and names one of the cast.
pub fn Stretch.fits(self, item: Item, catalog: Catalog) -> Bool {
  item.category.can_be_held() and catalog.item(@person)?.category == :cast
}

pub fn Stretch.ends_among(self, scene_count: Size) -> Bool {
  @first < scene_count and (@last else @first) < scene_count
}

// Such as "Worn by ANA", or "Carried by ANA, BEN and CY".
pub fn held_by(item: Item, people: [Text]) -> Text {
  require people.size > 0

  (others, last) = (people[..people.size - 1], people[people.size - 1])
  names = if others.is_empty() { last } else { "{others.join(", ")} and {last}" }
  "{holding_words(item)} {names}"
}

pub fn holding_words(item: Item) -> Text {
  if item.category == :costume { "Worn by" } else { "Carried by" }
}

// Such as "Worn by ANA from scene 1 to 5".
pub fn Stretch.text(self, item: Item, catalog: Catalog, scenes: [Scene]) -> Text {
  end = if @last is some(last) { scenes[last].number } else { "the end" }
  "{held_by(item, [catalog.items[@person].label])} from scene {scenes[@first].number} to {end}"
}

// Such as "Coat, worn by ANA from scene 1 to 5".
pub fn Stretch.full_text(self, item: Item, catalog: Catalog, scenes: [Scene]) -> Text {
  text = @text(item, catalog, scenes)
  "{item.label}, {text[..1].lower_ascii()}{text[1..]}"
}

// Takes off each stretch that no longer fits, and returns it after its item's id.
pub fn drop_strays(edit catalog: Catalog) -> List<(Int, Stretch)> {
  claim catalog.items.keys() == (old catalog).items.keys()

  // Just those that don't fit are taken off, and nothing else changes.
  claim every id, was in (old catalog).items {
    catalog.items.get(id)
      == Item { ..was, stretches: was.stretches.filter(it => it.fits(was, old catalog)) }
  }

  // None goes without being reported.
  claim every id, was in (old catalog).items {
    every stretch in was.stretches {
      catalog.items[id].stretches.has(stretch) or result.has((id, stretch))
    }
  }

  earlier = copy catalog
  var gone = List<(Int, Stretch)>()
  for id, item in earlier.items {
    gone += item.stretches.filter(it => not it.fits(item, earlier)).map(it => (id, it))
    catalog.items[id].stretches = item.stretches.filter(it => it.fits(item, earlier))
  }

  gone
}
