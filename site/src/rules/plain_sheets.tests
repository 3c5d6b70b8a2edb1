// Makes small breakdowns, and works their sheets out as a crew would by hand. It calls none of the
// rules that it's compared with.
import random
import ./breakdown { Breakdown, as_written }
import ./condition { Change, Kind, Passage }
import ./items { Catalog, Category }
import ./script { Script }
import ./stretches { Stretch }

// This is the order of a sheet. They're highlighted with the categories in reverse.
pub table Thing | label: Str | category: Category {
  ana           | "ANA"      | :cast
  ben           | "BEN"      | :cast
  lamp          | "Lamp"     | :prop
  coat          | "Coat"     | :costume
}

const highlighted: List<Thing> = [:coat, :lamp, :ana, :ben]

pub fn Thing.id(self) -> Int {
  (highlighted.find(self) else panic("all are highlighted")) + 1
}

pub const scene_count = 4

pub type SceneIndex = Size where it < scene_count

// A paragraph that names a thing, and may change it.
pub data Beat { scene: SceneIndex, thing: Thing, kind: Kind?, is_ticked_permanent: Bool }

fn Beat.is_permanent(self) -> Bool {
  @kind == :destroyed or (@is_ticked_permanent and @kind != :dried and @kind != :cleaned)
}

// In this stretch, the lamp or the coat is with Ana or Ben.
pub data PlainStretch { is_of_coat: Bool, is_to_ana: Bool, first: SceneIndex, last: SceneIndex? }

pub fn PlainStretch.thing(self) -> Thing {
  if @is_of_coat { :coat } else { :lamp }
}

fn PlainStretch.person(self) -> Thing {
  if @is_to_ana { :ana } else { :ben }
}

pub fn PlainStretch.as_saved(self) -> Stretch {
  Stretch { person: @person().id(), first: @first, last: @last.map(it => Size(it)) }
}

// The seed shuffles the story, the filming, and the order in which the changes were marked. It also
// picks the scenes that are crossed off.
pub fn breakdown_of(beats: [Beat], seed: u8, stretches: [PlainStretch] = []) -> Breakdown {
  var scenes = List.filled_by(scene_count, _ => [Text("INT. HUT")].list())
  var changes = List.filled(Thing.all.size, List<Change>())
  for beat in beats {
    scenes[beat.scene].extend(["", "The {beat.thing.name} changes."])
    kind = beat.kind else continue
    passage = Passage.word(beat.scene, scenes[beat.scene].size / 2, 2)
    changes[Int(beat.thing)].push(Change { passage, kind, is_permanent: beat.is_permanent() })
  }

  script = Script { front: [], scenes }
  var catalog = Catalog {}, story = as_written(script), filming = as_written(script)
  var rng = random.new(seed)
  for thing in highlighted {
    catalog.add(thing.name, thing.category)
    rng.shuffle(edit changes[Int(thing)])
    for change in changes[Int(thing)] { catalog.items[thing.id()].mark(change) }
  }

  for stretch in stretches {
    catalog.items[stretch.thing().id()].stretches.push(stretch.as_saved())
  }

  rng.shuffle(edit story)
  rng.shuffle(edit filming)
  filmed = as_written(script).filter(_ => rng.below(3) == 0)
  Breakdown { script, catalog, story, filming, filmed }
}

// Each sheet has a line for each thing, as the page shows it.
pub data PlainSheets { sheets: List<List<Text>>, spares: Int }

pub fn work_out(
  beats: [Beat],
  breakdown: Breakdown,
  stretches: [PlainStretch] = [],
) -> PlainSheets {
  story = breakdown.story
  filming = breakdown.filming.sorted_by(scene => not breakdown.filmed.has(scene))
  var plain = PlainSheets { sheets: List.filled(scene_count, List<Text>()), spares: 0 }
  for thing in Thing.all {
    own = beats.filter(beat => beat.thing == thing)
    holders = hand_out(thing, stretches, beats, story)
    rail = film(act_out(own, holders, story), filming)
    plain.spares += max(Int(rail.size) - 1, 0)
    for spare, shots in rail {
      for shot in shots {
        var line = Text(thing.label)
        if own.any(beat => beat.kind is not none) { line += " {shot.conditions()}" }
        if spare == 0 and rail.size > 1 { line += " Original" }
        if spare > 0 { line += " Spare {spare}" }
        if not holders[shot.scene].is_empty() {
          line += " {if thing == :coat { "Worn" } else { "Carried" }} by {holders[shot.scene].join(" and ")}."
        }

        if spare > 0 { line += " {reason(shot, spare, rail[spare - 1])}" }

        plain.sheets[shot.scene].push(line + shot.notes())
      }
    }
  }

  plain
}

// Walks through the story until the thing is destroyed, and returns who has it in each scene.
fn hand_out(
  thing: Thing,
  stretches: [PlainStretch],
  beats: [Beat],
  story: [Size],
) -> List<List<Text>> {
  var holders = List.filled(scene_count, List<Text>())
  for at, scene in story {
    here = beats.filter(beat => beat.scene == scene)
    running = stretches.filter(stretch => {
      ends = [Size(stretch.first), stretch.last else story[story.size - 1]]
      stretch.thing() == thing
        and ends.any(end => story[..=at].has(end))
        and ends.any(end => story[at..].has(end))
    })

    holders[scene] = Thing.all
      .filter(
        it => here.any(beat => beat.thing == it) and running.any(stretch => stretch.person() == it)
      )
      .map(it => Text(it.label))
    if here.any(beat => beat.thing == thing and beat.kind == :destroyed) { break }
  }

  holders
}

// A thing's damage as one scene opens and closes, and what happens to it in between.
data Shot { scene: Size, opening: List<Beat>, changes: List<Beat>, closing: List<Beat> }

fn act_out(beats: [Beat], holders: [List<Text>], story: [Size]) -> List<Shot> {
  var shots = List<Shot>(), damage = List<Beat>()
  for scene in story {
    if holders[scene].is_empty() and not beats.any(beat => beat.scene == scene) { continue }
    opening = copy damage
    changes = beats.filter(beat => beat.scene == scene and beat.kind is not none)
    for change in changes {
      if change.kind == :cleaned {
        damage.retain(it => it.is_permanent())
      } else if change.kind == :dried {
        damage.retain(it => it.is_permanent() or it.kind != :soaked)
      } else {
        damage.push(change)
      }
    }

    shots.push(Shot { scene, opening, changes, closing: damage })
  }

  shots
}

// Returns the shots that each copy plays. Each shot takes the first copy on the rail that will do.
fn film(shots: [Shot], filming: [Size]) -> List<List<Shot>> {
  var rail = List<List<Shot>>()
  for scene in filming {
    shot = shots.first_where(it => it.scene == scene) else continue
    if rail.find_where(played => not played.any(it => it.ruins(shot))) is some(usable) {
      rail[usable].push(shot)
    } else {
      rail.push([shot])
    }
  }

  rail
}

fn Shot.ruins(self, other: Shot) -> Bool { lasting(@closing).size > lasting(other.opening).size }

fn lasting(damage: [Beat]) -> List<Beat> { damage.filter(it => it.is_permanent()) }

fn words(damage: [Beat]) -> Text {
  if damage.is_empty() { return "intact" }
  if damage.any(it => it.kind == :destroyed) { return "destroyed" }
  var parts = List<Text>()
  for kind in Kind.all {
    washes_out = kind is :soaked | :muddied | :bloodied
    (for_good, for_now) = if washes_out { (" for good", "") } else { ("", " for now") }
    times = lasting(damage).count(it => it.kind == kind)
    if times > 0 {
      parts.push(kind.name + for_good + if times > 1 { " ×{times}" } else { "" })
    }

    if damage.count(it => it.kind == kind) > times { parts.push(kind.name + for_now) }
  }

  parts.join(", ")
}

fn Shot.conditions(self) -> Text {
  (first, last) = (words(@opening), words(@closing))
  if first == last { first } else { "{first} → {last}" }
}

// `played` has the shots of the copy before this one.
fn reason(shot: Shot, spare: Int, played: [Shot]) -> Text {
  culprit = played.first_where(it => it.ruins(shot)) else panic("that copy was passed over")
  name = if spare == 1 { "Original" } else { "Spare {spare - 1}" }
  "{name} is already {words(lasting(culprit.closing))}, from scene {culprit.scene + 1}."
}

fn Shot.notes(self) -> Text {
  var notes = ""
  if words(@opening) == "destroyed" {
    notes += " It's destroyed earlier in the story. Bring what's left of it."
  }

  steps = @changes.filter_map(beat => match try beat.kind {
    :cleaned => Text("dry and clean")
    :dried => "dried off"
    :destroyed => "destroyed"
    kind => kind.name + if beat.is_permanent() { " for good" } else { "" }
  })

  if steps.is_empty() { notes } else { "{notes} Gets {steps.join(", then ")} in this scene." }
}
