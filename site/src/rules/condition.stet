// Follows one item's condition through the story. Nothing here knows the filming order.
import json { Json }

// `lasts` is whether such a change is usually permanent.
pub table Kind | lasts: Bool {
  torn         | true
  soaked       | false
  muddied      | false
  bloodied     | false
  burnt        | true
  broken       | true
  destroyed    | true
  dried        | false
  cleaned      | false
}

pub Kind is Json

fn Kind.is_remedy(self) -> Bool { self is :dried | :cleaned }

// Whether it ends that kind of damage, where the damage isn't permanent.
fn Kind.ends(self, damage: Kind) -> Bool {
  self == :cleaned or (self == :dried and damage == :soaked)
}

// Nothing comes back from being destroyed, and a remedy does no damage.
pub fn Kind.leaves_a_choice(self) -> Bool { self != :destroyed and not @is_remedy() }

pub fn Kind.label(self) -> Text {
  match self {
    :dried => "dried off"
    :cleaned => "dry and clean"
    else => @name
  }
}

// Some words in a row, from `start` up to `end`, in one paragraph of the script.
pub data Passage is Json { scene: Size, paragraph: Size, start: Size, end: Size } where start < end

pub fn Passage.word(scene: Size, paragraph: Size, word: Size) -> Passage {
  Passage { scene, paragraph, start: word, end: word + 1 }
}

pub fn Passage.overlaps(self, other: Passage) -> Bool {
  (@scene, @paragraph) == (other.scene, other.paragraph)
    and @start < other.end
    and other.start < @end
}

pub data Change is Json { passage: Passage, kind: Kind, is_permanent: Bool }
  where kind.leaves_a_choice() or is_permanent == kind.lasts

// Destruction is always permanent, and a drying or a cleaning never is. So neither calls for a
// spare.
claim every change: Change {
  (change.kind != :destroyed or change.is_permanent)
    and not (change.kind is :dried | :cleaned and change.is_permanent)
}

pub fn Change.text(self) -> Text {
  if @is_permanent and @kind.leaves_a_choice() { "{@kind.label()} for good" } else { @kind.label() }
}

// A scene's changes happen in the order that they're read in. On the same word, a remedy is last.
pub fn Change.place_in_scene(self) -> (Size, Size, Bool) {
  (@passage.paragraph, @passage.start, @kind.is_remedy())
}

// The order that `place_in_scene` has to give. A mark on several words counts from its first.
pub spec fn is_read_before(one: Change, other: Change) -> Bool {
  (here, there) = (one.passage, other.passage)
  if here.paragraph != there.paragraph { return here.paragraph < there.paragraph }
  if here.start != there.start { return here.start < there.start }
  one.kind is not :dried | :cleaned and other.kind is :dried | :cleaned
}

pub fn Change.repeats(self, other: Change) -> Bool {
  // Two marks are for one change just when they're of one kind, and have a word in common.
  claim result
    == (@kind == other.kind
      and @passage.scene == other.passage.scene
      and @passage.paragraph == other.passage.paragraph
      and max(@passage.start, other.passage.start) < min(@passage.end, other.passage.end))

  @kind == other.kind and @passage.overlaps(other.passage)
}

// `time` is the place of the change's scene in the story, counting from 0.
pub data Event { time: Int, change: Change }

fn Event.comes_before(self, other: Event) -> Bool {
  (@time, @change.place_in_scene()) < (other.time, other.change.place_in_scene())
}

spec fn happens_before(one: Event, other: Event) -> Bool {
  one.time < other.time or (one.time == other.time and is_read_before(one.change, other.change))
}

// Returns the damage that shows as the scene at `time` begins. The events may be in any order.
pub fn damage_at(events: [Event], time: Int) -> List<Event> {
  // Damage never shows before it has happened, and none is made up.
  claim every event in result {
    event.time < time and events.has(event) and event.change.kind is not :dried | :cleaned
  }

  // Permanent damage never goes away.
  claim every event in events {
    if event.change.is_permanent and event.time < time { result.has(event) }
  }

  // Other damage shows until the item is cleaned, in a later scene or further on in the same one.
  // A drying ends a soaking in the same way, and ends nothing else.
  claim every event in events {
    kind = event.change.kind
    if kind is not :dried | :cleaned and not event.change.is_permanent and event.time < time {
      result.has(event) == every later in events {
        ends_it = later.change.kind == :cleaned or (later.change.kind == :dried and kind == :soaked)
        not (ends_it and happens_before(event, later) and later.time < time)
      }
    }
  }

  remedies = events.filter(event => event.time < time and event.change.kind.is_remedy())
  events.filter(event => {
    kind = event.change.kind
    has_ended = not event.change.is_permanent
      and remedies.any(it => it.change.kind.ends(kind) and event.comes_before(it))
    event.time < time and not kind.is_remedy() and not has_ended
  })
}

pub type Severity = intact | messy | damaged | destroyed

// How an item looks at one moment. `text` is such as "torn ×2, soaked".
pub data Condition { text: Text, severity: Severity }

pub fn condition_at(events: [Event], time: Int) -> Condition {
  spec showing = damage_at(events, time).map(event => event.change)
  spec is_destroyed = any change in showing { change.kind == :destroyed }
  spec is_ruined = any change in showing { change.is_permanent }

  // The severity is that of the worst damage.
  claim (result.severity == :intact) == showing.is_empty()
  claim (result.severity == :destroyed) == is_destroyed
  claim (result.severity == :damaged) == (is_ruined and not is_destroyed)

  // The words name each kind of permanent and of passing damage once, and no other, unless there's
  // nothing left to describe.
  claim if is_destroyed { result.text == "destroyed" }
  claim if not is_destroyed and not showing.is_empty() {
    result.text == Kind.all.flat_map(kind => words_for(kind, showing)).join(", ")
  }

  // Nothing that's damaged is ever called intact.
  claim (result.text == "intact") == showing.is_empty()

  damage = damage_at(events, time).map(event => event.change)
  if damage.is_empty() { return Condition { text: "intact", severity: :intact } }
  if damage.any(change => change.kind == :destroyed) {
    return Condition { text: "destroyed", severity: :destroyed }
  }

  // A second tear makes a different coat, but a second soaking doesn't.
  var parts = List<Text>()
  for at, kind in Kind.all {
    invariant parts == Kind.all[..at].flat_map(done => words_for(done, showing))

    times = damage.count(change => change.kind == kind and change.is_permanent)
    if times == 1 { parts.push(kind.as_permanent()) }
    if times > 1 { parts.push("{kind.as_permanent()} ×{times}") }
    if damage.any(change => change.kind == kind and not change.is_permanent) {
      parts.push(kind.as_passing())
    }
  }

  severity: Severity = if damage.any(change => change.is_permanent) { :damaged } else { :messy }
  Condition { text: parts.join(", "), severity }
}

spec fn words_for(kind: Kind, damage: [Change]) -> [Text] {
  lasting = damage.count(change => change.kind == kind and change.is_permanent)
  is_passing = any change in damage { change.kind == kind and not change.is_permanent }
  washes_out = kind is :soaked | :muddied | :bloodied | :dried | :cleaned
  for_good = if washes_out { "{kind.name} for good" } else { "{kind.name}" }
  for_now = if washes_out { "{kind.name}" } else { "{kind.name} for now" }
  passing: [Text] = if is_passing { [for_now] } else { [] }
  if lasting == 0 { return passing }
  if lasting == 1 { return [for_good] + passing }
  ["{for_good} ×{lasting}"] + passing
}

// A condition says how long its damage lasts only where that isn't usual for the kind.
fn Kind.as_permanent(self) -> Text {
  if @lasts { @name } else { "{@name} for good" }
}

fn Kind.as_passing(self) -> Text {
  if @lasts { "{@name} for now" } else { @name }
}
