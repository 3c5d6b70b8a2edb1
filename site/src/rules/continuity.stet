// Follows one item through the filming: how it looks in each scene, and which copy plays it.
import ./breakdown { place_in, rank }
import ./condition { Change, Condition, Event, condition_at }
import ./spares { assign_copies, spoils, wastes_nothing }

// Why a spare is called for. `scene` is filmed earlier, and leaves the copy before this one in that
// `condition`.
pub data Clash { scene: Size, condition: Condition }

// `spare` is 0 for the original, 1 for the first spare, and so on.
pub data Appearance {
  key scene: Size,
  opening: Condition,
  closing: Condition,
  spare: Size,
  clash: Clash?,
}

pub fn Appearance.summary(self) -> Text {
  if @closing == @opening { @opening.text } else { "{@opening.text} → {@closing.text}" }
}

pub fn copy_name(spare: Int) -> Text {
  if spare == 0 { "Original" } else { "Spare {spare}" }
}

pub fn events_of(changes: [Change], story: [Size]) -> List<Event> {
  // Each change happens when the story gets to its scene.
  claim result.size == changes.size and every at, event in result {
    event.change == changes[at] and story.get(event.time) == changes[at].passage.scene
  }

  changes.map(change => Event { time: place_in(story, change.passage.scene), change })
}

// `shots` has the scenes that need the item, in filming order.
pub fn follow(changes: [Change], shots: [Size], story: [Size]) -> List<Appearance> {
  claim result.size == shots.size and every at, shot in result { shot.scene == shots[at] }

  // The condition depends on the story alone, whatever else is filmed before or after.
  claim every shot in result {
    shot.opening == condition_at(events_of(changes, story), place_in(story, shot.scene))
      and shot.closing == condition_at(events_of(changes, story), place_in(story, shot.scene) + 1)
  }

  // A spare is called for just when a scene comes before a permanent change that's been filmed.
  claim every later, shot in result {
    (shot.spare > 0)
      == any earlier in 0..later { is_spoiled(changes, story, shots[earlier], shot.scene) }
  }

  // No scene is handed a copy that has already been ruined for it.
  claim every later, shot in result {
    every earlier in 0..later {
      if result[earlier].spare == shot.spare {
        not is_spoiled(changes, story, shots[earlier], shot.scene)
      }
    }
  }

  // A scene goes on to the next spare only when each copy before that has been ruined for it.
  claim every later, shot in result {
    every passed in 0..shot.spare {
      any earlier in 0..later {
        result[earlier].spare == passed and is_spoiled(changes, story, shots[earlier], shot.scene)
      }
    }
  }

  // Every spare has a reason, which is an earlier shot that did ruin the copy before it.
  claim every later, shot in result {
    match shot.clash {
      none => shot.spare == 0
      some(clash) => any earlier in 0..later {
        shots[earlier] == clash.scene
          and result[earlier].spare + 1 == shot.spare
          and is_spoiled(changes, story, clash.scene, shot.scene)
      }
    }
  }

  events = events_of(changes, story)
  permanent = events.filter(event => event.change.is_permanent)
  ruins = permanent.map(event => event.time)
  times = shots.map(scene => place_in(story, scene))
  copies = assign_copies(times, ruins)
  prove every later in 0..shots.size {
    every earlier in 0..later {
      spoils(ruins, times[earlier], times[later])
        == is_spoiled(changes, story, shots[earlier], shots[later])
    }
  }

  // Without this, the search for the claim on passing over a copy is a long one.
  prove every later in 0..shots.size {
    every passed in 0..copies[later] {
      any earlier in 0..later {
        copies[earlier] == passed and is_spoiled(changes, story, shots[earlier], shots[later])
      }
    }
  }

  appearances = List.filled_by(shots.size, at => {
    spoiler = spoiler_of(at, times, ruins, copies)
    Appearance {
      scene: shots[at],
      opening: condition_at(events, times[at]),
      closing: condition_at(events, times[at] + 1),
      spare: copies[at],
      clash: spoiler.map(it => Clash {
        scene: shots[it],
        condition: condition_at(permanent, times[it] + 1),
      }),
    }
  })

  prove every at in 0..shots.size { appearances[at].spare == copies[at] }
  appearances
}

// The first shot to spoil the copy that comes before the one which the shot `at` uses.
fn spoiler_of(at: Size, times: [Int], ruins: [Int], copies: [Size]) -> Size? {
  proved require at < times.size and wastes_nothing(times, ruins, copies)
  claim match result {
    some(found) =>
      found < at and copies[found] + 1 == copies[at] and spoils(ruins, times[found], times[at])
    none => copies[at] == 0
  }

  for earlier in 0..at {
    if copies[earlier] + 1 == copies[at] and spoils(ruins, times[earlier], times[at]) {
      return earlier
    }
  }

  none
}

// Some permanent change has happened by the end of `filmed`, but not by the start of `needed`.
pub spec fn is_spoiled(changes: [Change], story: [Size], filmed: Size, needed: Size) -> Bool {
  any change in changes {
    change.is_permanent
      and rank(story, needed) <= rank(story, change.passage.scene) <= rank(story, filmed)
  }
}
