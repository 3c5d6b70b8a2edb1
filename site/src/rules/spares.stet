// Works out how many copies of one item the filming takes, and which scene uses which.
//
// A scene is known here by its time in the story. `shots` has the times of the scenes that need the
// item, in filming order, and `ruins` has the times of its permanent changes.

// Whether a copy that has been through the scene at `filmed` has a permanent change that it mustn't
// yet have as the scene at `needed` begins.
pub fn spoils(ruins: [Int], filmed: Int, needed: Int) -> Bool {
  ruins.any(ruin => needed <= ruin <= filmed)
}

// No copy is ever asked to mend itself.
pub spec fn can_be_filmed(shots: [Int], ruins: [Int], copies: [Size]) -> Bool {
  copies.size == shots.size and every later in 0..shots.size {
    every earlier in 0..later {
      if copies[earlier] == copies[later] {
        every ruin in ruins {
          if ruin <= shots[earlier] { ruin < shots[later] }
        }
      }
    }
  }
}

// A shot passes over a copy only if an earlier shot has spoiled that one for it.
pub spec fn wastes_nothing(shots: [Int], ruins: [Int], copies: [Size]) -> Bool {
  copies.size == shots.size and every later in 0..shots.size {
    every passed in 0..copies[later] {
      any earlier in 0..later {
        copies[earlier] == passed and spoils(ruins, shots[earlier], shots[later])
      }
    }
  }
}

// Returns the copy that each shot uses, where 0 is the original and the rest are spares.
pub fn assign_copies(shots: [Int], ruins: [Int]) -> List<Size> {
  claim can_be_filmed(shots, ruins, result)
  claim wastes_nothing(shots, ruins, result)

  // A spare is called for just when a shot needs a state from before a change that's been filmed.
  claim every later in 0..shots.size {
    (result[later] > 0) == any earlier in 0..later { spoils(ruins, shots[earlier], shots[later]) }
  }

  // `furthest` has the latest time that each copy has been filmed at.
  var copies = List<Size>(), furthest = List<Int>()
  for at, time in shots {
    // Both promises hold for the shots so far, and `furthest` is true to those shots.
    invariant can_be_filmed(shots[..at], ruins, copies)
    invariant wastes_nothing(shots[..at], ruins, copies)
    invariant every shot in 0..at {
      copies[shot] < furthest.size and shots[shot] <= furthest[copies[shot]]
    }

    invariant every used in 0..furthest.size {
      any shot in 0..at { copies[shot] == used and shots[shot] == furthest[used] }
    }

    if furthest.find_where(filmed => not spoils(ruins, filmed, time)) is some(usable) {
      furthest[usable] = max(furthest[usable], time)
      copies.push(usable)
    } else {
      copies.push(furthest.size)
      furthest.push(time)
    }
  }

  copies
}

// No other way of sharing out the copies gets by on fewer. Here `rival` draws its own from `stock`.
pub proof fn takes_the_fewest_copies(
  shots: [Int],
  ruins: [Int],
  copies: [Size],
  rival: [Size],
  stock: [Size],
) {
  require wastes_nothing(shots, ruins, copies)
  require can_be_filmed(shots, ruins, rival) and every used in rival { stock.has(used) }
  claim every shot in 0..shots.size { copies[shot] < stock.size } by {
    stock_covers(shots, ruins, copies, rival, stock, shot)
  }
}

// A shot that takes a spare ends a chain of shots, each of which spoils its copy for all the later
// ones. So the rival needs a different copy for each link.
proof fn stock_covers(
  shots: [Int],
  ruins: [Int],
  copies: [Size],
  rival: [Size],
  stock: [Size],
  shot: Int,
) {
  require wastes_nothing(shots, ruins, copies) and can_be_filmed(shots, ruins, rival)
  require 0 <= shot < shots.size and stock.has(rival[shot])
  require every earlier in 0..shot {
    if spoils(ruins, shots[earlier], shots[shot]) { stock.has(rival[earlier]) }
  }

  claim copies[shot] < stock.size

  rest = stock.filter(used => used != rival[shot])
  prove every earlier in 0..shot {
    if spoils(ruins, shots[earlier], shots[shot]) { copies[earlier] < rest.size }
  } by {
    if spoils(ruins, shots[earlier], shots[shot]) {
      stock_covers(shots, ruins, copies, rival, rest, earlier)
    }
  }
}
