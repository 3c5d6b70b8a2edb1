// Numbers the scenes as the crew does, who never renumber one to make room for another.

// `given` has the number that the screenplay gives each scene, if it gives one.
pub fn number_scenes(given: [Text?]) -> List<Text> {
  claim result.size == given.size
  claim every at, number in result {
    every earlier in 0..at { result[earlier] != number }
  }

  // A number that's given goes to the first scene that's given it.
  claim every at, own in given {
    if own is some(number) { result[at] == number or given[..at].has(own) }
  }

  written = given.filter_map(number => number)
  first = written.first() else return List.filled_by(given.size, index => "{index + 1}")

  var numbers = List<Text>(), last_kept: Text? = none, letters = List<Ascii>()
  for at, own in given {
    // A number that has been made up is none of the screenplay's.
    invariant numbers.size == at
      and every done, number in numbers { given[done] == number or not given.has(number) }

    if own is some(number) and not numbers.has(number) {
      numbers.push(number)
      last_kept = number
      letters.clear()
      continue
    }

    loop {
      advance(edit letters)
      number = match last_kept {
        some(last) => digits(last) + letters.as_str()
        none => letters.as_str() + digits(first)
      }

      if not given.has(number) and not numbers.has(number) {
        numbers.push(number)
        break
      }
    }
  }

  numbers
}

fn digits(number: Str) -> Text { number.bytes.filter(c => c.is_digit()).utf8_lossy() }

// Goes from no letters to A, from A to B, and from Z to AA.
fn advance(edit letters: List<Ascii>) {
  for at in reverse 0..letters.size {
    if letters[at] < 'Z' {
      letters[at] += 1
      return
    }

    letters[at] = 'A'
  }

  letters.push('A')
}
