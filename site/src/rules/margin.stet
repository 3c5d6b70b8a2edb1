// A revised line has a star in its right margin, which is no part of what it says.
import unicode

// A line reads as it would without its star, even if that leaves another at its end. The spaces at
// the end go too.
pub fn without_margin(line: Str) -> Str {
  var rest = line
  loop {
    (written, _) = unicode.split_suffix_where(rest, c => c.is_space())
    (before, last_word) = unicode.split_suffix_where(written, c => not c.is_space())
    if last_word != "*" { return written }
    rest = before
  }
}
