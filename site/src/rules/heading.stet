// Reads scene headings, such as "12 INT. KITCHEN - NIGHT".
import unicode
import ./margin { without_margin }

pub type Setting = interior | exterior | both | unstated

// `number` is the one that the screenplay itself gives the scene, and `text` is all but that.
pub data Heading { number: Text?, text: Text, setting: Setting, location: Text, is_night: Bool }

table setting_for(prefix: Str) -> Setting? {
  "INT" or "INTERIOR"                      => :interior
  "EXT" or "EXTERIOR"                      => :exterior
  "INT/EXT" or "EXT/INT" or "I/E" or "E/I" => :both
  else                                     => none
}

const dashes: List<Text> = [" - ", "--", "–", "—"]

const dark_hours: List<Text> = [
  "NIGHT", "MIDNIGHT", "NIGHTTIME", "NIGHTFALL", "TONIGHT", "EVENING", "DUSK",
]

const lead_ins: List<Text> = ["FLASHBACK", "FLASH FORWARD", "DREAM", "DREAM SEQUENCE"]

// Returns none if the line isn't a scene heading.
pub fn Heading.read(line: Str) -> Heading? {
  (number, written) = cut_number(without_margin(line))
  (lead_in, rest) = cut_lead_in(written) else return read_ordinary(number, written)

  // The number may be on either side of the lead-in.
  (inner_number, ordinary) = cut_number(rest)
  heading = try read_ordinary(number else inner_number, ordinary)
  Heading { ..heading, text: lead_in + heading.text }
}

// Cuts a lead-in such as "FLASHBACK - " from what follows it.
fn cut_lead_in(line: Str) -> (Text, Str)? {
  (name, after) = unicode.split_prefix_where(line, c => not is_dash_or_colon(c))
  if not lead_ins.has(name.trim().upper_ascii()) { return none }
  (gap, rest) = unicode.split_prefix_where(after, c => is_dash_or_colon(c) or c == ' ')
  (name.upper_ascii() + gap, rest)
}

fn is_dash_or_colon(c: Char) -> Bool { c is '-' | '–' | '—' | ':' }

fn read_ordinary(number: Text?, written: Str) -> Heading? {
  forced = strip_forcing_period(written)
  text = unicode.upper(forced else written)
  (setting, place) = cut_setting(text)
  if forced is none and (setting == :unstated or reads_as_prose(written)) { return none }

  location_end = dashes.filter_map(dash => place.find_bytes(dash)).min() else place.size
  later_words = place[location_end..].bytes.split_where(c => c is not 'A'..='Z')
  is_night = dark_hours.any(
    hour => later_words.any(word => word == hour.bytes) or place.ends_with(" {hour}")
  )
  Heading { number, text, setting, location: place[..location_end].trim(), is_night }
}

// A shooting script has the number in both margins, and Fountain writes "#12#" at the end.
fn cut_number(line: Str) -> (Text?, Text) {
  words = unicode.words(line).map(word => Text(word))
  if words.size < 2 { return (none, words.join(" ")) }
  last = words.size - 1
  if words[last].strip_prefix("#")?.strip_suffix("#") is some(number) and is_number(number) {
    return (number, words[..last].join(" "))
  }

  number = words[0].strip_suffix(".") else words[0]
  if not is_number(number) { return (none, words.join(" ")) }
  end = if words[last] == words[0] { last } else { words.size }
  (number, words[1..end].join(" "))
}

// A scene that was added late has a number such as 12A or A12.
fn is_number(word: Str) -> Bool {
  word.bytes.any(c => c.is_digit()) and word.bytes.all(c => c is '0'..='9' | 'A'..='Z')
}

// In Fountain, a period in front makes a heading of any line.
fn strip_forcing_period(line: Str) -> Str? {
  rest = try line.strip_prefix(".")
  (letters, _) = unicode.split_prefix_where(rest, unicode.is_letter)
  if letters.is_empty() { none } else { rest }
}

fn cut_setting(text: Str) -> (Setting, Text) {
  for end in reverse 1..min(text.size, "INT. / EXT. ".size) {
    if text[end] is not '.' | ' ' | ':' { continue }
    if setting_for(text[..end].replace(".", "").replace(" ", "")) is some(setting) {
      (_, place) =
        unicode.split_prefix_where(text[end..], c => c is '.' | ' ' or is_dash_or_colon(c))
      return (setting, place)
    }
  }

  (:unstated, text)
}

// "Interior design bores me" is no heading, though "int. kitchen" is one.
fn reads_as_prose(line: Str) -> Bool {
  (first, _) = line.cut(' ')
  is_abbreviation = first.has('/') or first.find('.') == 3
  not is_abbreviation and line != unicode.upper(line)
}
