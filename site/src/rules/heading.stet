// Reads scene headings, such as "12 INT. KITCHEN - NIGHT".
import unicode
import ./margin { without_margin }

pub type Setting = interior | exterior | both | unstated

// `number` is the one that the screenplay itself gives the scene, and `text` is all but that.
pub data Heading { number: Text?, text: Text, setting: Setting, location: Text, is_night: Bool }

table setting_for(prefix: Str) -> Setting? {
  "INT" or "INTERIOR"                      => :interior
  "EXT" or "EXTERIOR"                      => :exterior
  "INT/EXT" or "EXT/INT" or "I/E" or "E/I" => :both
  else                                     => none
}

const dashes: List<Text> = [" - ", "--", "–", "—"]

const dark_hours: List<Text> = [
  "NIGHT", "MIDNIGHT", "NIGHTTIME", "NIGHTFALL", "TONIGHT", "EVENING", "DUSK",
]

const lead_ins: List<Text> = ["FLASHBACK", "FLASH FORWARD", "DREAM", "DREAM SEQUENCE"]

// Returns none if the line isn't a scene heading.
pub fn Heading.read(line: Str) -> Heading? {
  (number, written) = cut_number(without_margin(line))
  (lead_in, rest) = cut_lead_in(written) else return read_ordinary(number, written)

  // The number may be on either side of the lead-in.
  (inner_number, ordinary) = cut_number(rest)
  heading = try read_ordinary(number else inner_number, ordinary)
  Heading { ..heading, text: lead_in + heading.text }
}

// Cuts a lead-in such as "FLASHBACK - " from what follows it.
fn cut_lead_in(line: Str) -> (Text, Str)? {
  (name, gap, rest) = cut_label(line)
  if lead_ins.has(name.trim().upper_ascii()) { (name.upper_ascii() + gap, rest) } else { none }
}

// Returns what's before the first dash or colon, the gap that starts there, and the rest.
fn cut_label(line: Str) -> (Str, Str, Str) {
  (name, after) = unicode.split_prefix_where(line, c => not is_dash_or_colon(c))
  (gap, rest) = unicode.split_prefix_where(after, c => is_dash_or_colon(c) or c == ' ')
  (name, gap, rest)
}

fn is_dash_or_colon(c: Char) -> Bool { c is '-' | '–' | '—' | ':' }

fn read_ordinary(number: Text?, written: Str) -> Heading? {
  forced = strip_forcing_period(written)
  text = unicode.upper(forced else written)
  (setting, place) = cut_capital_setting(written) else cut_setting(text)
  if forced is none and (setting == :unstated or reads_as_prose(written)) { return none }

  location_end = dashes.filter_map(dash => place.find_bytes(dash)).min() else place.size
  later_words = place[location_end..].bytes.split_where(c => c is not 'A'..='Z')
  is_night = dark_hours.any(
    hour => later_words.any(word => word == hour.bytes) or place.ends_with(" {hour}")
  )
  Heading { number, text, setting, location: place[..location_end].trim(), is_night }
}

// A shooting script has the number in both margins, and Fountain writes "#12#" at the end. Others
// write "12)" or "SCENE 12 -" in front.
fn cut_number(line: Str) -> (Text?, Text) {
  words = unicode.words(line).map(word => Text(word))
  if words.size < 2 { return (none, words.join(" ")) }
  last = words.size - 1
  if words[last].strip_prefix("#")?.strip_suffix("#") is some(number) and is_number(number) {
    return (number, words[..last].join(" "))
  }

  spaced = words.join(" ")
  (label, _, rest) = cut_label(spaced)
  if label.upper_ascii().trim().strip_prefix("SCENE ") is some(number) and is_number(number) {
    return (number, rest)
  }

  first = words[0].upper_ascii()
  number = first.strip_suffix(".") else first.strip_suffix(")") else first
  if not is_number(number) { return (none, spaced) }
  end = if words[last] == words[0] or words[last] == first { last } else { words.size }
  (number, words[1..end].join(" "))
}

// A scene that was added late has a number such as 12A or A12.
fn is_number(word: Str) -> Bool {
  word.bytes.any(c => c.is_digit()) and word.bytes.all(c => c is '0'..='9' | 'A'..='Z')
}

// In Fountain, a period in front makes a heading of any line.
fn strip_forcing_period(line: Str) -> Str? {
  rest = try line.strip_prefix(".")
  if starts_with_letter(rest) { rest } else { none }
}

fn starts_with_letter(text: Str) -> Bool {
  not unicode.split_prefix_where(text, unicode.is_letter).0.is_empty()
}

// "EST. TOWN" and "INT—HUT" only count in capitals. "EST. 1920" is on a sign.
fn cut_capital_setting(line: Str) -> (Setting, Text)? {
  if line != unicode.upper(line) { return none }
  if line.strip_prefix("EST.")?.trim() is some(place) and starts_with_letter(place) {
    return (:exterior, place)
  }

  (prefix, after) = unicode.split_prefix_where(line, c => c is not '–' | '—')
  place = without_gap(after)
  if place.is_empty() { none } else { (try setting_of(prefix), place) }
}

fn setting_of(prefix: Str) -> Setting? { setting_for(prefix.replace(".", "").replace(" ", "")) }

fn without_gap(place: Str) -> Str {
  unicode.split_prefix_where(place, c => c is '.' | ' ' or is_dash_or_colon(c)).1
}

fn cut_setting(text: Str) -> (Setting, Text) {
  for end in reverse 1..min(text.size, "INT. / EXT. ".size) {
    if text[end] is not '.' | ' ' | ':' { continue }
    if setting_of(text[..end]) is some(setting) { return (setting, without_gap(text[end..])) }
  }

  (:unstated, text)
}

// "Interior design bores me" is no heading, though "int. kitchen" is one.
fn reads_as_prose(line: Str) -> Bool {
  (first, _) = line.cut(' ')
  is_abbreviation = first.has('/') or first.find('.') == 3
  not is_abbreviation and line != unicode.upper(line)
}
