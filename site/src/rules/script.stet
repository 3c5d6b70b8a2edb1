// A screenplay as it was pasted, split at its scene headings.
import json { Json }
import unicode
import ./heading { Heading }
import ./margin { without_margin }

// `front` has the lines before the first heading. Each scene's lines begin with its heading.
pub data Script is Json { front: List<Text>, scenes: List<List<Text>> }
  where scenes.all(lines => lines.size > 0 and is_heading(lines[0]))

pub fn Script.read(text: Str) -> Script {
  plain = text.replace("\u{feff}", "").replace("\r\n", "\n").replace("\r", "\n")
  Script.split(plain.lines().map(line => Text(line)))
}

pub fn Script.split(lines: [Text]) -> Script {
  claim if lines.size > 0 and is_heading(lines[0]) { result.scenes.size > 0 }

  (front, scenes) = split_before(lines, line => is_heading(line))
  Script { front, scenes }
}

pub fn is_heading(line: Str) -> Bool { Heading.read(line) is not none }

// Returns the lines that come before any scene, and then each scene's.
fn split_before(
  lines: [Text],
  begins_scene: pure fn(Text) -> Bool,
) -> (List<Text>, List<List<Text>>) {
  // No line is lost, repeated or moved.
  claim result.0 + result.1.flat_map(scene => scene) == lines

  // Every heading begins a scene, and nothing else does.
  claim every line in result.0 { not begins_scene(line) }
  claim every scene in result.1 {
    scene.size > 0 and every at, line in scene { begins_scene(line) == (at == 0) }
  }

  var front = List<Text>(), scenes = List<List<Text>>()
  for at, line in lines {
    invariant front + scenes.flat_map(scene => scene) == lines[..at]

    if begins_scene(line) {
      scenes.push([line])
    } else if edit scenes.last() is some(scene) {
      scene.push(line)
    } else {
      front.push(line)
    }
  }

  (front, scenes)
}

pub fn Script.text(self) -> Text { (@front + @scenes.flatten()).join("\n") }

fn Script.front_matter(self) -> List<Text> { @front.map(line => Text(without_margin(line))) }

// The lines before the first heading, as they're shown, apart from the one that gives the title.
pub fn Script.preamble(self) -> List<Text> {
  var lines = @front_matter().filter(line => not line.is_blank())
  title = @title()
  if lines.find_where(line => line.contains(title)) is some(at) { _ = lines.remove(at) }
  lines
}

// The title is the first line, unless the screenplay gets straight down to business.
pub fn Script.title(self) -> Text {
  for line in @front_matter() {
    title = unicode.trim(line.strip_prefix("Title:") else line)
    if title.upper_ascii().starts_with("FADE IN") { break }
    if not title.is_empty() { return title }
  }

  "Untitled screenplay"
}
