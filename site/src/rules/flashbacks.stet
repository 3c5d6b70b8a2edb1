// Tells which scenes are flashbacks, by their headings.
import ./scenes { Scene }
import ./words { name_key }

const ways_back: List<Text> = [
  "end flashback", "end of flashback", "flashback ends", "from flashback",
]

pub fn is_flashback(scene: Scene) -> Bool {
  heading = " {name_key(scene.heading.text)}"
  scene.paragraphs[0].words.any(word => word.key == "flashback")
    and not ways_back.any(way => heading.contains(" {way}"))
}

// The last scene in the present that's written before a flashback. It's none for any other scene.
pub fn goes_back_from(index: Size, scenes: [Scene]) -> Size? {
  if not is_flashback(scenes[index]) { return none }
  scenes[..index].find_last_where(scene => not is_flashback(scene))
}
