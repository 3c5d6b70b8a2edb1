// Which words of the screenplay have been picked, by a click, a stroke or the keyboard.
import browser
import ./desk
import ./rules/condition { Passage }
import ./rules/wording { places_of }

pub var picked: Passage? = none

// The word where a stroke began, for as long as the pointer is down.
var stroke_start: Passage? = none
pub live is_stroking = @stroke_start is not none

pub fn pick(passage: Passage) { @picked = passage }

pub fn dismiss() { @picked = none }

// The arrows move the pick through its scene, by a word or by a paragraph.
pub fn follow_arrow(press: KeyEvent) {
  from = @picked else return
  if press.in_text_field or press.alt or press.ctrl or press.meta { return }
  places = places_of(desk.scenes[from.scene])
  target = match press.key {
    "ArrowLeft" => places.last_where(it => (it.paragraph, it.start) < (from.paragraph, from.start))
    "ArrowRight" => places.first_where(it => (it.paragraph, it.end) > (from.paragraph, from.end))
    "ArrowUp" => places.last_where(it => it.paragraph < from.paragraph and it.start == 0)
    "ArrowDown" => places.first_where(it => it.paragraph > from.paragraph)
    else => return
  }

  press.prevent_default()
  word = target else return
  pick(word)
  Window.scroll_into_view(paragraph_id(word.scene, word.paragraph))
}

// Someone who is using the keyboard goes on from the highlight, or else from the paragraph.
pub fn finish() {
  passage = @picked.take() else return
  element = document.get_element_by_id(highlight_id(passage))
    else document.get_element_by_id(paragraph_id(passage.scene, passage.paragraph))
  if element?.as<HTMLElement>() is some(place) { place.focus() }
}

pub fn paragraph_id(scene: Size, paragraph: Size) -> HtmlName { "paragraph-{scene}-{paragraph}" }

pub fn highlight_id(passage: Passage) -> HtmlName {
  "highlight-{passage.scene}-{passage.paragraph}-{passage.start}"
}

pub fn begin_stroke(word: Passage) {
  dismiss()
  @stroke_start = word
}

// A stroke stays in the paragraph where it began.
pub fn stroke_over(word: Passage) {
  first = @stroke_start else return
  if (first.scene, first.paragraph) != (word.scene, word.paragraph) { return }
  pick(Passage { ..first, start: min(first.start, word.start), end: max(first.end, word.end) })
}

task end_strokes {
  loop {
    await Window.wait_for(["pointerup", "pointercancel", "blur"])
    @stroke_start = none
  }
}

task forget_words_of_another_script {
  restart on desk.script

  dismiss()
}
