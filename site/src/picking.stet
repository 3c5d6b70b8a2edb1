// Which words of the screenplay have been picked, by a click or by a stroke across them.
import browser
import ./desk
import ./rules/condition { Passage }

pub var picked: Passage? = none

// The word where a stroke began, for as long as the pointer is down.
var stroke_start: Passage? = none
pub live is_stroking = @stroke_start is not none

pub fn pick(passage: Passage) { @picked = passage }

pub fn dismiss() { @picked = none }

// Someone who is using the keyboard goes on from the highlight, if there is one.
pub fn finish() {
  id = highlight_id(@picked.take() else return)
  if document.get_element_by_id(id)?.as<HTMLElement>() is some(highlight) { highlight.focus() }
}

pub fn highlight_id(passage: Passage) -> HtmlName {
  "highlight-{passage.scene}-{passage.paragraph}-{passage.start}"
}

pub fn begin_stroke(word: Passage) {
  dismiss()
  @stroke_start = word
}

// A stroke stays in the paragraph where it began.
pub fn stroke_over(word: Passage) {
  first = @stroke_start else return
  if (first.scene, first.paragraph) != (word.scene, word.paragraph) { return }
  pick(Passage { ..first, start: min(first.start, word.start), end: max(first.end, word.end) })
}

task end_strokes {
  loop {
    await Window.wait_for(["pointerup", "pointercancel", "blur"])
    @stroke_start = none
  }
}

task forget_words_of_another_script {
  restart on desk.script

  dismiss()
}
