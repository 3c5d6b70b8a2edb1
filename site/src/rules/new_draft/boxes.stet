// Tells which scenes of a new draft are crossed off.
import ../scenes { Scene }
import ../wording { body_of }
import ./concerns { Concern, Warning, lost_mark_count, warns_of }
import ./drafts { Drafts }

// Returns the new scenes that are crossed off. It warns of those that have been rewritten, and of
// joined scenes that only some part of was.
pub fn carry_boxes(earlier: [Size], drafts: Drafts) -> (List<Size>, List<Warning>) {
  claim are_boxes_carried(earlier, result.0, result.1, drafts)
  claim every to in result.0 {
    warns_of(result.1, :rewritten_scene, "scene {drafts.after[to].number}")
      or has_words_only_from(drafts.after[to], drafts.before, drafts.origins[to])
  }

  claim lost_mark_count(result.1) == 0

  var filmed = List<Size>(), warnings = List<Warning>()
  for to, origin in drafts.origins {
    if not origin.any(from => earlier.has(from)) { continue }
    name = "scene {drafts.after[to].number}"
    if origin.all(from => earlier.has(from)) {
      filmed.push(to)
      if not drafts.lineage_of(to).reads_as_it_did() {
        warnings.push(Concern.rewritten_scene.about(name))
      }
    } else {
      warnings.push(Concern.partly_filmed_scene.about(name))
    }
  }

  (filmed, warnings)
}

pub spec fn are_boxes_carried(
  was: [Size],
  now: [Size],
  warnings: [Warning],
  drafts: Drafts,
) -> Bool {
  (every to in now { to < drafts.origins.size }) and every to, origin in drafts.origins {
    has_filmed = any from in origin { was.has(from) }
    has_unfilmed = any from in origin { not was.has(from) }
    now.has(to) == (has_filmed and not has_unfilmed)
      and if has_filmed and has_unfilmed {
        drafts.after.get(to) is some(scene)
          and warns_of(warnings, :partly_filmed_scene, "scene {scene.number}")
      }
  }
}

// Each word of its action and speech is in one of these old scenes.
pub spec fn has_words_only_from(scene: Scene, before: [Scene], sources: [Size]) -> Bool {
  every word in body_of(scene) {
    any from in sources { from < before.size and body_of(before[from]).has(word) }
  }
}
