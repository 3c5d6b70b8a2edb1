// Which scenes' sheets are printed.
import ./breakdown { Breakdown, as_written, sorts_to_every_scene }

pub type Choice = all_scenes | still_to_film | only(scene: Size)

pub fn opening_choice(breakdown: Breakdown) -> Choice {
  if breakdown.filmed.is_empty() { :all_scenes } else { :still_to_film }
}

pub fn scenes_to_print(breakdown: Breakdown, choice: Choice) -> List<Size> {
  // "Still to film" has every scene that isn't crossed off, once, and no other.
  claim if choice == :still_to_film {
    every scene: Size {
      is_left = scene < breakdown.script.scenes.size and not breakdown.filmed.has(scene)
      result.count_of(scene) == if is_left { 1 } else { 0 }
    }
  }

  // The page never says that everything is filmed while a scene isn't.
  claim if choice == :still_to_film and result.is_empty() {
    every scene in as_written(breakdown.script) { breakdown.filmed.has(scene) }
  }

  // A scene that's crossed off by mistake can still be printed.
  claim if choice == :all_scenes { result == breakdown.filming }
  claim if choice is :only(scene) { result == [scene] }

  proof sorts_to_every_scene(breakdown.filming, as_written(breakdown.script))
  match choice {
    :all_scenes => breakdown.filming
    :still_to_film => breakdown.filming.filter(scene => not breakdown.filmed.has(scene))
    :only(scene) => [scene]
  }
}
