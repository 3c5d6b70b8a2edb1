// Which scenes' sheets are printed.
import ./breakdown { Breakdown }

pub type Choice = all_scenes | still_to_film | only(scene: Size)

pub fn opening_choice(breakdown: Breakdown) -> Choice {
  if breakdown.filmed.is_empty() { :all_scenes } else { :still_to_film }
}

pub fn scenes_to_print(breakdown: Breakdown, choice: Choice) -> List<Size> {
  match choice {
    :all_scenes => breakdown.filming
    :still_to_film => breakdown.filming.filter(scene => not breakdown.filmed.has(scene))
    :only(chosen) => breakdown.filming.filter(scene => scene == chosen)
  }
}
