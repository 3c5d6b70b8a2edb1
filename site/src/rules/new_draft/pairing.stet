// Tells which of the old draft's scenes each one in a new draft comes from. README.md has these
// rules, in this order, under "Which scene is which".
import ../scenes { Scene }
import ../wording { sentences_of }
import ./alignment { Fit, Span, Worth, line_up }
import ./drafts { Drafts, Origin }
import ./likeness { Comparison, Pair, compare_scenes, own_number }

// The surest signs go first, and each step only pairs the scenes that those before it have left.
pub fn pair_scenes(take before: List<Scene>, take after: List<Scene>) -> Drafts {
  claim result.before == before and result.after == after and result.origins.size == after.size

  comparison = compare_scenes(before, after)
  var pairs = pair_by_words(comparison)
  pairs += pair_by_heading(comparison, pairs)
  pairs += pair_runners_up(comparison, pairs)
  origins = origins_from(pairs, after.size)
  var drafts = Drafts { before, after, origins }
  pair_by_number(edit drafts)
  adopt_rewritten_pieces(edit drafts)
  drafts
}

// 1. Scenes are the same if half of their words are in both, and the most alike are paired first.
// Those with just a heading in common compete too, so that a rewritten scene isn't lost to one
// elsewhere that has barely half of its words. But they're only paired in the next step.
fn pair_by_words(comparison: Comparison) -> List<Pair> {
  choose(comparison.pairs, [], comparison, it => it.likeness()).filter(it => it.is_by_words())
}

// 2. Scenes are the same if they have the same heading. A few words in common don't say which of
// those is which, so all count as equally alike. They go by where they stand among the scenes of
// step 1, which is why they wait for it.
fn pair_by_heading(comparison: Comparison, settled: [Pair]) -> List<Pair> {
  choose(comparison.pairs.filter(it => not it.is_by_words()), settled, comparison, _ => 0)
}

// 3. Two scenes that lost to a heading in step 1 are paired by their words after all, if step 2 has
// taken neither.
fn pair_runners_up(comparison: Comparison, settled: [Pair]) -> List<Pair> {
  choose(comparison.pairs, settled, comparison, it => it.likeness())
}

// 4. An old scene and a new one that are both left over are the same, if they have the same number.
// This comes after words, because a new draft may well be renumbered.
fn pair_by_number(edit drafts: Drafts) {
  require drafts.origins.size == drafts.after.size

  // A number never undoes a pair, and never makes one if the page made it up.
  claim every to, origin in drafts.origins {
    origin == (old drafts).origins[to]
      or ((old drafts).origins[to].is_empty()
        and origin is [from]
        and not (old drafts).survives(from)
        and from < drafts.before.size
        and drafts.before[from].heading.number is not none
        and drafts.before[from].heading.number == drafts.after[to].heading.number)
  }

  for to in 0..drafts.after.size {
    number = own_number(drafts.after[to]) else continue
    from = drafts.before.find_where(was => own_number(was) == number) else continue
    if drafts.origins[to].is_empty() and not drafts.survives(from) { drafts.origins[to] = [from] }
  }
}

// 5. A new scene that's left over is a rewritten piece of its neighbor, if it has a sentence which
// that has lost. This comes last, since the neighbor has to be paired. Going down the script and
// then up it finds a row of pieces on either side.
fn adopt_rewritten_pieces(edit drafts: Drafts) {
  for to in 1..drafts.after.size { adopt_if_a_piece(edit drafts, to, neighbor: to - 1) }
  for to in reverse 1..drafts.after.size { adopt_if_a_piece(edit drafts, to - 1, neighbor: to) }
}

fn adopt_if_a_piece(edit drafts: Drafts, to: Size, neighbor: Size) {
  if not drafts.origins[to].is_empty() { return }
  [from] = copy drafts.origins[neighbor] else return
  kept = drafts.pieces_of(from).flat_map(prose_of)
  lost = prose_of(drafts.before[from]).filter(sentence => not kept.has(sentence))
  if prose_of(drafts.after[to]).any(sentence => lost.has(sentence)) { drafts.origins[to] = [from] }
}

// The sentences of action and speech. Any scene might have the same speaker, or the same CUT TO.
fn prose_of(scene: Scene) -> List<List<Text>> {
  sentences_of(Scene {
    ..scene,
    paragraphs: scene.paragraphs.filter(it => it.style is :action | :speech),
  })
}

// Of two pairs that want the same scene, the one with the lower rank gets it. Each field only
// counts where those before it are equal.
data Rank {
  unlikeness: Int,
  is_out_of_line: Bool,    // Scenes that are as alike are told apart by where they stand,
  lacks_its_number: Bool,  // and then by the screenplay's own numbers.
  breaks_the_line: Bool,   // It wants a scene that a pair in line has.
  words_unshared: Int,
  scene_count: Size,  // A scene is only taken to be split or joined if nothing plainer will do.
}

Rank is Ordered

// Chooses among the `offered` pairs by rank, so that no scene is in two, or in one that's
// `settled`.
fn choose(
  offered: [Pair],
  settled: [Pair],
  comparison: Comparison,
  likeness: fn(Pair) -> Int,
) -> List<Pair> {
  var taken = Taken.by(settled), chosen = List<Pair>()
  open = offered.filter(it => not taken.has_any_of(it.span))
  possible = open.filter(it => it.bond != :nothing)
  if possible.is_empty() { return chosen }

  fits = (settled + open).map(it => Fit { span: it.span, worth: worth_in_line(it) })
  in_line = Set.of(line_up(fits, comparison.old_count, comparison.new_count))
  lined_up = Taken.by(possible.filter(it => in_line.has(it.span)))
  ranked = possible.sorted_by(it => Rank {
    unlikeness: -likeness(it),
    is_out_of_line: not in_line.has(it.span),
    lacks_its_number: not it.has_its_number,
    breaks_the_line: lined_up.has_any_of(it.span),
    words_unshared: 100 - it.shared,
    scene_count: it.span.old_size + it.span.new_size,
  })

  for pair in ranked {
    if taken.has_any_of(pair.span) { continue }
    taken.add(pair.span)
    chosen.push(pair)
  }

  chosen
}

// The scenes that have kept their words are the landmarks that say where the others stand. So a
// heading counts for as little as it can, and scenes that can't be paired only break ties.
fn worth_in_line(pair: Pair) -> Worth {
  (numbers_kept, words_shared) = (if pair.has_its_number { 1 } else { 0 }, pair.shared)
  match pair.bond {
    :nothing => Worth { words_shared }
    :heading => Worth { likeness: 1, numbers_kept, words_shared }
    else => Worth { likeness: pair.likeness(), numbers_kept, words_shared }
  }
}

fn origins_from(pairs: [Pair], new_count: Size) -> List<Origin> {
  claim result.size == new_count

  var origins = List.filled(new_count, List<Size>())
  for pair in pairs {
    Span { from, to, old_size, new_size } = pair.span
    for piece in to..to + new_size { origins[piece] = List.filled_by(old_size, at => from + at) }
  }

  origins
}

// The scenes of each draft that are in some pair.
data Taken { before: Set<Size> = Set(), after: Set<Size> = Set() }

fn Taken.by(pairs: [Pair]) -> Taken {
  var taken = Taken {}
  for pair in pairs { taken.add(pair.span) }
  taken
}

fn Taken.add(edit self, span: Span) {
  for from in span.from..span.from + span.old_size { @before.add(from) }
  for to in span.to..span.to + span.new_size { @after.add(to) }
}

fn Taken.has_any_of(self, span: Span) -> Bool {
  has_any(@before, span.from, span.old_size) or has_any(@after, span.to, span.new_size)
}

fn has_any(scenes: Set<Size>, first: Size, count: Size) -> Bool {
  for scene in first..first + count {
    if scenes.has(scene) { return true }
  }

  false
}
