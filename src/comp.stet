// Finds the best path through the takes.
//
// How well the remainder of a song can go depends only on which take supplied the phrase before. So
// the search works back from the end, noting the best next step after each take, and then follows
// those steps from the start.
part proofs/comp

import ./rules
import ./song { Costs, Song, Take }

pub data Score { total: Int = 0, splices: Int = 0 }

// `path` has the position of the chosen take for each phrase.
pub data Comp { path: List<Size>, score: Score }

// What one splice costs, and why.
pub data SpliceCost { base: Int, microphone: Int, tempo: Int }

// The take to use for a phrase, and the score from that phrase to the end of the song.
data Step { source: Size, score: Score }

// For one phrase, the best step after each take. It's none where the song can't be finished.
type Steps = List<Step?>

pub fn splice_cost(costs: Costs, from: Take, to: Take, is_in_rest: Bool) -> SpliceCost {
  bpm_apart = (from.tempo.units - to.tempo.units).abs().ceil_div(100)
  SpliceCost {
    base: if is_in_rest { 0 } else { costs.splice },
    microphone: if from.microphone == to.microphone { 0 } else { costs.microphone_change },
    tempo: costs.per_bpm * bpm_apart,
  }
}

pub fn SpliceCost.total(self) -> Int { @base + @microphone + @tempo }

// Of two equal totals, the one with fewer splices is better.
fn Score.is_better_than(self, other: Score) -> Bool {
  @total > other.total or (@total == other.total and @splices < other.splices)
}

// Returns the score from phrase `at` to the end, if it comes from `source` and the phrase before
// came from `previous`, or none if that isn't allowed. `later` is the next phrase's steps.
fn score_through(song: Song, at: Size, previous: Size, source: Size, later: [Step?]) -> Score? {
  require at < song.phrases.size, previous < song.takes.size, source < song.takes.size

  claim (result is not none) == can_follow(song, at, previous, source, later)
  claim if result is some(score) { is_score_through(score, song, at, previous, source, later) }

  phrase = song.phrases[at]
  rating = try phrase.cells[source].rating
  if song.takes[source].is_muted() { return none }
  if phrase.pin is some(pin) and pin != source { return none }
  onward = if at + 1 == song.phrases.size { Score {} } else { (try later[source]).score }
  if at == 0 or previous == source { return Score { ..onward, total: onward.total + rating } }
  if song.phrases[at - 1].is_held { return none }

  cost = splice_cost(song.costs, song.takes[previous], song.takes[source], phrase.has_rest())
  Score { total: onward.total + rating - cost.total(), splices: onward.splices + 1 }
}

// A tie goes to the earliest take.
fn best_step(song: Song, at: Size, previous: Size, later: [Step?]) -> Step? {
  require at < song.phrases.size, previous < song.takes.size

  claim is_best_step(result, song, at, previous, later, song.takes.size)

  var best: Step? = none
  for source in 0..song.takes.size {
    // It's the best among the takes before this one.
    invariant is_best_step(best, song, at, previous, later, source)

    score = score_through(song, at, previous, source, later) else continue
    if best is not some(step) or score.is_better_than(step.score) { best = Step { source, score } }
  }

  best
}

fn best_steps(song: Song, at: Size, later: [Step?]) -> Steps {
  require at < song.phrases.size

  claim are_best_steps(result, song, at, later)

  List.filled_by(song.takes.size, previous => best_step(song, at, previous, later))
}

// Returns the steps for each phrase, and an empty list for the end of the song.
fn plan(song: Song) -> List<Steps> {
  claim is_plan(result, song, 0)

  var steps = List.filled(song.phrases.size + 1, Steps())
  for at in reverse 0..song.phrases.size {
    // The later phrases are planned already.
    invariant is_plan(steps, song, at)

    steps[at] = best_steps(song, at, steps[at + 1])
  }

  steps
}

// Returns the best comp, or none if no path is allowed.
pub fn best(song: Song) -> Comp? {
  // Each phrase comes from one unmuted take that contains it, pins are honored, and no held note is
  // cut.
  claim if result is some(comp) { rules.is_allowed(song, comp.path) }

  // The score that's reported is the path's own.
  claim if result is some(comp) {
    comp.score.total == rules.total(song, comp.path)
      and comp.score.splices == rules.splice_count(comp.path)
  }

  // If any path is allowed there's a comp, and that path has no higher total, nor the same total
  // with fewer splices.
  claim every other: List<Size> {
    if rules.is_allowed(song, other) {
      result is some(comp)
        and is_unbeaten(comp.score, rules.total(song, other), rules.splice_count(other))
    }
  }

  if song.phrases.is_empty() { return Comp { path: [], score: Score {} } }
  if song.takes.is_empty() { return none }

  steps = plan(song)
  prove every other: List<Size> {
    if rules.is_allowed(song, other) {
      steps[0][0] is some(step)
        and is_unbeaten(step.score, rules.total(song, other), rules.splice_count(other))
    }
  } by {
    no_path_beats_the_plan(song, steps, other, 0)
  }

  // Nothing comes before the first phrase, so its steps are all the same.
  first = try steps[0][0]
  var path = List<Size>(), previous: Size = 0
  for at in 0..song.phrases.size {
    invariant path.size == at and previous < song.takes.size and previous == take_before(path, at)
    invariant is_allowed_so_far(song, path)
    invariant is_on_course(song, steps, path, first.score)

    // So the claims above aren't met by panicking on the next line.
    prove steps[at][previous] is not none
    step = steps[at][previous] else panic("a step is only planned if the song can be finished")
    path.push(step.source)
    previous = step.source
  }

  Comp { path, score: first.score }
}

pub spec fn is_unbeaten(score: Score, total: Int, splices: Int) -> Bool {
  total < score.total or (total == score.total and splices >= score.splices)
}
