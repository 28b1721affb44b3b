// Finds the best path through the takes.
//
// How well the rest of a song can go depends only on which take supplied the phrase before. So the
// search works back from the end, noting the best next step after each take, and then follows
// those steps from the start.
import ./song { Costs, Song, Take }

pub data Score { total: Int = 0, splices: Int = 0 }

// `path` has the position of the chosen take for each phrase.
pub data Comp { path: List<Size>, score: Score }

// What one splice costs, and why.
pub data SpliceCost { base: Int, microphone: Int, tempo: Int }

// The take to use for a phrase, and the score from that phrase to the end of the song.
data Step { source: Size, score: Score }

// For one phrase, the best step after each take. It's none where the song can't be finished.
type Steps = List<Step?>

pub fn splice_cost(costs: Costs, from: Take, to: Take) -> SpliceCost {
  bpm_apart = (from.tempo.units - to.tempo.units).abs().ceil_div(100)
  SpliceCost {
    base: costs.splice,
    microphone: if from.microphone == to.microphone { 0 } else { costs.microphone_change },
    tempo: costs.per_bpm * bpm_apart,
  }
}

pub fn SpliceCost.total(self) -> Int { @base + @microphone + @tempo }

// Of two equal totals, the one with fewer splices is better.
fn Score.beats(self, other: Score) -> Bool {
  @total > other.total or (@total == other.total and @splices < other.splices)
}

// Returns the score from phrase `at` to the end, if it comes from `source` and the phrase before
// came from `previous`, or none if that isn't allowed. `later` is the next phrase's steps.
fn score_through(song: Song, at: Size, previous: Size, source: Size, later: [Step?]) -> Score? {
  phrase = song.phrases[at]
  rating = try phrase.cells[source].rating
  if phrase.pin is some(pin) and pin != source { return none }
  rest = if at + 1 == song.phrases.size { Score {} } else { (try later[source]).score }
  if at == 0 or previous == source { return Score { ..rest, total: rest.total + rating } }
  if song.phrases[at - 1].is_held { return none }

  cost = splice_cost(song.costs, song.takes[previous], song.takes[source])
  Score { total: rest.total + rating - cost.total(), splices: rest.splices + 1 }
}

// A tie goes to the earliest take.
fn best_step(song: Song, at: Size, previous: Size, later: [Step?]) -> Step? {
  var best: Step? = none
  for source in 0..song.takes.size {
    score = score_through(song, at, previous, source, later) else continue
    if best is not some(step) or score.beats(step.score) { best = Step { source, score } }
  }

  best
}

// Returns the steps for each phrase, and an empty list for the end of the song.
fn plan(song: Song) -> List<Steps> {
  var steps = List.filled(song.phrases.size + 1, Steps())
  for at in reverse 0..song.phrases.size {
    steps[at] =
      List.filled_by(song.takes.size, previous => { best_step(song, at, previous, steps[at + 1]) })
  }

  steps
}

// Returns the best comp, or none if no path is allowed.
pub fn best(song: Song) -> Comp? {
  if song.phrases.is_empty() { return Comp { path: [], score: Score {} } }
  if song.takes.is_empty() { return none }

  // Nothing comes before the first phrase, so its steps are all the same.
  steps = plan(song)
  first = try steps[0][0]
  var path: List<Size> = [first.source]
  for at in 1..song.phrases.size {
    step = steps[at][path[at - 1]] else panic("a step is only planned if the song can be finished")
    path.push(step.source)
  }

  Comp { path, score: first.score }
}
