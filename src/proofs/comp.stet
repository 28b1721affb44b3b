// Why the search finds the best path: each planned step is the best one given the steps after it,
// so by induction from the end of the song, no allowed path beats the plan.
part of comp

spec fn can_follow(song: Song, at: Size, previous: Size, source: Size, later: [Step?]) -> Bool {
  rules.offers(song, at, source)
    and (song.phrases[at].pin is not some(pin) or pin == source)
    and (at == 0 or previous == source or not song.phrases[at - 1].is_held)
    and (at + 1 == song.phrases.size or (source < later.size and later[source] is not none))
}

spec fn score_after(song: Song, at: Size, source: Size, later: [Step?]) -> Score {
  if at + 1 < song.phrases.size and source < later.size and later[source] is some(step) {
    step.score
  } else {
    Score {}
  }
}

spec fn total_through(song: Song, at: Size, previous: Size, source: Size, later: [Step?]) -> Int {
  join = if at == 0 { 0 } else { rules.join_cost(song, at, previous, source) }
  rules.rating(song, at, source) - join + score_after(song, at, source, later).total
}

spec fn splices_through(song: Song, at: Size, previous: Size, source: Size, later: [Step?]) -> Int {
  score_after(song, at, source, later).splices + if at == 0 or previous == source { 0 } else { 1 }
}

spec fn is_score_through(
  score: Score,
  song: Song,
  at: Size,
  previous: Size,
  source: Size,
  later: [Step?],
) -> Bool {
  score.total == total_through(song, at, previous, source, later)
    and score.splices == splices_through(song, at, previous, source, later)
}

// Whether this is the best step into any of the first `count` takes.
spec fn is_best_step(
  found: Step?,
  song: Song,
  at: Size,
  previous: Size,
  later: [Step?],
  count: Size,
) -> Bool {
  step = found
    else return every source in 0..count { not can_follow(song, at, previous, source, later) }
  step.source < count
    and can_follow(song, at, previous, step.source, later)
    and is_score_through(step.score, song, at, previous, step.source, later)
    and every source in 0..count {
      if can_follow(song, at, previous, source, later) {
        is_unbeaten(
          step.score,
          total_through(song, at, previous, source, later),
          splices_through(song, at, previous, source, later),
        )
      }
    }
}

spec fn are_best_steps(steps: [Step?], song: Song, at: Size, later: [Step?]) -> Bool {
  steps.size == song.takes.size and every previous in 0..steps.size {
    is_best_step(steps[previous], song, at, previous, later, steps.size)
  }
}

// Whether the steps are the best ones for each phrase from `start` on.
spec fn is_plan(steps: [Steps], song: Song, start: Size) -> Bool {
  steps.size == song.phrases.size + 1
    and every at in start..song.phrases.size { are_best_steps(steps[at], song, at, steps[at + 1]) }
}

spec fn take_before(path: [Size], at: Size) -> Size {
  if 0 < at <= path.size { path[at - 1] } else { 0 }
}

spec fn is_allowed_so_far(song: Song, path: [Size]) -> Bool {
  path.size <= song.phrases.size
    and (every at in 0..path.size { rules.offers(song, at, path[at]) })
    and (every at in 0..path.size { song.phrases[at].pin is not some(pin) or path[at] == pin })
    and (every at in 1..path.size { not song.phrases[at - 1].is_held or path[at] == path[at - 1] })
}

// Whether the start of a path and the planned steps after it add up to `goal`.
spec fn is_on_course(song: Song, steps: [Steps], path: [Size], goal: Score) -> Bool {
  (at, previous) = (path.size, take_before(path, path.size))
  if at >= song.phrases.size {
    return rules.total(song, path) == goal.total and rules.splice_count(path) == goal.splices
  }

  at < steps.size
    and previous < steps[at].size
    and steps[at][previous] is some(step)
    and rules.total(song, path) + step.score.total == goal.total
    and rules.splice_count(path) + step.score.splices == goal.splices
}

// From phrase `at` on, an allowed path does no better than the step that was planned for it.
proof fn no_path_beats_the_plan(song: Song, steps: [Steps], path: [Size], at: Size) {
  require is_plan(steps, song, 0), rules.is_allowed(song, path), at < path.size
  decreases path.size - at

  claim take_before(path, at) < steps[at].size
  claim steps[at][take_before(path, at)] is some(step)
    and is_unbeaten(
      step.score,
      rules.total(song, path) - rules.total(song, path[..at]),
      rules.splice_count(path) - rules.splice_count(path[..at]),
    )

  if at + 1 < path.size { no_path_beats_the_plan(song, steps, path, at + 1) }
  spec previous = take_before(path, at)
  prove is_best_step(steps[at][previous], song, at, previous, steps[at + 1], song.takes.size)
}
