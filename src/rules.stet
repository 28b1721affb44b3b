// What a path through the takes has to honor, and what it scores. A path has the position of a
// take for each phrase.
//
// These are the definitions that the search in comp.stet is proved against. They never run.
import ./song { Song }

pub spec fn is_allowed(song: Song, path: [Size]) -> Bool {
  path.size == song.phrases.size
    and (every at in 0..path.size { contains(song, at, path[at]) })
    and (every at in 0..path.size { song.phrases[at].pin is not some(pin) or path[at] == pin })
    and (every at in 1..path.size { not song.phrases[at - 1].is_held or path[at] == path[at - 1] })
}

pub spec fn contains(song: Song, at: Int, source: Int) -> Bool {
  0 <= at < song.phrases.size
    and 0 <= source < song.phrases[at].cells.size
    and song.phrases[at].cells[source].rating is not none
}

// The ratings along a path, or along the start of one, less the cost of its joins.
pub spec fn total(song: Song, path: [Size]) -> Int {
  if path.is_empty() { return 0 }
  at = path.size - 1
  join = if at == 0 { 0 } else { join_cost(song, path[at - 1], path[at]) }
  total(song, path[..at]) + rating(song, at, path[at]) - join
}

pub spec fn splice_count(path: [Size]) -> Int {
  if path.size <= 1 { return 0 }
  at = path.size - 1
  splice_count(path[..at]) + if path[at - 1] == path[at] { 0 } else { 1 }
}

pub spec fn rating(song: Song, at: Int, source: Int) -> Int {
  if contains(song, at, source) { song.phrases[at].cells[source].rating else 0 } else { 0 }
}

// Staying in a take is free. Each beat a minute of difference is charged, and so is part of one.
pub spec fn join_cost(song: Song, from: Size, to: Size) -> Int {
  if from == to or from >= song.takes.size or to >= song.takes.size { return 0 }
  (a, b) = (song.takes[from], song.takes[to])
  hundredths = max(a.tempo.units, b.tempo.units) - min(a.tempo.units, b.tempo.units)
  song.costs.splice
    + (if a.microphone == b.microphone { 0 } else { song.costs.microphone_change })
    + song.costs.per_bpm * ((hundredths + 99) / 100)
}
