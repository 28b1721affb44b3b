// What a path through the takes has to honor, what it scores, where its phrases lie in the
// recordings, and which are worth singing again. A path has the position of a take for each phrase.
//
// These are the definitions that the program is proved against. They never run.
import ./song { Song, Tempo }

pub spec fn is_allowed(song: Song, path: [Size]) -> Bool {
  path.size == song.phrases.size
    and (every at in 0..path.size { offers(song, at, path[at]) })
    and (every at in 0..path.size { song.phrases[at].pin is not some(pin) or path[at] == pin })
    and (every at in 1..path.size { not song.phrases[at - 1].is_held or path[at] == path[at - 1] })
}

pub spec fn contains(song: Song, at: Int, source: Int) -> Bool {
  0 <= at < song.phrases.size
    and 0 <= source < song.phrases[at].cells.size
    and song.phrases[at].cells[source].rating is not none
}

// Whether a take contains this phrase, and isn't muted.
pub spec fn offers(song: Song, at: Int, source: Int) -> Bool {
  contains(song, at, source) and source < song.takes.size and song.takes[source].status is none
}

// The ratings along a path, or along the start of one, less the cost of its joins.
pub spec fn total(song: Song, path: [Size]) -> Int {
  if path.is_empty() { return 0 }
  at = path.size - 1
  join = if at == 0 { 0 } else { join_cost(song, at, path[at - 1], path[at]) }
  total(song, path[..at]) + rating(song, at, path[at]) - join
}

pub spec fn splice_count(path: [Size]) -> Int {
  if path.size <= 1 { return 0 }
  at = path.size - 1
  splice_count(path[..at]) + if path[at - 1] == path[at] { 0 } else { 1 }
}

// A muted take's ratings count for nothing.
pub spec fn rating(song: Song, at: Int, source: Int) -> Int {
  if offers(song, at, source) { song.phrases[at].cells[source].rating else 0 } else { 0 }
}

// The cost of going into phrase `at`. Staying in a take is free, and a cut in a rest only pays for
// microphone and tempo. Each beat a minute of difference is charged, and so is part of one.
pub spec fn join_cost(song: Song, at: Int, from: Size, to: Size) -> Int {
  if from == to or from >= song.takes.size or to >= song.takes.size { return 0 }
  (a, b) = (song.takes[from], song.takes[to])
  hundredths = max(a.tempo.units, b.tempo.units) - min(a.tempo.units, b.tempo.units)
  (if rest(song, at) > 0 { 0 } else { song.costs.splice })
    + (if a.microphone == b.microphone { 0 } else { song.costs.microphone_change })
    + song.costs.per_bpm * ((hundredths + 99) / 100)
}

// When a phrase starts in a take's recording, in milliseconds.
pub spec fn start_time(song: Song, at: Int, source: Int) -> Int {
  latest_cue(song, at, source) + duration(song, source, beats_since_cue(song, at, source))
}

// A phrase ends where the next one starts, or after its own beats if the take lacks the next one or
// goes back for it. With a backing tempo, one that isn't held ends at whichever is sooner.
pub spec fn end_time(song: Song, at: Int, source: Int) -> Int {
  own_end = latest_cue(song, at, source)
    + duration(song, source, beats_since_cue(song, at, source) + beats(song, at))
  if not contains(song, at + 1, source) or goes_back(song, at + 1, source) { return own_end }
  next = start_time(song, at + 1, source)
  if song.backing_tempo is none or is_tied_to_next(song, at) { next } else { min(own_end, next) }
}

// Whether a phrase is set to start no later than the one before it starts, with no note held
// between.
pub spec fn goes_back(song: Song, at: Int, source: Int) -> Bool {
  at > 0
    and not is_tied_to_next(song, at - 1)
    and cue(song, at, source) is some(ms)
    and ms <= start_time(song, at - 1, source)
}

// Whether a phrase from this take begins a clip, even if the one before is from the same take.
pub spec fn is_placed_afresh(song: Song, at: Int, source: Int) -> Bool {
  goes_back(song, at, source)
    or (song.backing_tempo is not none
      and not is_tied_to_next(song, at - 1)
      and (rest(song, at) > 0 or cue(song, at, source) is not none))
}

// Whether a take contains this phrase, and it starts or ends after that time in the recording.
pub spec fn is_unfinished(song: Song, at: Int, source: Int, time: Int) -> Bool {
  contains(song, at, source)
    and (time < start_time(song, at, source) or time < end_time(song, at, source))
}

// Whether a take lacks the phrase `earlier`, and yet the start of phrase `at` is counted through
// it.
pub spec fn is_timed_through_lacked(song: Song, at: Int, earlier: Int, source: Int) -> Bool {
  0 <= earlier < at
    and not contains(song, earlier, source)
    and every later in earlier + 1..at + 1 { cue(song, later, source) is none }
}

// How long a phrase would last with no start time on the next: its own beats, and any rest that a
// note is held through.
pub spec fn counted_length(song: Song, at: Int, source: Int) -> Int {
  held_rest = if is_tied_to_next(song, at) and contains(song, at + 1, source) {
    rest(song, at + 1)
  } else {
    0
  }

  before = beats_since_cue(song, at, source)
  duration(song, source, before + beats(song, at) + held_rest) - duration(song, source, before)
}

// Whether a phrase lasts under half, or over twice, as long as that.
pub spec fn is_distorted(song: Song, at: Int, source: Int) -> Bool {
  lasts = end_time(song, at, source) - start_time(song, at, source)
  2 * lasts < counted_length(song, at, source) or lasts > 2 * counted_length(song, at, source)
}

// How long the first `count` phrases of a path last, when they're played one after another.
pub spec fn comp_time(song: Song, path: [Size], count: Int) -> Int {
  if not (0 < count <= path.size) { return 0 }
  at = count - 1
  comp_time(song, path, at) + end_time(song, at, path[at]) - start_time(song, at, path[at])
}

// Where a phrase begins in the comp. With a backing tempo, that's its own beat in the song.
pub spec fn position(song: Song, path: [Size], at: Int) -> Int {
  tempo = song.backing_tempo else return comp_time(song, path, at)
  duration_at(tempo, song_beats(song, at) + rest(song, at))
}

// Where the last phrase ends in the comp.
pub spec fn length(song: Song, path: [Size]) -> Int {
  tempo = song.backing_tempo else return comp_time(song, path, path.size)
  duration_at(tempo, song_beats(song, song.phrases.size))
}

// The hundredths of a beat in the first `count` phrases and their rests.
pub spec fn song_beats(song: Song, count: Int) -> Int {
  if count <= 0 { return 0 }
  song_beats(song, count - 1) + rest(song, count - 1) + beats(song, count - 1)
}

// The last start time that was set in this take, up to this phrase, or else 0:00.
pub spec fn latest_cue(song: Song, at: Int, source: Int) -> Int {
  if cue(song, at, source) is some(ms) { return ms }
  if at <= 0 { 0 } else { latest_cue(song, at - 1, source) }
}

// The hundredths of a beat from that time to the start of this phrase, with the rests.
pub spec fn beats_since_cue(song: Song, at: Int, source: Int) -> Int {
  claim result >= 0

  if at < 0 or cue(song, at, source) is not none { return 0 }
  beats_since_cue(song, at - 1, source) + beats(song, at - 1) + rest(song, at)
}

// How long so many hundredths of a beat last in a take, to the nearest millisecond.
pub spec fn duration(song: Song, source: Int, hundredths: Int) -> Int {
  if not (0 <= source < song.takes.size) { return 0 }
  duration_at(song.takes[source].tempo, hundredths)
}

pub spec fn duration_at(tempo: Tempo, hundredths: Int) -> Int {
  (2 * hundredths * 60_000 + tempo.units) / (2 * tempo.units)
}

pub spec fn cue(song: Song, at: Int, source: Int) -> Int? {
  if not (0 <= at < song.phrases.size and 0 <= source < song.phrases[at].cells.size) { return none }
  (try song.phrases[at].cells[source].cue).units
}

pub spec fn beats(song: Song, at: Int) -> Int {
  if 0 <= at < song.phrases.size { song.phrases[at].beats.units } else { 0 }
}

// The hundredths of a beat of silence before a phrase.
pub spec fn rest(song: Song, at: Int) -> Int {
  if 0 <= at < song.phrases.size { song.phrases[at].rest?.units else 0 } else { 0 }
}

// With a comp, that's a phrase whose chosen take is below the bar. Without one, it's a phrase
// that's missing, or is below the bar in every unmuted take.
pub spec fn is_worth_singing_again(song: Song, path: List<Size>?, at: Int) -> Bool {
  if path is some(chosen) {
    return 0 <= at < chosen.size and rating(song, at, chosen[at]) < song.good_enough
  }

  is_missing(song, at)
    or every source in 0..song.takes.size { rating(song, at, source) < song.good_enough }
}

// Whether no one unmuted take contains this phrase and all those that held notes tie it to.
pub spec fn is_missing(song: Song, at: Int) -> Bool {
  every source in 0..song.takes.size {
    not offers_all(song, first_tied(song, at), last_tied(song, at) + 1, source)
  }
}

pub spec fn offers_all(song: Song, first: Int, end: Int, source: Int) -> Bool {
  every at in first..end { offers(song, at, source) }
}

pub spec fn first_tied(song: Song, at: Int) -> Int {
  if is_tied_to_next(song, at - 1) { first_tied(song, at - 1) } else { at }
}

pub spec fn last_tied(song: Song, at: Int) -> Int {
  decreases song.phrases.size - at

  if is_tied_to_next(song, at) { last_tied(song, at + 1) } else { at }
}

pub spec fn is_tied_to_next(song: Song, at: Int) -> Bool {
  0 <= at < song.phrases.size - 1 and song.phrases[at].is_held
}
