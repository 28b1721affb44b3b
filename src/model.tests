// Slow, plain versions of the rules in README.md and NOTES.md, for tests to compare the program
// with. They call none of its code.
import ./song { Phrase, Song, Tempo }

// When a phrase starts in a take's recording, in milliseconds.
pub fn start_of(song: Song, at: Size, source: Size) -> Int { time_after(song, at, source, 0) }

pub fn end_of(song: Song, at: Size, source: Size) -> Int {
  own = time_after(song, at, source, song.phrases[at].beats.units)
  if is_followed_by_repeat(song, at, source) { return own }
  if song.phrases.get(at + 1) is some(next) and next.cells[source].rating is not none {
    if song.backing_tempo is not none and not song.phrases[at].is_held {
      return min(own, start_of(song, at + 1, source))
    }

    return start_of(song, at + 1, source)
  }

  own
}

// Whether the next phrase is set to start no later than this one, and this one isn't held.
fn is_followed_by_repeat(song: Song, at: Size, source: Size) -> Bool {
  next = song.phrases.get(at + 1) else return false
  cue = next.cells[source].cue else return false
  not song.phrases[at].is_held and cue.units <= start_of(song, at, source)
}

// Looks back from phrase `at` for a start time, and counts the beats and rests from there until
// `sung` hundredths of a beat into the phrase.
fn time_after(song: Song, at: Size, source: Size, sung: Int) -> Int {
  first =
    song.phrases[..at + 1].find_last_where(phrase => phrase.cells[source].cue is not none) else 0
  origin = song.phrases[first].cells[source].cue?.units else 0
  waits = song.phrases[first..at + 1].filter(phrase => phrase.cells[source].cue is none)
  hundredths = song.phrases[first..at].sum(phrase => phrase.beats.units)
    + waits.sum(phrase => rest_before(phrase))
    + sung
  origin + lasting(hundredths, song.takes[source].tempo)
}

// In hundredths of a beat.
pub fn rest_before(phrase: Phrase) -> Int { phrase.rest?.units else 0 }

// The earlier phrases of a take that start or end after this one starts.
pub fn not_yet_over(song: Song, at: Size, source: Size) -> List<Size> {
  var found = List<Size>()
  for earlier in 0..at {
    if song.phrases[earlier].cells[source].rating is none { continue }
    times = [start_of(song, earlier, source), end_of(song, earlier, source)]
    if times.any(time => start_of(song, at, source) < time) { found.push(earlier) }
  }

  found
}

// The phrases that a take lacks, but whose beats are in the count to this one's start. They're
// found by lengthening each in turn, and seeing whether that start moves.
pub fn lacked_on_the_way(song: Song, at: Size, source: Size) -> List<Size> {
  var found = List<Size>()
  for other, phrase in song.phrases {
    if phrase.cells[source].rating is not none { continue }
    var changed = copy song
    changed.phrases[other].beats = if phrase.beats < 100 { 200 } else { 1 }
    if start_of(changed, at, source) != start_of(song, at, source) { found.push(other) }
  }

  found
}

pub fn length_of(song: Song, at: Size, source: Size) -> Int {
  end_of(song, at, source) - start_of(song, at, source)
}

// Whether a phrase lasts under half, or over twice, as long as it does once the next one's start
// time is cleared.
pub fn is_distorted(song: Song, at: Size, source: Size) -> Bool {
  var cleared = copy song
  if at + 1 < song.phrases.size { cleared.phrases[at + 1].cells[source].cue = none }
  (length, usual) = (length_of(song, at, source), length_of(cleared, at, source))
  2 * length < usual or length > 2 * usual
}

// Where the singing of a phrase starts on the backing track.
pub fn place_of(song: Song, at: Size, tempo: Tempo) -> Int {
  rests = song.phrases[..at + 1].sum(phrase => rest_before(phrase))
  lasting(rests + song.phrases[..at].sum(phrase => phrase.beats.units), tempo)
}

pub fn backing_length(song: Song, tempo: Tempo) -> Int {
  lasting(song.phrases.sum(phrase => rest_before(phrase) + phrase.beats.units), tempo)
}

// The backing tempo over the take's, in parts of `whole`.
pub fn speed_of(song: Song, source: Size, tempo: Tempo, whole: Int) -> Int {
  nearest(whole * tempo.units, song.takes[source].tempo.units)
}

fn lasting(hundredths: Int, tempo: Tempo) -> Int { nearest(hundredths * 60_000, tempo.units) }

pub fn nearest(numerator: Int, denominator: Int) -> Int {
  numerator / denominator + if 2 * (numerator % denominator) >= denominator { 1 } else { 0 }
}

pub fn begins_clip(song: Song, path: [Size], at: Size) -> Bool {
  if at == 0 or path[at - 1] != path[at] { return true }
  if is_followed_by_repeat(song, at - 1, path[at]) { return true }
  if song.backing_tempo is none or song.phrases[at - 1].is_held { return false }
  rest_before(song.phrases[at]) > 0 or song.phrases[at].cells[path[at]].cue is not none
}

// The cost of a splice just before phrase `at`.
pub fn splice_cost(song: Song, at: Size, from: Size, to: Size) -> Int {
  (a, b) = (song.takes[from], song.takes[to])
  var cost = 0
  if rest_before(song.phrases[at]) == 0 { cost += song.costs.splice }
  if a.microphone != b.microphone { cost += song.costs.microphone_change }
  for _ in min(a.tempo.units, b.tempo.units)..max(a.tempo.units, b.tempo.units) by 100 {
    cost += song.costs.per_bpm
  }

  cost
}

// The positions of the phrases that are worth singing again, given the comp's path if there is one.
pub fn to_sing_again(song: Song, path: List<Size>?) -> List<Size> {
  var named = List<Size>()
  for at, phrase in song.phrases {
    is_named = if path is some(chosen) {
      (phrase.cells[chosen[at]].rating else 0) < song.good_enough
    } else {
      is_missing(song, at)
        or unmuted(song).all(source => (phrase.cells[source].rating else 0) < song.good_enough)
    }

    if is_named { named.push(at) }
  }

  named
}

// The positions of the takes that aren't muted.
pub fn unmuted(song: Song) -> List<Size> {
  var found = List<Size>()
  for source, recording in song.takes {
    if recording.status is none { found.push(source) }
  }

  found
}

// Whether every unmuted take lacks this phrase, or one that's tied to it.
pub fn is_missing(song: Song, at: Size) -> Bool {
  for source in unmuted(song) {
    if tied_to(song, at).all(phrase => phrase.cells[source].rating is not none) { return false }
  }

  true
}

// Whether it's been sung, but each unmuted take that has it goes against a pin.
pub fn has_clash(song: Song, at: Size) -> Bool {
  for source in unmuted(song) {
    if tied_to(song, at).all(
      phrase => phrase.cells[source].rating is not none and (phrase.pin else source) == source
    ) {
      return false
    }
  }

  not is_missing(song, at)
}

fn tied_to(song: Song, at: Size) -> List<Phrase> {
  var tied = List<Phrase>()
  for other, phrase in song.phrases {
    if song.phrases[min(at, other)..max(at, other)].all(between => between.is_held) {
      tied.push(phrase)
    }
  }

  tied
}

// Writes milliseconds as 1:05.250, or as 1:02:05.250 from an hour on.
pub fn time_text(ms: Int) -> Text {
  (hours, minutes, seconds) = (ms / 3_600_000, ms % 3_600_000 / 60_000, ms % 60_000 / 1000)
  clock = if hours == 0 { "{minutes}" } else { "{hours}:{minutes.zero_pad(2)}" }
  "{clock}:{seconds.zero_pad(2)}.{(ms % 1000).zero_pad(3)}"
}
