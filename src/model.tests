// Slow, plain versions of the rules in NOTES.md, for tests to compare the program with. They call
// none of its code.
import ./song { Song }

// When a phrase starts in a take's recording, in milliseconds.
pub fn start_of(song: Song, at: Size, source: Size) -> Int { time_after(song, at, source, at) }

pub fn end_of(song: Song, at: Size, source: Size) -> Int {
  if song.phrases.get(at + 1) is some(next) and next.cells[source].rating is not none {
    return start_of(song, at + 1, source)
  }

  time_after(song, at, source, at + 1)
}

// Looks back from phrase `at` for a start time, and counts the beats from there to phrase `end`.
fn time_after(song: Song, at: Size, source: Size, end: Size) -> Int {
  first =
    song.phrases[..at + 1].find_last_where(phrase => phrase.cells[source].cue is not none) else 0
  origin = song.phrases[first].cells[source].cue?.units else 0
  hundredths = song.phrases[first..end].sum(phrase => phrase.beats.units)
  origin
    + (hundredths.mul_div(60_000, song.takes[source].tempo.units, :half_up) else panic("it fits"))
}

pub fn splice_cost(song: Song, from: Size, to: Size) -> Int {
  (a, b) = (song.takes[from], song.takes[to])
  var cost: Int = song.costs.splice
  if a.microphone != b.microphone { cost += song.costs.microphone_change }
  for _ in min(a.tempo.units, b.tempo.units)..max(a.tempo.units, b.tempo.units) by 100 {
    cost += song.costs.per_bpm
  }

  cost
}

// Reads 1:05.250 or 1:02:05.250 as milliseconds.
pub fn read_time(printed: Str) -> Int {
  (clock, some(fraction)) = printed.cut('.') else panic("a time has a point")
  expect fraction.size == 3

  var seconds = 0
  for at, part in clock.split(':').list() {
    number = part.to_int() else panic("a time is made of numbers")
    expect at == 0 or (part.size == 2 and number < 60)
    seconds = seconds * 60 + number
  }

  seconds * 1000 + (fraction.to_int() else panic("a time ends in a number"))
}
