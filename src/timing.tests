import ./list_reader { read_time }
import ./model
import ./samples { Sketch, song_of, two_lines }
import ./song { Beats, Cell, Phrase, Rating, Rest, Take }

fn times(song: Song) -> List<(Int, Int)> { spans(song, 0).map(span => (span.start, span.end)) }

test "phrases follow each other at the take's own tempo" {
  var song = song_of(["5 5", ". 5", "5 5"])
  song.takes[0].tempo = 96
  song.phrases[1].beats = 2.5
  expect times(song) == [(0, 5000), (5000, 6563), (6563, 11_563)]
  expect spans(song, 1)[2] == Span { start: 5250, end: 9250 }
}

test "a cue moves its phrase and the later ones, and ends the phrase before" {
  var song = song_of(["5", "5", "5", "5"])
  song.phrases[0].cells[0].cue = 10
  song.phrases[2].cells[0].cue = 18.5
  expect times(song) == [(10_000, 14_000), (14_000, 18_500), (18_500, 22_500), (22_500, 26_500)]
}

test "a cue on a phrase that the take lacks doesn't stretch the one before" {
  var song = song_of(["5", ".", "5"])
  song.phrases[1].cells[0].cue = 60
  expect times(song) == [(0, 4000), (60_000, 64_000), (64_000, 68_000)]
}

test "each take waits out a rest at its own tempo, and a start time marks the singing after it" {
  var song = two_lines()
  song.takes[1].tempo = 125
  expect times(song) == [(8000, 12_000), (28_000, 32_000)]
  expect spans(song, 1)[1] == Span { start: 26_880, end: 30_720 }
  song.phrases[0].cells[0].cue = 1
  expect times(song) == [(1000, 5000), (21_000, 25_000)]
}

test "with a backing tempo, a phrase is cut short by the next, but only runs on if it's held" {
  (cue, rating, is_held, end): (Cue?, Int, Bool, Int) = each(
    (12.3, 7, false, 12_000),
    (11.8, 7, false, 11_800),
    (11.8, 0, false, 12_000),
    (12.3, 7, true, 12_300),
    (none, 7, true, 28_000),
    (none, 0, true, 12_000),
  )
  var song = two_lines()
  song.phrases[0].is_held = is_held
  song.phrases[1].cells[0] = Cell { rating: Rating.of(rating), cue }
  expect times(song)[0] == (8000, end)
}

test "a phrase runs for its own beats if the take goes back for the next, unless it's held" {
  (cue, is_held, end): (Cue, Bool, Int) =
    each((0, false, 8000), (4, false, 8000), (4.001, false, 4001), (4, true, 4000), (0, true, 0))
  var song = Song { ..song_of(["5", "5", "5"]), backing_tempo: each(none, 100) }
  (song.phrases[1].is_held, song.phrases[2].cells[0].cue) = (is_held, cue)
  expect times(song)[1..] == [(4000, end), (cue.units, cue.units + 4000)]
}

test "rounding doesn't add up over a long song" {
  var song = song_of(List.filled(700, "5"[..]))
  song.takes[0].tempo = 70
  expect times(song)[699].1 == 80 * 60_000
}

test "removing the phrase with a take's cue hands the cue on" {
  var song = song_of(["5", "5", "5"])
  song.phrases[0].cells[0].cue = 10
  song.phrases[2].cells[0].cue = 30
  song.remove_phrase(0)
  expect times(song) == [(10_000, 30_000), (30_000, 34_000)]
  song.remove_phrase(0)
  expect times(song) == [(30_000, 34_000)]
}

fn modeled_spans(song: Song, source: Size) -> List<Span> {
  List.filled_by(song.phrases.size, at => Span {
    start: model.start_of(song, at, source),
    end: model.end_of(song, at, source),
  })
}

test "each take has the times that the model gives it" (sketch: Sketch) {
  song = sketch.song()
  for source in 0..song.takes.size { expect spans(song, source) == modeled_spans(song, source) }
}

test "any tempo, lengths and start times agree with the model" (
  tempo: Tempo,
  rows: List<(Beats, Cell)>,
) {
  phrases = rows.map(((beats, cell)) => Phrase { name: "la", beats, cells: [cell] })
  song = Song { takes: [Take { name: "1", tempo }], phrases }
  expect spans(song, 0) == modeled_spans(song, 0)
}

test "any rests and held notes agree with the model, with a backing tempo" (
  tempo: Tempo,
  backing_tempo: Tempo,
  rows: List<(Beats, Rest?, Bool, Cell)>,
) {
  phrases = rows.map(((beats, rest, is_held, cell)) => {
    Phrase { name: "la", beats, rest, is_held, cells: [cell] }
  })

  song = Song { backing_tempo, takes: [Take { name: "1", tempo }], phrases }
  expect spans(song, 0) == modeled_spans(song, 0)
}

expect text(65_250) == "1:05.250" and text(3_725_001) == "1:02:05.001"
expect read_cue(each("65.25", "1:05.25", "0:1:5.250")) == 65.25

expect read_cue(
  each("", "1:", "-1", "1:-5", "1:60", "1.5:00", "1.0001", "1:1:1:1", "24:00:01", "x")
) is none

test "a time reads back as it's written" (cue: Cue) { expect read_cue(text(cue.units)) == cue }

test "any time is written so that a person reads the same one" (ms: u32) {
  expect read_time(text(ms)) == ms
}

test "any text can be typed as a time" (typed: Text) { _ = read_cue(typed) }
