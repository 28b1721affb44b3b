// Songs for the tests of every module.
import random
import ./song {
  Beats, Cell, Costs, Cue, Hundredths, Phrase, Rating, Rest, Seconds, Song, Take, Tempo,
}

// Makes a song from a row of text for each phrase, with a word for each take. A word is a rating,
// or "." if the take doesn't contain the phrase, and a "*" after it is a pin. A "~" at the end of
// the row is a held note. The phrases are named A, B, C and so on, and last 4 s each.
pub fn song_of(rows: [Str]) -> Song {
  var phrases = List<Phrase>()
  for at, row in rows {
    words = row.trim_suffix("~").words().list()
    phrases.push(Phrase {
      name: "{Char(u8('A' + at % 26))}",
      is_held: row.ends_with("~"),
      pin: words.find_where(word => word.ends_with("*")),
      cells: words.map(word => Cell { rating: rating_of(word) }),
    })
  }

  takes = List.filled_by(phrases[0].cells.size, source => Take { name: "{source + 1}" })
  Song { title: "Test", takes, phrases }
}

fn rating_of(word: Str) -> Rating? { Rating.of(try word.trim_suffix("*").to_int()) }

// The song that most tests of the backing track start from.
pub fn two_lines() -> Song {
  var song = Song { ..song_of(["9 5", "7 8"]), title: "Two lines", backing_tempo: 120 }
  (song.phrases[0].name, song.phrases[0].rest) = ("Verse", 16)
  (song.phrases[1].name, song.phrases[1].rest) = ("Chorus", 32)
  (song.takes[0].file, song.takes[1].file) = ("a.wav", "b.wav")
  song
}

// The song with the takes at these positions muted.
pub fn muting(take song: Song, sources: [Size]) -> Song {
  for source in sources { song.takes[source].status = :muted }
  song
}

// The song that the producer would get by removing its muted takes.
pub fn without_muted(take song: Song) -> Song {
  for source in reverse 0..song.takes.size {
    if song.takes[source].status is not none { song.remove_take(source) }
  }

  song
}

pub type Few = Int where 0 <= it <= 3
pub type TakeCount = Int where 1 <= it <= 3

// The makings of a song that's small enough to try every path through. Generated Songs are almost
// never valid, or have no path.
pub data Sketch {
  take_count: TakeCount,
  takes: [TakeSketch; 3],
  costs: [Few; 3],
  good_enough: Rating,
  backing_tempo: Tempo?,
  phrases: PhraseSketches,
}

pub type PhraseSketches = List<PhraseSketch> where it.size <= 6
pub data TakeSketch { has_other_microphone: Bool, tempo_step: Few, mute: u8 }
pub data PhraseSketch { ratings: [u8; 3], cues: [u8; 3], length: u8, rest: u8, hold: u8, pin: u8 }

pub fn Sketch.song(self) -> Song {
  takes = List.filled_by(@take_count, source => Take {
    name: "{source + 1}",
    file: "vox{source + 1}.wav",
    microphone: if @takes[source].has_other_microphone { "SM7" } else { "U87" },
    tempo: Hundredths.units(12_000 + 50 * @takes[source].tempo_step),
    status: if @takes[source].mute % 7 == 3 { :muted } else { none },
  })

  phrases = List.filled_by(@phrases.size, at => Phrase {
    name: "P{at}",
    beats: lengths[@phrases[at].length % lengths.size],
    rest: if @backing_tempo is none { none } else { rests[@phrases[at].rest % rests.size] },
    is_held: @phrases[at].hold % 4 == 1,
    pin: if @phrases[at].pin % 7 == 1 { Size(@phrases[at].pin) % @take_count } else { none },
    cells: List.filled_by(@take_count, source => Cell {
      rating: Rating.of((Int(@phrases[at].ratings[source]) + 3) % 10),
      cue: cue_of(at, @phrases[at].cues[source]),
    }),
  })

  costs = Costs { splice: @costs[0], microphone_change: @costs[1], per_bpm: @costs[2] }
  Song { costs, good_enough: @good_enough, backing_tempo: @backing_tempo, takes, phrases }
}

const lengths: [Beats] = [8, 6.5, 0.01, 3.33, 16]
const rests: [Rest?] = [none, 2, none, 0.01, none, 3.75]

// A third of the cells have a start time. Nearly all of those are in order, as no phrase lasts
// 10 s, and the rest are at the very start of the recording.
fn cue_of(at: Size, choice: u8) -> Cue? {
  if choice % 3 != 1 { return none }
  Cue.of(Seconds.units(if choice % 8 == 7 { 0 } else { 10_000 * at + 7 * Int(choice) }))
}

// Three takes of phrases that last 4 s, with free splices, so that there are many clips. Some start
// times are on a multiple of 2 s, in any order, or a millisecond to either side. Sketches almost
// never have both a list and a suspect clip.
pub fn song_with_slips(seed: u64) -> Song {
  var rng = random.new(seed)
  var song = song_of(List.filled(2 + rng.below(7), "1 1 1"[..]))
  song.costs.splice = 0
  for at in 0..song.phrases.size {
    for source in 0..3 {
      ms = 2000 * rng.below(2 * at + 6) + rng.below(3) - 1
      song.phrases[at].cells[source] = Cell {
        rating: if rng.below(5) == 0 { none } else { Rating.of(1 + rng.below(9)) },
        cue: if rng.below(3) == 0 { Cue.of(Seconds.units(ms)) } else { none },
      }
    }
  }

  song
}

const wide_rests: [Rest?] = [none, none, 0, 16, 9999.99]

// A song that may be too large for the screen. Its marks all suit one path, so that it has a comp,
// except that one in eight has a phrase in no take.
pub fn large_song(seed: u64) -> Song {
  var rng = random.new(seed)
  takes = List.filled_by(1 + rng.below(30), source => Take {
    name: "{source + 1}",
    microphone: "{rng.below(2)}",
    tempo: Hundredths.units(12_000 + 25 * rng.below(2)),
  })

  var phrases = List<Phrase>(), kept = rng.below(takes.size), needed = Set<Size>()
  for _ in 0..1 + rng.below(110) {
    needed.add(kept)
    is_held = rng.below(4) == 0
    phrases.push(Phrase {
      name: ["la", "[9] 港の灯", "a line that's far too long for its column"][rng.below(3)],
      is_held,
      pin: if rng.below(6) == 0 { kept } else { none },
      cells: List.filled_by(takes.size, source => Cell {
        rating: Rating.of(if source == kept { 5 } else { rng.below(10) }),
      }),
    })

    if not is_held { kept = rng.below(takes.size) }
  }

  var song = Song { takes, phrases }
  if rng.below(2) == 0 {
    song.backing_tempo = 120
    for at in 0..phrases.size {
      song.phrases[at].rest = wide_rests[rng.below(wide_rests.size)]
    }
  }

  for source in 0..takes.size {
    if rng.below(4) == 0 and not needed.has(source) { song.takes[source].status = :muted }
  }

  if rng.below(8) == 0 { song.insert_phrase(rng.below(phrases.size), "unsung", 8) }
  song
}
