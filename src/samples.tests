// Songs for the tests of every module.
import ./song { Cell, Costs, Hundredths, Phrase, Rating, Song, Take }

// Makes a song from a row of text for each phrase, with a word for each take. A word is a rating,
// or "." if the take doesn't contain the phrase, and a "*" after it is a pin. A "~" at the end of
// the row is a held note. The phrases are named A, B, C and so on, and last 4 s each.
pub fn song_of(rows: [Str]) -> Song {
  var phrases = List<Phrase>()
  for at, row in rows {
    words = row.trim_suffix("~").words().list()
    phrases.push(Phrase {
      name: "{Char(u8('A' + at % 26))}",
      is_held: row.ends_with("~"),
      pin: words.find_where(word => word.ends_with("*")),
      cells: words.map(word => Cell { rating: rating_of(word) }),
    })
  }

  takes = List.filled_by(phrases[0].cells.size, source => Take { name: "{source + 1}" })
  Song { title: "Test", takes, phrases }
}

fn rating_of(word: Str) -> Rating? { Rating.of(try word.trim_suffix("*").to_int()) }

pub type Few = Int where 0 <= it <= 3
pub type TakeCount = Int where 1 <= it <= 3

// The makings of a song that's small enough to try every path through. Generated Songs are almost
// never valid, or have no path.
pub data Sketch {
  take_count: TakeCount,
  takes: [TakeSketch; 3],
  costs: [Few; 3],
  phrases: PhraseSketches,
}

pub type PhraseSketches = List<PhraseSketch> where it.size <= 6
pub data TakeSketch { has_other_microphone: Bool, tempo_step: Few }
pub data PhraseSketch { ratings: [u8; 3], hold: u8, pin: u8 }

pub fn Sketch.song(self) -> Song {
  takes = List.filled_by(@take_count, source => Take {
    name: "{source + 1}",
    microphone: if @takes[source].has_other_microphone { "SM7" } else { "U87" },
    tempo: Hundredths.units(12_000 + 50 * @takes[source].tempo_step),
  })

  phrases = List.filled_by(@phrases.size, at => Phrase {
    name: "P{at}",
    is_held: @phrases[at].hold % 4 == 1,
    pin: if @phrases[at].pin % 7 == 1 { Size(@phrases[at].pin) % @take_count } else { none },
    cells: List.filled_by(@take_count, source => Cell {
      rating: Rating.of((Int(@phrases[at].ratings[source]) + 3) % 10),
    }),
  })

  costs = Costs { splice: @costs[0], microphone_change: @costs[1], per_bpm: @costs[2] }
  Song { costs, takes, phrases }
}
