// Songs for the tests of every module.
import ./song { Cell, Phrase, Rating, Song, Take }

// Makes a song from a row of text for each phrase, with a word for each take. A word is a rating,
// or "." if the take doesn't contain the phrase, and a "*" after it is a pin. A "~" at the end of
// the row is a held note. The phrases are named A, B, C and so on, and last 4 s each.
pub fn song_of(rows: [Str]) -> Song {
  var phrases = List<Phrase>()
  for at, row in rows {
    words = row.trim_suffix("~").words().list()
    phrases.push(Phrase {
      name: "{Char(u8('A' + at % 26))}",
      is_held: row.ends_with("~"),
      pin: words.find_where(word => word.ends_with("*")),
      cells: words.map(word => Cell { rating: rating_of(word) }),
    })
  }

  takes = List.filled_by(phrases[0].cells.size, source => Take { name: "{source + 1}" })
  Song { title: "Test", takes, phrases }
}

fn rating_of(word: Str) -> Rating? { Rating.of(try word.trim_suffix("*").to_int()) }
