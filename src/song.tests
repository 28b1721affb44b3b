import ./samples { song_of }

fn holds(song: Song) -> List<Bool> { song.phrases.map(phrase => phrase.is_held) }

test "removing a take leaves the other pins on their own takes" {
  var song = song_of(["1* 2 3", "4 5* 6", "7 8 9*"])
  song.remove_take(1)
  expect song.phrases == song_of(["1* 3", "4 6", "7 9*"]).phrases
  expect song.takes.map(source => source.name) == ["1", "3"]
}

test "a phrase that's put inside a held note doesn't open a place to cut" {
  var song = song_of(["1 ~", "2", "3"])
  song.insert_phrase(1, "inside", 4)
  song.insert_phrase(3, "outside", 4)
  song.insert_phrase(0, "first", 4)
  expect holds(song) == [false, true, true, false, false, false]
}

test "removing a phrase keeps the note that was held into it, unless the song now ends there" {
  var song = song_of(["1 ~", "2", "3"])
  song.remove_phrase(1)
  expect holds(song) == [true, false]
  song.remove_phrase(1)
  expect holds(song) == [false]
}
