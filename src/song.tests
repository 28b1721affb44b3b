import ./samples { song_of, two_lines }

fn holds(song: Song) -> List<Bool> { song.phrases.map(phrase => phrase.is_held) }

test "removing a take leaves the other pins on their own takes" {
  var song = song_of(["1* 2 3", "4 5* 6", "7 8 9*"])
  song.remove_take(1)
  expect song.phrases == song_of(["1* 3", "4 6", "7 9*"]).phrases
  expect song.takes.map(recording => recording.name) == ["1", "3"]
}

test "a phrase that's put inside a held note doesn't open a place to cut" {
  var song = song_of(["1 ~", "2", "3"])
  song.insert_phrase(1, "inside", 4)
  song.insert_phrase(3, "outside", 4)
  song.insert_phrase(0, "first", 4)
  expect holds(song) == [false, true, true, false, false, false]
}

test "removing a phrase keeps the note that was held into it, unless the song now ends there" {
  var song = song_of(["1 ~", "2", "3"])
  song.remove_phrase(1)
  expect holds(song) == [true, false]
  song.remove_phrase(1)
  expect holds(song) == [false]
}

test "a removed phrase hands its rest to the next, if that has none" {
  (own, kept): (Rest?, Rest) = each((32, 32), (0, 16), (none, 16))
  var song = two_lines()
  song.phrases[1].rest = own
  song.remove_phrase(0)
  expect song.phrases.map(phrase => phrase.rest) == [kept]
}

test "the last phrase's rest goes with it, and a new first phrase doesn't take the intro" {
  var song = two_lines()
  song.remove_phrase(1)
  song.insert_phrase(0, "Hum", 4)
  expect song.phrases.map(phrase => phrase.rest) == [none, 16]
}

test "muting keeps a take's ratings and pins, and stays with it when another is removed" {
  var song = song_of(["1 2* 3"])
  song.toggle_mute(1)
  song.remove_take(0)
  expect song.phrases == song_of(["2* 3"]).phrases
  expect song.takes.map(recording => recording.is_muted()) == [true, false]
}
