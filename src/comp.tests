import ./model
import ./samples { Sketch, muting, song_of, two_lines }

fn path_of(song: Song) -> List<Size>? { best(song)?.path }

test "a splice is made only where it gains more than it costs" {
  expect path_of(song_of(["8 3", "5 6"])) == [0, 0]
  expect best(song_of(["8 3", "5 8"]))
    == Comp { path: [0, 1], score: Score { total: 14, splices: 1 } }
}

test "a visit to another take has to pay for both of its splices" {
  expect path_of(song_of(["9 1", "5 8", "9 1"])) == [0, 0, 0]
  expect path_of(song_of(["9 1", "4 9", "9 1"])) == [0, 1, 0]
}

test "a tie goes to fewer splices, and then to the earlier take" {
  expect path_of(song_of(["3 8", "7 5"])) == [1, 1]
  expect path_of(song_of(["5 5", "5 5"])) == [0, 0]
}

test "a change of microphone or tempo makes a splice dearer" {
  var song = song_of(["9 1 1", "1 9 7"])
  expect path_of(song) == [0, 1]
  if each(true, false) { song.takes[1].microphone = "SM7" } else { song.takes[1].tempo = 117.5 }
  expect path_of(song) == [0, 2]
}

test "part of a beat a minute is charged as a whole one" {
  (a, b) = (Take { name: "1", tempo: 92 }, Take { name: "2", tempo: 93.01, microphone: "U87" })
  expect splice_cost(Costs {}, a, b, is_in_rest: false)
    == SpliceCost { base: 2, microphone: 3, tempo: 2 }
  expect splice_cost(Costs {}, b, a, is_in_rest: false).total() == 7
}

test "a splice in a rest pays only for microphone and tempo" {
  var song = two_lines()
  expect best(song) == Comp { path: [0, 1], score: Score { total: 17, splices: 1 } }
  (song.takes[1].microphone, song.takes[1].tempo) = ("SM7", 125)
  (song.phrases[0].pin, song.phrases[1].pin) = (0, 1)
  expect best(song)?.score.total == 17 - 3 - 5
}

test "a free splice loses a tie, a rest of 0 isn't one, and a note may be held through a rest" {
  var song = two_lines()
  match each("tie", "no rest", "held") {
    "tie" => (song.phrases[0].cells[1].rating, song.phrases[1].cells[1].rating) = (9, 8)
    "no rest" => song.phrases[1].rest = 0
    else => song.phrases[0].is_held = true
  }

  expect best(song)?.score.splices == 0
}

test "pins, held notes and missing phrases come before the ratings" {
  expect path_of(song_of(["9 1*", "9 1"])) == [1, 0]
  expect path_of(song_of(["9 1 ~", "1 8"])) == [0, 0]
  expect path_of(song_of(["9 1 ~", "9 1 ~", ". 1"])) == [1, 1, 1]
}

test "there's no comp if the marks can't all be honored" {
  expect best(song_of(["9 9", ". ."])) is none
  expect best(song_of(["9 . ~", ". 9"])) is none
  expect best(song_of(["9* 9 ~", "9 9*"])) is none
  expect best(song_of(["9 .*"])) is none
  expect best(song_of([""])) is none
}

test "a muted take supplies nothing, even if it's the only one that could" {
  expect path_of(muting(song_of(["9 1 2", "9 1 2"]), [0])) == [2, 2]
  expect best(muting(song_of(["9 9", "9 ."]), [0])) is none
  expect best(muting(song_of(["9 9"]), [0, 1])) is none
}

test "a phrase that's pinned to a muted take comes from neither that take nor another" {
  song = song_of(["9* 9", "9 9"])
  expect best(muting(song, [0])) is none
  expect path_of(muting(song, [1])) == [0, 0]
}

test "a comp is found even if its total is below zero" {
  song = Song { ..song_of(["1 .", ". 1"]), costs: Costs { splice: 1000 } }
  expect best(song)?.score == Score { total: -998, splices: 1 }
}

// The model below is written from SPEC.md, and calls nothing of the search's.
fn every_path(song: Song) -> List<List<Size>> {
  var paths: List<List<Size>> = [[]]
  for _ in song.phrases {
    var longer = List<List<Size>>()
    for path in paths {
      for source in model.unmuted(song) { longer.push(path + [source]) }
    }

    paths = longer
  }

  paths
}

// Returns the path's total and its number of splices, or none if it breaks a rule.
fn judge(song: Song, path: [Size]) -> (Int, Int)? {
  var total = 0, splices = 0
  for at, phrase in song.phrases {
    total += try phrase.cells[path[at]].rating
    if (phrase.pin else path[at]) != path[at] { return none }
    if at + 1 == path.size or path[at + 1] == path[at] { continue }
    if phrase.is_held { return none }

    splices += 1
    total -= model.splice_cost(song, at + 1, path[at], path[at + 1])
  }

  (total, splices)
}

test "the search finds what trying every path finds" (sketch: Sketch) {
  song = sketch.song()
  expected = every_path(song)
    .filter_map(path => judge(song, path).map(((total, splices)) => (-total, splices, path)))
    .min()
  expect best(song).map(comp => (-comp.score.total, comp.score.splices, comp.path)) == expected
}
