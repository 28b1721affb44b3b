import ./samples { Sketch, muting, song_of }

fn advice(rows: [Str], muted: [Size] = []) -> List<Text> {
  song = muting(song_of(rows), muted)
  find(song, comp.best(song)).map(retake => "{retake.at + 1}: {retake.explanation(song)}")
}

test "a phrase is named if its chosen take is below the bar, with the reason" {
  expect advice(["6 1", "9 1"]).is_empty()
  expect advice(["9 1", "5 4"]) == ["2: No take is rated above 5."]
  expect advice(["9 3*"]) == ["1: It's pinned to a 3."]
  expect advice(["9 1", "5 8", "9 1"])
    == ["2: It's a 5. Using take 2's 8 wouldn't raise the total."]
  expect advice(["9 . ~", "2 8"])
    == ["2: It's a 2. A held note rules out take 2's 8. Sing 1-2 in one go."]
}

test "without a comp, it names what's missing and what's weak in every take" {
  expect advice([". .", "3 4", "2 8"])
    == ["1: No take contains it.", "2: No take is rated above 4."]
  expect advice(["9 . ~", ". 9"]) == [
    "1: No one take has all of its held note. Sing 1-2 in one go.",
    "2: No one take has all of its held note. Sing 1-2 in one go.",
  ]
}

test "a muted take is no reason not to sing again, and is never the rival" {
  expect advice(["9 5"], muted: [0]) == ["1: No unmuted take is rated above 5."]
  expect advice(["9 ."], muted: [0]) == ["1: No unmuted take contains it."]
  expect advice(["9 9 . ~", "9 . 9"], muted: [0])[0]
    == "1: No one unmuted take has all of its held note. Sing 1-2 in one go."
  expect advice(["9 1 1", "5 9 8", "9 1 1"], muted: [1])
    == ["2: It's a 5. Using take 3's 8 wouldn't raise the total."]
}

test "pins that clash are no reason to sing again" {
  rows: [Str; 3] = ["9 9", "9* 9 ~", "9 9*"]
  expect advice(rows).is_empty() and pin_conflicts(song_of(rows)) == [Stretch { first: 1, end: 3 }]
}

test "something is blamed exactly when there's no comp" (sketch: Sketch) {
  song = sketch.song()
  best = comp.best(song)
  has_gap = find(song, best).any(retake => retake.reason is :in_no_take | :no_take_has_the_stretch)
  expect (best is none) == (has_gap or not pin_conflicts(song).is_empty())
}

test "with a comp, just its phrases that are below the bar are named" (
  sketch: Sketch,
  bar: Rating,
) {
  song = Song { ..sketch.song(), good_enough: bar }
  best = comp.best(song) else return
  var weak = List<Size>()
  for at, source in best.path {
    if (song.phrases[at].cells[source].rating else 0) < bar { weak.push(at) }
  }

  expect find(song, best).map(retake => retake.at) == weak
}
