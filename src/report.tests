import server/scenarios { read_file_bytes, run_command }
import ./checks { expected_checks }
import ./list_reader { Row, check_lines, lines_of_list, read_list }
import ./model
import ./samples { Sketch, song_of, song_with_slips }
import ./scene { example, open, press, replace_song, with_example, with_song }

pub fn report_of(song: Song) -> Report { of_sheet(Sheet(song)) }

test "each clip has its own take's times, and its place in the comp" {
  var song = song_of(["9 .", "9 .", "2 9", "1 9", "9 ."])
  song.takes[0].file = "one.wav"
  song.takes[1].tempo = 119
  song.phrases[0].cells[0].cue = 61.5
  song.phrases[2].cells[1].cue = 2
  report = report_of(song)
  expect report.is_usable
  expect report.text == """
    Test: edit list
    Total 39: 45 in ratings, less 6 for 2 splices

    Phrases  Take  File           In       Out        At  Cost  Begins with
    1-2      1     one.wav  1:01.500  1:09.500  0:00.000        A
    3-4      2              0:02.000  0:10.067  0:08.000     3  C
    5        1     one.wav  1:17.500  1:21.500  0:16.067     3  E

    Length 0:20.067

    Nothing needs singing again.
    """
}

test "times that run backward in a held note are reported in place of a wrong list" {
  var song = song_of(["9", "9 ~", "9"])
  song.phrases[2].cells[0].cue = 3
  report = report_of(song)
  expect not report.is_usable and not report.text.contains("Length")
  expect report.text.contains("In take 1, phrase 2 would start at 0:04.000 and end at 0:03.000.")
}

test "a phrase that rounds to no time at all isn't blamed on the start times" {
  var song = song_of(["9", "9"])
  song.takes[0].tempo = 1000
  for edit phrase in song.phrases { phrase.beats = 0.01 }
  report = report_of(song)
  expect not report.is_usable
  expect report.text.contains(
    "phrase 2 would start at 0:00.001 and end at 0:00.001. Make it longer."
  )
}

test "with a backing tempo, a phrase of no time isn't blamed on a start time that it doesn't reach" {
  var song = Song { ..song_of(["9", "9", "9"]), backing_tempo: 120 }
  song.takes[0].tempo = 1000
  for edit phrase in song.phrases { phrase.beats = 0.01 }
  song.phrases[2].cells[0].cue = 5
  expect report_of(song).text.contains("and end at 0:00.001. Make it longer.")
}

test "a phrase of no time isn't blamed on a start time that goes back for the next phrase" {
  var song = song_of(["9", "9", "9"])
  song.takes[0].tempo = 1000
  for edit phrase in song.phrases { phrase.beats = 0.01 }
  song.phrases[2].cells[0].cue = each(0, 0.001)
  expect report_of(song).text.contains("and end at 0:00.001. Make it longer.")
}

test "there's no list without a comp" {
  expect not report_of(each(Song {}, song_of(["9", "."]))).is_usable
}

test "the report says what stands in the way of a comp" {
  expect report_of(song_of(["9* 9 ~", "9 9*", ". ."])).text == """
    Test: edit list
    There's no comp yet.
    At 1-2, no one take suits the pins and the held notes.

    Worth singing again
      3 C
          No take contains it.
    """
}

// The phrases that would end no later than they start. With any of those, there's no list.
fn backward_phrases(song: Song, path: [Size]) -> List<Size> {
  var backward = List<Size>()
  for at, source in path {
    if model.end_of(song, at, source) <= model.start_of(song, at, source) { backward.push(at) }
  }

  backward
}

// The rows that this path should have, and how long they last.
fn expected_rows(song: Song, path: [Size]) -> (List<Row>, Int) {
  var rows = List<Row>(), first: Size = 0, length = 0
  for last, source in path {
    if last + 1 < path.size and not model.begins_clip(song, path, last + 1) { continue }

    var cost = "", speed = "", position = length
    if first > 0 and path[first - 1] != source {
      cost = "{model.splice_cost(song, first, path[first - 1], source)}"
    }

    if song.backing_tempo is some(tempo) {
      position = model.place_of(song, first, tempo)
      hundredths = model.speed_of(song, source, tempo, 10_000)
      speed = "{hundredths / 100}.{(hundredths % 100).zero_pad(2)}%"
    }

    rows.push(Row {
      phrases: if first == last { "{last + 1}" } else { "{first + 1}-{last + 1}" },
      take_name: song.takes[source].name,
      file: song.takes[source].file,
      time_in: model.time_text(model.start_of(song, first, source)),
      time_out: model.time_text(model.end_of(song, last, source)),
      at: model.time_text(position),
      speed,
      cost,
      begins_with: song.phrases[first].name,
    })

    for at in first..=last {
      length += model.end_of(song, at, source) - model.start_of(song, at, source)
    }

    first = last + 1
  }

  (rows, song.backing_tempo.map(tempo => model.backing_length(song, tempo)) else length)
}

fn expect_modeled_list(song: Song) {
  comp = Sheet(song).comp else return
  report = report_of(song)
  if song.phrases.is_empty() {
    expect lines_of_list(report.text) == ["There are no phrases yet."]
    return
  }

  backward = backward_phrases(song, comp.path)
  expect report.is_usable == backward.is_empty()
  expect report.text.count("Correct the start times.") == backward.size
  if not report.is_usable {
    expect not report.text.contains("Length") and lines_of_list(report.text).size == backward.size
    expect backward.all(
      at => report.text.contains("In take {comp.path[at] + 1}, phrase {at + 1} would")
    )
    return
  }

  (rows, length) = expected_rows(song, comp.path)
  expect read_list(report.text).rows == rows
  expect report.text.contains("\n\nLength {model.time_text(length)}\n")
  expect check_lines(report.text) == expected_checks(song, comp.path)
}

test "the printed list has each phrase once, with the model's columns, unless one runs backward" (
  sketch: Sketch,
) {
  expect_modeled_list(sketch.song())
}

test "start times in any order give the model's clips, and change no comp and cut no held note" (
  seed: u64,
  is_backed: Bool,
  holds: [Bool; 8],
) {
  var song = song_with_slips(seed)
  if is_backed { song.backing_tempo = 100 }
  for edit recording in song.takes { recording.file = "vox.wav" }
  for at in 0..song.phrases.size { song.phrases[at].is_held = holds[at] }

  var untimed = copy song
  for edit phrase in untimed.phrases {
    for edit cell in phrase.cells { cell.cue = none }
  }

  expect Sheet(song).comp == Sheet(untimed).comp
  expect_modeled_list(song)
  (_, list) = edit_list.of_sheet(Sheet(song)) catch _ { return }
  expect list.entries[1..].all(entry => not holds[entry.clip.first - 1])
}

test "the printed phrases to sing again are the model's, with a comp or without" (sketch: Sketch) {
  song = sketch.song()
  named = model.to_sing_again(song, Sheet(song).comp?.path)
  text = report_of(song).text
  expect text.ends_with("\nNothing needs singing again.") == named.is_empty()

  // Each has a line that names it, and then one that says why.
  lines = (text.cut_text("\nWorth singing again\n").1 else "").lines()
  expect lines.size == 2 * named.size
  for index, at in named {
    expect lines[2 * index].trim() == "{at + 1} {song.phrases[at].name}"
  }
}

test "--print needs no terminal, and fails if there's no edit list" with scenarios {
  with_song(song_of(["9 1", "1 9"]), () => {
    ran = run_command("--print song.json")
    expect ran.exit_code == 0 and ran.stdout.contains("Total 16")
    replace_song(song_of(["9", "."]))
    expect run_command("--print song.json").exit_code == 1
    expect run_command("--print missing.json").stderr.contains("no such file")
  })
}

test "the example song gives a total of 121" with scenarios {
  with_example(() => {
    expect run_command("--print song.json").stdout.contains("Total 121: 129 in ratings, less 8")
  })
}

test "with no backing tempo, the example prints as it always has, and takes no rest"
    with scenarios {
  with_example(() => {
    expect run_command("--print song.json").stdout == """
      Harbor Lights: edit list
      Total 121: 129 in ratings, less 8 for 4 splices

      Phrases  Take  File              In       Out        At  Cost  Begins with
      1-3      3     vox_03.wav  0:04.880  0:20.532  0:00.000        Lamps along the…
      4-6      4     vox_04.wav  0:18.362  0:28.797  0:15.652     1  till you came a…
      7-10     9     vox_09.wav  0:05.500  0:26.370  0:26.087     2  Harbor lights
      11-13    5     vox_05.wav  0:50.907  1:06.559  0:46.957     2  Salt on every w…
      14-16    12    vox_12.wav  1:03.677  1:21.549  1:02.609     3  and never said

      Length 1:20.481

      Worth singing again
        9 call me home
            No take is rated above 5.

      """

    press(open("song.json", "Harbor"), "n\t\t4\r", "A rest needs a backing tempo.")
    expect read_file_bytes("song.json") == example
  })
}
