// The Check lines, which warn of a time in the edit list that may be wrong.
import server/scenarios { run_command }
import ./keys { backing_of_92, clear, down, right, start_keys }
import ./list_reader { check_lines, clips_in, read_list }
import ./model
import ./report { report_of }
import ./samples { song_of, song_with_slips }
import ./scene { open, press, print_after, saved_song, screen, with_example }
import ./sheet { Sheet }
import ./song { Cue, Song }

test "a clip that starts before an earlier phrase is over is warned of, but not at the same time" {
  var song = song_of(["9 1", ". 9", "9 1"])
  song.phrases[0].cells[0].cue = 0.5
  song.phrases[2].cells[0].cue = 4.499
  report = report_of(song)
  expect report.is_usable and report.text.contains("Total 23")
  expect report.text.ends_with("""
    Length 0:12.000

    Check take 1: phrase 3 starts at 0:04.499, before phrase 1 is over.

    Nothing needs singing again.
    """)

  song.phrases[2].cells[0].cue = 4.5
  expect not report_of(song).text.contains("Check")
}

// One take of two phrases that last 4 s. The first starts at 0:10, and the second at `cue`.
fn two_starts(cue: Cue) -> Song {
  var song = song_of(["9", "9"])
  (song.phrases[0].cells[0].cue, song.phrases[1].cells[0].cue) = (10, cue)
  song
}

test "a phrase may last just half or twice as long as it would, but no less or more" {
  (cue, checks): (Cue, List<Text>) = each(
    (12, []),
    (18, []),
    (11.999, ["Check take 1: the start time of phrase 2 makes phrase 1 last 0:01.999."]),
    (18.001, ["Check take 1: the start time of phrase 2 makes phrase 1 last 0:08.001."]),
  )
  text = report_of(two_starts(cue)).text
  expect check_lines(text) == checks and clips_in(text).size == 1
}

test "a phrase that starts just when the one before does is a second clip, and is suspect" {
  text = report_of(two_starts(10)).text
  expect clips_in(text) == ["1 1 0:10.000 0:14.000 0:00.000", "2 1 0:10.000 0:14.000 0:04.000"]
  expect check_lines(text)
    == ["Check take 1: phrase 2 starts at 0:10.000, before phrase 1 is over."]
  expect clips_in(report_of(two_starts(10.001)).text) == ["1-2 1 0:10.000 0:14.001 0:00.000"]
}

test "a note that's held through a rest would last through it with no start time too" {
  var song = Song { ..two_starts(30.3), backing_tempo: 120 }
  (song.phrases[0].is_held, song.phrases[1].rest) = (true, 32)
  text = report_of(song).text
  expect clips_in(text) == ["1-2 1 0:10.000 0:34.300 0:00.000"] and check_lines(text).is_empty()
  song.phrases[1].cells[0].cue = 14
  expect check_lines(report_of(song).text)
    == ["Check take 1: the start time of phrase 2 makes phrase 1 last 0:04.000."]
}

test "a clip's lines say that it's suspect, then what it's timed through, then what's distorted" {
  var song = song_of(["1 9", "1 9", ". 9", "9 .", "9 .", "9 ."])
  cues: [Cue?; 6] = [100, none, 0, none, 5, 50]
  for at, cue in cues { song.phrases[at].cells[0].cue = cue }
  song.phrases[1].cells[1].cue = 1
  expect check_lines(report_of(song).text) == [
    "Check take 2: the start time of phrase 2 makes phrase 1 last 0:01.000.",
    "Check take 1: phrase 4 starts at 0:04.000, before phrase 1 is over.",
    "Check take 1: phrase 4 is timed through phrase 3, which the take lacks.",
    "Check take 1: the start time of phrase 5 makes phrase 4 last 0:01.000.",
    "Check take 1: the start time of phrase 6 makes phrase 5 last 0:45.000.",
  ]
}

// The Check lines that this path should have.
pub fn expected_checks(song: Song, path: [Size]) -> List<Text> {
  var expected = List<Text>()
  for at, source in path {
    check = "Check take {source + 1}:"
    if model.begins_clip(song, path, at) {
      if model.not_yet_over(song, at, source).min() is some(earlier) {
        start = model.time_text(model.start_of(song, at, source))
        expected.push(
          "{check} phrase {at + 1} starts at {start}, before phrase {earlier + 1} is over."
        )
      }

      if model.lacked_on_the_way(song, at, source).min() is some(lacked) {
        expected.push(
          "{check} phrase {at + 1} is timed through phrase {lacked + 1}, which the take lacks."
        )
      }
    }

    if model.is_distorted(song, at, source) {
      length = model.time_text(model.length_of(song, at, source))
      expected.push(
        "{check} the start time of phrase {at + 2} makes phrase {at + 1} last {length}."
      )
    }
  }

  expected
}

test "every Check line that's called for is given after Length, in order, and no other" (
  seed: u64,
  is_backed: Bool,
  is_held: Bool,
) {
  var song = song_with_slips(seed)
  if is_backed {
    song.backing_tempo = 100
    song.phrases[Int(seed % 8) % song.phrases.size].rest = 8
  }

  if is_held {
    song.phrases[Int(seed / 8 % 8) % song.phrases.size].is_held = true
  }

  report = report_of(song)
  if not report.is_usable {
    expect not report.text.contains("Check")
    return
  }

  path = (Sheet(song).comp else panic("a list has a comp")).path
  expect read_list(report.text).checks == expected_checks(song, path)
}

test "a slip in a start time is warned of, and the list is still given" with scenarios {
  (typed, times, warnings): (Str, Str, List<Text>) = each(
    (
      "1.04",
      "0:01.040  0:18.912",
      ["Check take 12: phrase 14 starts at 0:01.040, before phrase 1 is over."],
    ),
    ("1:04", "1:04.000  1:21.872", []),
  )
  with_example(() => {
    program = open("song.json", "Harbor")
    press(program, "{down.repeat(13)}{right.repeat(11)}s{typed}\re", "Length 1:")
    expect check_lines(screen(program)) == warnings
    program.type_text("qq")
    expect program.wait_for_exit(5s) == 0 and check_lines(screen(program)) == warnings

    ran = run_command("--print song.json")
    expect ran.exit_code == 0 and ran.stdout.contains(times) and check_lines(ran.stdout) == warnings
  })
}

test "a line that's sung again alone is warned of, until it has a start time" with scenarios {
  to_phrase_9 = "{right.repeat(12)}{down.repeat(8)}"
  with_example(() => {
    _ = print_after("t\t\t\t{clear}92\r{down.repeat(8)}9")
    ran = print_after("{to_phrase_9}p")
    expect ran.exit_code == 0 and ran.stdout.contains("Total 123:")
    expect clips_in(ran.stdout).has("9 13 0:36.522 0:41.739 0:36.522")
    expect check_lines(ran.stdout)
      == ["Check take 13: phrase 9 is timed through phrase 1, which the take lacks."]

    timed = print_after("{to_phrase_9}s0:01.5\r").stdout
    expect clips_in(timed).has("9 13 0:01.500 0:06.717 0:36.522") and check_lines(timed).is_empty()
  })
}

test "clearing a rating moves no clip, but one that's timed through it is warned of"
    with scenarios {
  with_example(() => {
    before = run_command("--print song.json").stdout
    after = print_after("{right.repeat(3)}{down}0").stdout
    expect clips_in(after) == clips_in(before) and clips_in(after).size == 5
    expect check_lines(after)
      == ["Check take 4: phrase 4 is timed through phrase 2, which the take lacks."]
  })
}

test "a start time that stretches or cuts the phrase before it is warned of, wherever Check lines go"
    with scenarios {
  (backing, typed, out, lasts): (Str, Str, Str, Str?) = each(
    ("", "2:05", "2:05.000", "1:49.685"),
    ("", "0:15.4", "0:15.400", "0:00.085"),
    ("", "0:20.5", "0:20.500", none),
    (backing_of_92, "2:05", "0:20.532", none),
    (backing_of_92, "0:15.4", "0:15.400", "0:00.085"),
  )
  var warnings = List<Text>()
  if lasts is some(time) {
    warnings.push("Check take 3: the start time of phrase 4 makes phrase 3 last {time}.")
  }

  with_example(() => {
    program = open("song.json", "Harbor")
    press(program, "{backing}{start_keys(4, 3, typed)}e", "Length ")
    expect check_lines(screen(program)) == warnings
    program.type_text("qq")
    expect program.wait_for_exit(5s) == 0 and check_lines(screen(program)) == warnings

    ran = run_command("--print song.json")
    expect ran.exit_code == 0 and check_lines(ran.stdout) == warnings
    expect clips_in(ran.stdout)[0] == "1-3 3 0:04.880 {out} 0:00.000"
    if backing.is_empty() { return }

    project = run_command("--reaper song.json")
    expect project.exit_code == 0 and check_lines(project.stderr) == warnings
  })
}

test "a chorus may be used twice from one take, unless a note is held into it" with scenarios {
  warnings: List<Text> = ["Check take 12: phrase 15 starts at 0:27.932, before phrase 7 is over."]
  with_example(() => {
    ran = print_after(start_keys(15, 12, "0:27.932"))
    expect ran.exit_code == 0 and check_lines(ran.stdout) == warnings
    expect ran.stdout.contains("Total 121: 129 in ratings, less 8 for 4 splices")
    expect ran.stdout.contains("""
      14       12    vox_12.wav  1:03.677  1:08.783  1:02.609     3  and never said
      15-16    12    vox_12.wav  0:27.932  0:40.698  1:07.715        Harbor lights (…

      Length 1:20.481
      """)

    if each(false, true) {
      expect clips_in(print_after(backing_of_92).stdout)[5] == "15-16 12 0:27.932 0:40.698 1:07.826"
      project = run_command("--reaper song.json")
      expect project.exit_code == 0 and project.stdout.count("<ITEM") == 6
      expect check_lines(project.stderr) == warnings
    }

    held = print_after("{down.repeat(13)}h")
    expect held.exit_code == 1 and not held.stdout.contains("Length")
    expect held.stdout.contains(
      "In take 12, phrase 14 would start at 1:03.677 and end at 0:27.932. Correct the start times."
    )
  })
}

test "going back in a take, for a phrase that isn't chosen, changes nothing" with scenarios {
  with_example(() => {
    before = run_command("--print song.json")
    expect print_after(start_keys(4, 3, "0:02.05")) == before and before.exit_code == 0
    expect saved_song().phrases[3].cells[2].cue == 2.05
  })
}
