// Muting a take: its key, and what it does to the screen, the list, the project and the file.
import server/scenarios { read_file, run_command }
import ./desk { Desk, body }
import ./keys { clear, down, left, right }
import ./list_reader { read_list }
import ./main { with_files }
import ./reaper { expect_no_project, reasons_of, text_of }
import ./report { Report, report_of }
import ./samples { Few, Sketch, muting, song_of, two_lines, without_muted }
import ./scene { open, press, print_after, saved_song, screen, with_example, with_song }
import ./sheet { Sheet }
import ./song { Phrase, Song, Take }

test "M mutes the take at the cursor or unmutes it, and undo takes that back" {
  song = song_of(["5 9"])
  var desk = Desk(song)
  expect desk.press("{right}M").contains("The comp changed. Its total was 9, and is now 5.")
  expect desk.app.sheet.song == muting(song, [1])
  expect desk.press("e").contains("Test: edit list\nMuted: 2\nTotal 5")
  expect desk.press("q{each("M", "u")}").contains("total 9") and desk.app.sheet.song == song
}

test "M needs a take, but no phrase" {
  var desk = Desk(Song {})
  expect desk.press("Mu").contains("nothing to undo")
  expect desk.press("t\rM").contains("Take 1, muted")
}

test "a muted take is marked in the header and the details, and keeps its ratings and times" {
  var desk = Desk(muting(song_of(["9 5", "9 ."]), [0]))
  screen = desk.press("")
  expect screen.lines()[2].words().list() == ["mic", "×A", "A"]
  expect body(screen, 2)
    == ["  1 A             9   5       again", "  2 B             9   ·       gap"]
  expect screen.contains("Take 1, muted, mic A, 120 bpm, 0:00.000 to 0:04.000")
  expect screen.contains("No unmuted take is rated above 5.")
  expect desk.press(right).contains("Take 2, mic A")
}

test "a pin on a muted take is a clash, until it's unpinned or moved" {
  var desk = Desk(muting(song_of(["9* 6"]), [0]))
  screen = desk.press("")
  expect body(screen, 1) == ["  1 A             9 * 6       clash"]
  expect screen.contains("Phrase 1 is pinned to take 1, which is muted.")
  expect desk.press(each("p", "{right}p")).contains("total 6")
}

test "muting a take with a pin says why there's no comp, though that phrase is out of sight" {
  var song = song_of(List.filled(30, "9 6"[..]))
  song.phrases[29].pin = 0
  var desk = Desk(song)
  screen = desk.press("M")
  expect screen.contains("no comp yet") and not screen.contains("clash")
  expect screen.contains(
    "Phrase 30 is pinned to take 1, which is muted. Unpin it, or unmute the take."
  )
  expect not desk.press("M").contains("muted") and desk.app.sheet.song == song
}

test "muting and unmuting leave the song and its comp as they were" (sketch: Sketch, source: Few) {
  var desk = Desk(sketch.song())
  desk.app.move_by(0, source)
  before = desk.press("e")
  _ = desk.press("qM")
  expect desk.app.sheet.song != sketch.song()
  expect desk.press("Me") == before and desk.app.sheet.song == sketch.song()
}

test "a muted take stays muted through its form, and a new take after it isn't muted" {
  var song = song_of(["5"])
  song.toggle_mute(0)
  var desk = Desk(song)
  _ = desk.press("m{clear}late\rt\r")
  expect desk.app.sheet.song.takes == [Take { name: "late", status: :muted }, Take { name: "2" }]
}

test "the help and the table's key lines both name M" {
  var desk = Desk(song_of(["9 1"]))
  expect desk.press("").contains("M mute  s start time  c costs")
  screen = desk.press("?")
  expect screen.contains("M    mute this take, or unmute it") and screen.contains("×A  muted")
}

test "the muted takes are named under the heading, even with no comp or no phrases" {
  expect report_of(muting(two_lines(), [1, 0])).text == """
    Two lines: edit list
    Muted: 1, 2
    There's no comp yet.

    Worth singing again
      1 Verse
          No unmuted take contains it.
      2 Chorus
          No unmuted take contains it.
    """
  expect report_of(Song { ..muting(two_lines(), [1]), phrases: [] }).text
    .starts_with("Two lines: edit list\nMuted: 2\nThere are no phrases yet.\n")
}

test "a pin on a muted take is named as what stands in the way of a comp" {
  expect report_of(muting(song_of(["9 9 ~", "9 9*"]), [1])).text == """
    Test: edit list
    Muted: 2
    There's no comp yet.
    Phrase 2 is pinned to take 2, which is muted. Unpin it, or unmute the take.

    Nothing needs singing again.
    """
}

test "muting prints what removing would, but gives no list if that would drop a pin" (
  sketch: Sketch,
  is_muted: [Bool; 3],
) {
  var song = sketch.song()
  for source in 0..song.takes.size {
    song.takes[source].status = if is_muted[source] { :muted } else { none }
  }

  report = report_of(song)
  if song.phrases.any(phrase => phrase.pin is some(pin) and is_muted[pin]) {
    expect not report.is_usable and report.text.contains("There's no comp yet.")
    expect report.text.contains("which is muted")
      or report.text.contains("No unmuted take")
      or report.text.contains("No one unmuted take")
    return
  }

  removed = report_of(without_muted(song))
  var expected = removed.text.lines().map(line => Text(line))
  names =
    song.takes.filter(recording => recording.status is not none).map(recording => recording.name)
  if not names.is_empty() {
    expected = expected.map(line => {
      line.replace("No take", "No unmuted take").replace("No one take", "No one unmuted take")
    })

    expected.insert(1, "Muted: {names.join(", ")}")
  }

  expect report == Report { ..removed, text: expected.join("\n") }
}

test "the project is the one that removing the muted take would give, unless it has a pin" (
  sketch: Sketch,
  choice: u8,
) {
  source = Size(choice) % sketch.take_count
  var song = muting(Song { ..sketch.song(), backing_tempo: 100 }, [source])
  song.takes[source].file = each("hum.wav", "")
  if song.phrases.any(phrase => phrase.pin is some(pin) and song.takes[pin].status is not none) {
    expect reasons_of(song).first() == "There's no comp yet."
    return
  }

  expect reasons_of(song) == reasons_of(without_muted(song))
  if not reasons_of(song).is_empty() { return }
  expect reaper.of_sheet(Sheet(song)).warnings
    == reaper.of_sheet(Sheet(without_muted(song))).warnings
  expect text_of(song) == text_of(without_muted(song)) and not text_of(song).contains("hum.wav")
}

test "a muted take is left out of the example's list, and is still muted at the next run"
    with scenarios {
  with_example(() => {
    before = run_command("--print song.json")
    ran = print_after("{right.repeat(3)}M")
    expect ran.exit_code == 0 and ran.stdout == """
      Harbor Lights: edit list
      Muted: 4
      Total 120: 128 in ratings, less 8 for 4 splices

      Phrases  Take  File              In       Out        At  Cost  Begins with
      1-3      3     vox_03.wav  0:04.880  0:20.532  0:00.000        Lamps along the…
      4-6      5     vox_05.wav  0:19.602  0:30.037  0:15.652     1  till you came a…
      7-10     9     vox_09.wav  0:05.500  0:26.370  0:26.087     2  Harbor lights
      11-13    5     vox_05.wav  0:50.907  1:06.559  0:46.957     2  Salt on every w…
      14-16    12    vox_12.wav  1:03.677  1:21.549  1:02.609     3  and never said

      Length 1:20.481

      Worth singing again
        9 call me home
            No unmuted take is rated above 5.

      """

    program = open("song.json", "Harbor")
    shown = screen(program)
    expect shown.contains("mic  A   A   A   ×A  A ")
    expect shown.contains("4 till you came a…  4   6  ╰4───9──[7]")
    program.type_text("q")
    expect program.wait_for_exit(5s) == 0 and print_after("{right.repeat(3)}M") == before
  })
}

test "muted takes are named in the table's order, and each is one step to undo" with scenarios {
  keys = "{right.repeat(8)}M{left.repeat(5)}M"
  with_example(() => {
    match each("", "u", "uu", "uurr") {
      "u" => expect print_after("{keys}u").stdout.lines()[1] == "Muted: 9"
      "uu" => expect print_after("{keys}uu").stdout.lines()[1].starts_with("Total 121:")
      more => {
        printed = print_after("{keys}{more}").stdout
        list = read_list(printed)
        expect printed.lines()[1] == "Muted: 4, 9"
        expect list.total == 118 and printed.lines()[2].ends_with(" 4 splices")
        expect list.rows.map(row => "{row.phrases} {row.take_name}")
          == ["1-3 3", "4-6 5", "7-9 6", "10-13 5", "14-16 12"]
        expect list.rows[2].time_in == "0:31.277" and list.rows[2].time_out == "0:46.929"
      }
    }
  })
}

test "muting the example's pinned take gives no list, until that phrase is unpinned"
    with scenarios {
  with_example(() => {
    ran = print_after("{right.repeat(11)}M")
    expect ran.exit_code == 1
      and ran.stdout.lines()[1..4] == [
        "Muted: 12",
        "There's no comp yet.",
        "Phrase 14 is pinned to take 12, which is muted. Unpin it, or unmute the take.",
      ]

    unpinned = print_after("{right.repeat(11)}{down.repeat(13)}p")
    expect unpinned.exit_code == 0 and not unpinned.stdout.contains("vox_12")
  })
}

test "a phrase is worth singing again while its only good take is muted" with scenarios {
  with_song(two_lines(), () => {
    muted = print_after("M").stdout
    expect muted.contains("Total 13:") and muted.count("b.wav") == 2 and not muted.contains("a.wav")
    expect muted.ends_with("  1 Verse\n      No unmuted take is rated above 5.\n")
    unmuted = print_after("M").stdout
    expect unmuted.contains("Total 17:") and unmuted.ends_with("Nothing needs singing again.\n")
  })
}

test "with every take muted, there's no comp, no list and no project" with scenarios {
  with_song(two_lines(), () => {
    ran = print_after("M{right}M")
    expect ran.exit_code == 1
      and ran.stdout.lines()[1..3] == ["Muted: 1, 2", "There's no comp yet."]
    expect ran.stdout.count("No unmuted take contains it.") == 2
    expect_no_project(run_command("--reaper song.json"), "no comp")
    shown = screen(open("song.json", "Two lines"))
    expect shown.count("gap") == 2 and not shown.contains("[")
  })
}

test "--reaper needs no audio file for a muted take" with scenarios {
  with_song(two_lines(), () => {
    _ = print_after("{right}m\t{clear}\r")
    expect_no_project(run_command("--reaper song.json"), "take 2")
    _ = print_after("{right}M")
    ran = run_command("--reaper song.json")
    expect ran.exit_code == 0 and ran.stderr.is_empty()
    expect ran.stdout.count("<ITEM") == 2 and ran.stdout.count(`FILE "a.wav"`) == 2
    expect ran.stdout.contains("POSITION 8.000") and ran.stdout.contains("POSITION 28.000")
  })
}

test "what's changed in a muted take counts once it's unmuted" with scenarios {
  with_song(two_lines(), () => {
    expect print_after("{right}M").stdout.contains("Total 16:")
    expect print_after("{right}{down}9m{clear}late\r").stdout.contains("\nMuted: late\nTotal 16:")
    expect print_after("{right}s8\rt\r").stdout.contains("\nMuted: late\nTotal 16:")
    expect saved_song().takes.size == 3 and saved_song().phrases[0].cells[1].cue == 8
    expect print_after("{right}M").stdout.contains("edit list\nTotal 18:")
  })
}

test "a take is still muted when it's the only one left" with scenarios {
  with_song(two_lines(), () => {
    expect print_after("{right}M{left}Xy").stdout.contains("\nMuted: 2\nThere's no comp yet.")
  })
}

test "M in a new song makes no file" with scenarios {
  with_files([], () => {
    program = open("new.json", "Untitled")
    program.type_text("Mq")
    expect program.wait_for_exit(5s) == 0 and read_file("new.json") is none
  })
}

test "muting is saved by the time that it's shown" with scenarios {
  with_song(two_lines(), () => {
    program = open("song.json", "Two lines")
    press(program, "M", "Take 1, muted")
    program.signal(:kill)
    _ = program.wait_for_exit(10s)
    expect saved_song() == muting(two_lines(), [0])
  })
}
