import server/scenarios { CommandResult, read_file, run_command }
import ./backing_track { lay_example_on_backing }
import ./keys { down, right }
import ./list_reader { read_list, read_time }
import ./model
import ./samples { Sketch, song_of, two_lines }
import ./scene { replace_song, run_with, with_example, with_song }
import ./report

pub fn text_of(song: Song) -> Text { of_sheet(Sheet(song)).text() }

pub fn reasons_of(song: Song) -> List<Text> {
  _ = of_sheet(Sheet(song)) catch e { return e.reasons }
  []
}

pub fn expect_no_project(ran: CommandResult, reason: Str) {
  expect ran.exit_code == 1 and ran.stdout.is_empty() and ran.stderr.contains(reason)
}

test "the tempo has no trailing zeros after a point" {
  (tempo, text): (Tempo, Str) = each((100, "100"), (92.5, "92.5"), (92.05, "92.05"))
  expect text_of(Song { ..two_lines(), backing_tempo: tempo }).contains("\n  TEMPO {text} 4 4\n")
}

test "a length is divided by the unrounded speed, and a half is rounded upward" {
  var song = Song { ..two_lines(), backing_tempo: 1 }
  (song.takes[0].tempo, song.phrases[0].beats) = (128, 10_000)
  expect text_of(song).contains("LENGTH 600000.000\n      SOFFS 7.500\n      PLAYRATE 0.007813 1")

  song = Song { ..two_lines(), backing_tempo: 240 }
  song.phrases[0].beats = 0.01
  expect text_of(song).contains("LENGTH 0.003")
}

test "there's no project without an edit list, and the list's own reason is given" {
  expect reasons_of(Song { backing_tempo: 120 }) == ["There are no phrases yet."]

  var song = two_lines()
  (song.phrases[0].is_held, song.phrases[1].cells[0].cue) = (true, 7)
  expect reasons_of(song)
    == ["In take 1, phrase 1 would start at 0:08.000 and end at 0:07.000. Correct the start times."]
  song.insert_phrase(2, "Unsung", 8)
  expect reasons_of(song) == ["There's no comp yet."]
}

test "each chosen take whose file can't be named is refused, once, and no other take is" {
  file =
    each("", " ", "\u{a0}", `a"b.wav`, "a\n>", "a\t", "\x7f", "a\u{9b}", "\u{202e}a", "a\u{2028}")
  var song = two_lines()
  song.takes[1].file = file
  expect reasons_of(song).map(reason => reason.contains("take 2")) == [true]
  song.phrases[1].pin = 0
  expect reasons_of(song).is_empty()
  song.takes[0].file = file
  expect reasons_of(song).map(reason => reason.contains("take 1")) == [true]
  song.phrases[1].pin = none
  expect reasons_of(song).size == 2
}

test "an audio file that can be named in a project is named just as it is" {
  var song = two_lines()
  song.takes[0].file = each(`C:\it's <1> {a}.flac`, " 港の灯.wav ")
  expect text_of(song).contains("\n        FILE \"{song.takes[0].file}\"\n")
}

// What follows this word on each line that starts with it.
fn values(project: Str, word: Str) -> List<Text> {
  project.lines().filter_map(line => line.trim().strip_prefix("{word} ").map(value => Text(value)))
}

fn with_places(number: Int, places: Size) -> Text {
  digits = number.zero_pad(places + 1)
  "{digits[..digits.size - places]}.{digits[digits.size - places..]}"
}

test "the printed project has just the printed list's clips, at its places" (
  sketch: Sketch,
  tempo: Tempo,
) {
  song = Song { ..sketch.song(), backing_tempo: tempo }
  list = report.of_sheet(Sheet(song))
  expect reasons_of(song).is_empty() == list.is_usable
  if not list.is_usable { return }

  project = text_of(song)
  rows = read_list(list.text).rows
  expect project.count("<ITEM") == rows.size
  for index, row in rows {
    source =
      song.takes.find_where(other => other.name == row.take_name) else panic("it names a take")
    recorded = read_time(row.time_out) - read_time(row.time_in)
    length = model.nearest(recorded * song.takes[source].tempo.units, tempo.units)
    rate = model.speed_of(song, source, tempo, 1_000_000)
    expect values(project, "NAME")[index + 1] == "\"{row.phrases}\""
    expect values(project, "POSITION")[index] == with_places(read_time(row.at), 3)
    expect values(project, "LENGTH")[index] == with_places(length, 3)
    expect values(project, "SOFFS")[index] == with_places(read_time(row.time_in), 3)
    expect values(project, "PLAYRATE")[index] == "{with_places(rate, 6)} 1"
    expect values(project, "FILE")[index] == "\"{row.file}\""
  }
}

test "no item runs into the next, but for a start time inside a held note" (
  sketch: Sketch,
  tempo: Tempo,
) {
  song = Song { ..sketch.song(), backing_tempo: tempo }
  project = of_sheet(Sheet(song)) catch _ { return }
  for index, next in project.items[1..] {
    item = project.items[index]
    inside = song.phrases[item.clip.first + 1..item.clip.end]
    if inside.any(phrase => phrase.cells[item.clip.source].cue is not none) { continue }

    // In and Out may each be half a millisecond out, which the speed then stretches. So may the
    // length and the two positions.
    rounding = song.takes[item.clip.source].tempo.units.ceil_div(tempo.units) + 1
    expect item.position + item.length <= next.position + rounding
  }
}

test "--reaper prints a project, and changes no file" with scenarios {
  var song = two_lines()
  (song.takes[1].tempo, song.phrases[0].pin, song.phrases[1].pin) = (125, 0, 1)
  with_song(song, () => {
    ran = run_with("--reaper")
    expect ran.exit_code == 0 and ran.stderr.is_empty()
    expect ran.stdout == """
      <REAPER_PROJECT 0.1
        TEMPO 120 4 4
        <TRACK
          NAME "Comp"
          <ITEM
            NAME "1"
            POSITION 8.000
            LENGTH 4.000
            SOFFS 8.000
            PLAYRATE 1.000000 1
            FADEIN 1 0.005 0
            FADEOUT 1 0.005 0
            <SOURCE WAVE
              FILE "a.wav"
            >
          >
          <ITEM
            NAME "2"
            POSITION 28.000
            LENGTH 4.000
            SOFFS 26.880
            PLAYRATE 0.960000 1
            FADEIN 1 0.005 0
            FADEOUT 1 0.005 0
            <SOURCE WAVE
              FILE "b.wav"
            >
          >
        >
      >

      """
  })
}

test "--reaper puts Check lines on standard error, and still succeeds" with scenarios {
  (keys, offset, warnings): (Text, Str, Str) = each(
    ("", "84.102", ""),
    (
      "{down.repeat(3)}{right.repeat(11)}s1.04\r",
      "1.040",
      "Check take 12: phrase 14 starts at 0:01.040, before phrase 1 is over.\n",
    ),
  )
  with_example(() => {
    lay_example_on_backing(keys)
    ran = run_command("--reaper song.json")
    expect ran.exit_code == 0 and ran.stderr == warnings and not ran.stdout.contains("Check")
    expect ran.stdout.split_text("<ITEM").list()[5].lines()[1..6].map(line => line.trim()) == [
      `NAME "14-16"`,
      "POSITION 93.913",
      "LENGTH 18.261",
      "SOFFS {offset}",
      "PLAYRATE 0.978723 1",
    ]
  })
}

test "--reaper needs an audio file for each chosen take, and --print doesn't" with scenarios {
  var song = two_lines()
  song.takes[1].file = ""
  var pinned = copy song
  pinned.phrases[1].pin = 0
  with_song(song, () => {
    expect_no_project(run_with("--reaper"), "take 2")
    expect run_with("--print").exit_code == 0
    replace_song(pinned)
    expect run_with("--reaper").exit_code == 0
  })
}

test "--reaper needs a song, a backing tempo and an edit list" with scenarios {
  with_example(() => {
    expect_no_project(run_command("--reaper song.json"), "needs a backing tempo")
    replace_song(Song { ..song_of(["9", "."]), backing_tempo: 120 })
    expect_no_project(run_with("--reaper"), "no comp")
    expect_no_project(run_command("--reaper missing.json"), "no such file")
    expect read_file("missing.json") is none
  })
}
