// The backing track: its tempo, the rests, and the edit list that's laid on it. reaper.tests has
// the project that's made of that list.
import json
import server/scenarios { read_file, run_command }
import ./desk { Desk, body }
import ./keys { backing_of_92, clear, ctrl_c, down, right, up }
import ./list_reader { read_list }
import ./report { report_of }
import ./samples { song_of, two_lines }
import ./scene { open, press, with_example, with_song }
import ./song { Song, Take }

test "the last fields of the forms set the backing tempo and the rests" {
  var desk = Desk(song_of(["5"]))
  expect desk.press("c").contains("Backing tempo")
  expect desk.press("\t\t\t\t\t92.5\rn").contains("Rest before, in beats")
  _ = desk.press("\t\t10000\raB\t\t0.01\raC\r")
  expect desk.app.sheet.song.backing_tempo == 92.5
  expect desk.app.sheet.song.phrases.map(phrase => phrase.rest) == [10_000, 0.01, none]
}

test "the backing tempo can't be blanked until each rest is blank or 0" {
  blank_tempo = "c\t\t\t\t\t{clear}\r"
  var desk = Desk(two_lines())
  expect desk.press(blank_tempo).contains("The rest before phrase 1 needs a backing tempo.")
  expect desk.app.sheet.song == two_lines() and desk.session.focused_name() == "field 5"
  _ = desk.press("\x1b")
  expect desk.press("n\t\t{clear}\r{blank_tempo}").contains("The rest before phrase 2 needs")
  _ = desk.press("\x1b")
  _ = desk.press("{down}n\t\t{clear}0\r{blank_tempo}")
  expect desk.app.form is none and desk.app.sheet.song.backing_tempo is none
}

test "the file doesn't change if the backing tempo is blanked under a rest" with scenarios {
  with_song(two_lines(), () => {
    program = open("song.json", "Two lines")
    press(program, "c!\t\t\t\t\t{clear}\r", "needs a backing tempo")
    program.type_text(ctrl_c)
    expect program.wait_for_exit(5s) == 130 and read_file("song.json") == json.encode(two_lines())
  })
}

test "a rest is shown before its phrase's name, however narrow the column is" {
  var song = two_lines()
  song.phrases[1].rest = 9999.99
  var desk = Desk(song)
  expect body(desk.press(""), 2).map(line => Text(line[..20]))
    == ["  1 (16) Verse      ", "  2 (9999.99) Chorus"]
  desk.session.resize((30, 24))
  expect desk.press("").contains("  2 (9999.99) C… ")
}

test "with a backing tempo, each clip has its place on the backing track, and a speed" {
  expect report_of(two_lines()).text == """
    Two lines: edit list
    Total 17: 17 in ratings, less 0 for 1 splice

    Phrases  Take  File         In       Out        At    Speed  Cost  Begins with
    1        1     a.wav  0:08.000  0:12.000  0:08.000  100.00%        Verse
    2        2     b.wav  0:28.000  0:32.000  0:28.000  100.00%     0  Chorus

    Length 0:32.000

    Nothing needs singing again.
    """
}

test "a half is rounded upward in At, Speed and Length, and only once" {
  var song = Song { ..song_of(["9", "9"]), backing_tempo: 240 }
  song.takes[0].tempo = 204.8
  for edit phrase in song.phrases { (phrase.rest, phrase.beats) = (0.01, 0.01) }
  song.phrases[1].beats = 0.02
  text = report_of(song).text
  expect text.contains("0:00.003  117.19%") and text.contains("0:00.008  117.19%")
  expect text.contains("Length 0:00.013")

  (song.backing_tempo, song.takes[0].tempo) = (200.01, 200)
  expect report_of(song).text.contains("100.01%")
}

test "the opening words give way to the speed, so that a row fits, but no figure does" {
  var song = two_lines()
  (song.takes[0].file, song.phrases[0].name) = ("vox_01.wav", "Lamps along the quay")
  var desk = Desk(song)
  expect desk.press("e").contains("0:08.000  100.00%        Lamps …\n2 ")
  desk.session.resize((100, 24))
  expect desk.press("qe").contains("100.00%        Lamps along the…")
  desk.session.resize((each(40..=72), 24))
  screen = desk.press("qe")
  expect screen.count("100.00%") == 2 and screen.contains("Cost")
}

// The edit list after these keys: its total and splices, its rows and its length. It has to have no
// Check line, and no phrase to sing again.
fn Desk.list_after(edit self, keys: Str) -> List<Text> {
  _ = @press(keys)
  screen = @press("e")
  _ = @press("q")

  list = read_list(screen)
  expect list.checks.is_empty() and screen.contains("Nothing needs singing again.")
  ["{list.total}: {list.splices}"] + list.rows.map(row => row.words()) + ["Length {list.length}"]
}

const two_clips_of_take_1: List<Text> = [
  "16: 0",
  "1 1 a.wav 0:08.000 0:12.000 0:08.000 100.00% Verse",
  "2 1 a.wav 0:28.000 0:32.000 0:28.000 100.00% Chorus",
  "Length 0:32.000",
]

test "a rest begins a clip, whether or not there's a splice in it" {
  var desk = Desk(two_lines())
  expect desk.list_after("") == [
    "17: 1",
    "1 1 a.wav 0:08.000 0:12.000 0:08.000 100.00% Verse",
    "2 2 b.wav 0:28.000 0:32.000 0:28.000 100.00% 0 Chorus",
    "Length 0:32.000",
  ]
  expect desk.list_after("{down}{right}7") == two_clips_of_take_1
}

test "another microphone still costs in a rest, and a note that's held through one isn't cut" {
  var desk = Desk(two_lines())
  expect desk.list_after("{right}m\t\tSM7\r") == two_clips_of_take_1
  expect desk.list_after("uh")
    == ["16: 0", "1-2 1 a.wav 0:08.000 0:32.000 0:08.000 100.00% Verse", "Length 0:32.000"]
}

test "a take at another tempo has its own times and speed, but the same place" {
  var desk = Desk(two_lines())
  expect desk.list_after("p{right}m\t\t\t{clear}125\r{down}p") == [
    "12: 1",
    "1 1 a.wav 0:08.000 0:12.000 0:08.000 100.00% Verse",
    "2 2 b.wav 0:26.880 0:30.720 0:28.000 96.00% 5 Chorus",
    "Length 0:32.000",
  ]
}

test "a start time begins a clip that's put back on its beat, unless a note is held into it" {
  var desk = Desk(two_lines())
  expect desk.list_after("{down}n\t\t{clear}0\r")
    == ["16: 0", "1-2 1 a.wav 0:08.000 0:16.000 0:08.000 100.00% Verse", "Length 0:16.000"]
  expect desk.list_after("s0:12.3\r") == [
    "16: 0",
    "1 1 a.wav 0:08.000 0:12.000 0:08.000 100.00% Verse",
    "2 1 a.wav 0:12.300 0:16.300 0:12.000 100.00% Chorus",
    "Length 0:16.000",
  ]
  expect desk.list_after("s{clear}0:11.8\r") == [
    "16: 0",
    "1 1 a.wav 0:08.000 0:11.800 0:08.000 100.00% Verse",
    "2 1 a.wav 0:11.800 0:15.800 0:12.000 100.00% Chorus",
    "Length 0:16.000",
  ]
  expect desk.list_after("s{clear}0:12.3\r{up}h")
    == ["16: 0", "1-2 1 a.wav 0:08.000 0:16.300 0:08.000 100.00% Verse", "Length 0:16.000"]
}

test "removing the first phrase keeps the intro if the next has no rest, and undo parts them" {
  var desk = Desk(two_lines())
  expect desk.list_after("xy")
    == ["8: 0", "1 2 b.wav 0:16.000 0:20.000 0:16.000 100.00% Chorus", "Length 0:20.000"]
  expect desk.list_after("u{down}n\t\t{clear}0\r{up}xy")
    == ["8: 0", "1 2 b.wav 0:08.000 0:12.000 0:08.000 100.00% Chorus", "Length 0:12.000"]
  _ = desk.press("u")
  expect desk.app.sheet.song.phrases.map(phrase => (phrase.name, phrase.rest else 0))
    == [("Verse", 16), ("Chorus", 0)]
}

// Gives the example a backing tempo, an intro and a gap, and then types these keys and quits.
pub fn lay_example_on_backing(keys: Str = "") {
  program = open("song.json", "Harbor")
  program.type_text("{backing_of_92}n\t\t16\r{down.repeat(10)}n\t\t32\r{keys}q")
  expect program.wait_for_exit(5s) == 0
}

test "the example is laid on a backing track" with scenarios {
  with_example(() => {
    lay_example_on_backing()
    expect run_command("--print song.json").stdout.contains("""
      Total 122: 129 in ratings, less 7 for 4 splices

      Phrases  Take  File              In       Out        At    Speed  Cost  Begins with
      1-3      3     vox_03.wav  0:04.880  0:20.532  0:10.435  100.00%        Lamps along the…
      4-6      4     vox_04.wav  0:18.362  0:28.797  0:26.087  100.00%     1  till you came a…
      7-10     9     vox_09.wav  0:05.500  0:26.370  0:36.522  100.00%     2  Harbor lights
      11-13    5     vox_05.wav  1:11.776  1:27.428  1:18.261  100.00%     1  Salt on every w…
      14-16    12    vox_12.wav  1:24.102  1:41.974  1:33.913   97.87%     3  and never said

      Length 1:52.174

      Worth singing again
      """)
  })
}
