// Names come from a file that anyone may have written, so none may send a code to the terminal.
import json
import tasks
import server/scenarios
import ./report { report_of }
import ./samples { song_of, two_lines }
import ./scene { fill_disk, open, press, run_with, with_song }
import ./song { Song, Take }

// Each has a ¶ after it, to tell it from the codes that the program means to send.
const unsafe_codes = find_unsafe_codes()

fn find_unsafe_codes() -> List<Text> {
  var found = List<Text>()
  for code in 0..=0x10ffff {
    if Char.of(u32(code)) is some(char) and char.is_unsafe_to_print() { found.push("{char}¶") }
  }

  found
}

test "a name can't send codes to the terminal" {
  var song = song_of(["1"])
  (song.title, song.phrases[0].name, song.takes[0].name) = ("\x1b[2J", "\x1b[2J", "\x1b[2J")
  if each(false, true) { song.toggle_mute(0) }
  expect not report_of(song).text.contains("\x1b")
}

// Opens the song, makes a change that can't be saved, looks at each screen and quits. Returns all
// that was sent to the terminal.
fn output_of_failed_save() -> Text {
  program = open("song.json", "add phrase")
  fill_disk()
  press(program, "7", "NOT SAVED")
  for key in ["n", "m", "s", "c", "x", "X", "e"] {
    press(program, key, "Esc")
    press(program, "\x1b", "add phrase")
    _ = tasks.sleep(1s)
  }

  program.type_text("q")
  expect program.wait_for_exit(5s) == 1
  program.terminal_output()
}

test "a title can't send codes to the terminal when the song is printed" with scenarios {
  with_song(Song { ..song_of(["1"]), title: "\u{9b}2J" }, () => {
    expect not output_of_failed_save().contains("\u{9b}")
  })
}

test "no name sends a code to the terminal, and the printed song reads back whole" with scenarios {
  codes = unsafe_codes[10 * each(0..unsafe_codes.size.ceil_div(10))..].first_items(10)
  name = codes.join("")
  var song = Song { ..song_of(["1"]), title: name }
  song.phrases[0].name = name
  song.takes[0] = Take { name, file: name, microphone: name }
  var rated = copy song
  rated.phrases[0].cells[0].rating = 7
  with_song(song, () => {
    output = output_of_failed_save()
    expect codes.all(code => not output.contains(code))

    printed = output[(output.find_bytes(`{"title"`) else panic("it's printed"))..].lines()[0]
    expect json.decode_saved<Song>(printed) == rated
  })
}

test "a take's name sends no code to the terminal, in --reaper's warnings or reasons"
    with scenarios {
  var song = two_lines()
  (song.takes[1].name, song.takes[1].file) = ("\x1b[8m\n{unsafe_codes.join("")}", each("b.wav", ""))
  song.phrases[1].cells[1].cue = 7
  with_song(song, () => {
    errors = run_with("--reaper").stderr
    expect errors.lines().size == 1 and errors.contains("take")
    expect not errors.trim_end().chars.any(char => char.is_unsafe_to_print())
  })
}
