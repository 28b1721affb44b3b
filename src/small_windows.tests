// Windows that are too small for the table or a form.
import extra/tui
import server/scenarios { read_file_bytes }
import ./app { Cursor }
import ./desk { Desk }
import ./keys { clear, down, end, right }
import ./samples { Sketch, large_song, song_of, two_lines }
import ./scene {
  deny, example, first_ratings, open, press, rescue_file, saved_song, screen, settle, with_example,
  with_song, example_song,
}
import ./table_reader

test "a screen of any size can be drawn" (sketch: Sketch, columns: u8, rows: u8) {
  var desk = Desk(sketch.song(), (Int(columns), Int(rows)))
  _ = desk.press("{end}{right}")
}

type Columns = Int where 1 <= it <= 90
type Rows = Int where 1 <= it <= 18

// Below the title, only the cursor's cell is drawn in reverse.
fn shows_cursor(frame: tui.Frame) -> Bool {
  frame.runs()[1..].any(runs => runs.any(run => run.style.reverse and run.text.char_count() == 3))
}

test "a window shows the cursor's cell, or else says that it's too small and only lets me quit" (
  seed: u64,
  columns: Columns,
  rows: Rows,
  has_banner: Bool,
) {
  song = large_song(seed)
  var desk = Desk(copy song, (columns, rows))
  desk.has_banner = has_banner
  desk.app.move_by(Int(seed % 100), Int(seed % 31))
  frame = desk.frame_after("")
  if shows_cursor(frame) {
    expect not frame.text().contains("Window")
    return
  }

  // It's only refused for want of room, and the words need some room too.
  expect columns < 24 or rows < (if has_banner { 18 } else { 12 })
  expect columns < 16 or frame.text().contains("Window too small")

  // A question, a form or a change to undo may be left from when the window was larger.
  desk.session.resize((80, 24))
  _ = desk.press(["", "x", "X", "n again", "00u"][Int(seed / 7 % 5)])
  before = copy desk.app.sheet.song
  desk.session.resize((columns, rows))
  for code in 4..128 {
    if code == 'q' or code == 0x1a { continue }
    _ = desk.press("{Char(u8(code))}y\r")
    expect desk.app.sheet.song == before
    desk.app.page = none
  }

  _ = desk.press("")
  _ = desk.press("q")
  expect desk.session.has_quit()
}

test "a form shows 12 characters of each value, or else it's hidden and only lets me quit" (
  rows: Rows,
  has_banner: Bool,
  has_mistake: Bool,
) {
  song = two_lines()
  key = each("a", "i", "n", "t", "m", "s", "c")
  var desk = Desk(copy song)
  desk.has_banner = has_banner
  _ = desk.press(key)
  count = (desk.app.form else panic("that key opens a form")).fields.size
  values = List.filled_by(count, number => "<{number}abcdefghi>")
  _ = desk.press(values.map(value => "{clear}{value}").join("\t"))
  if has_mistake { _ = desk.press("\r") }

  typed = copy desk.app.form
  for columns in 16..=62 {
    desk.session.resize((columns, rows + 6))
    screen = desk.press("")
    if values.all(value => screen.contains(value)) {
      expect not screen.contains("Window too small")
    } else {
      expect screen.contains("Window too small") and not screen.contains("<")
      expect columns < 45 or rows + 6 < (if has_banner { 18 } else { 12 })
      _ = desk.press("\t5\r{clear}7\r\x1b")
    }

    expect desk.app.form == typed and desk.app.sheet.song == song
  }
}

test "at each height that's too short, it says so at once, and only q acts" {
  has_banner = each(false, true)
  song = song_of(["5", "5"])
  var desk = Desk(song)
  desk.has_banner = has_banner
  if each(false, true) { _ = desk.press("") }  // Keys may also come before the first frame.
  desk.session.resize((80, each(1..=11)))
  expect desk.press("11q").contains("Window too small")
  expect desk.app.sheet.song == song and desk.session.has_quit()
}

test "the arrows, the edit list and the help still work in a window that's too small" {
  var desk = Desk(example_song(), (80, 11))
  expect desk.press("").contains("Window too small")
  expect desk.press("{down}{down}{right}e").contains("Total 121")
  expect desk.press("\x1b").contains("Window too small")
  expect desk.press("?").contains("Rows are phrases and columns are takes.")
  _ = desk.press("\x1b")
  desk.session.resize((80, 24))
  table_reader.expect_table(desk.frame_after(""), example_song(), Cursor { at: 2, source: 1 })
}

test "a window too short for a phrase says so, and takes no marks until it's larger"
    with scenarios {
  with_example(() => {
    program = open("song.json", "Harbor")
    program.resize(80, 11)
    settle()
    program.type_text("111ph")
    settle()
    expect read_file_bytes("song.json") == example and screen(program).contains("Window too small")

    program.resize(80, 24)
    press(program, "", "Lamps along the")
    program.type_text("1q")
    expect program.wait_for_exit(5s) == 0 and first_ratings("song.json") == [[1, 7], [5, 7], [6, 5]]
  })
}

test "keys stop rating as soon as the banner pushes the phrase out of the window" with scenarios {
  with_song(song_of(["5", "5", "5"]), () => {
    program = open("song.json")
    program.resize(80, 12)
    settle()
    deny(["song.json"])
    press(program, "111", "rescue-1.json")
    settle()
    expect screen(program).contains("Window too small")
    program.type_text("q")
    expect program.wait_for_exit(5s) == 1 and saved_song(rescue_file(1)) == song_of(["1", "5", "5"])
  })
}

test "a form waits unseen in a window that's too narrow for it, and keeps what was typed"
    with scenarios {
  with_example(() => {
    program = open("song.json", "Harbor")
    program.resize(30, 24)
    settle()
    program.type_text("m\t\t\t5\r")
    settle()
    expect read_file_bytes("song.json") == example and screen(program).contains("Window too small")

    program.resize(80, 24)
    press(program, "", "Tempo in bpm              92 ")
    press(program, "x", "Name                      1x ")
    program.resize(30, 24)
    press(program, "", "Window too small")
    program.resize(80, 24)
    press(program, "", "Name                      1x ")
    program.type_text("\rq")
    expect program.wait_for_exit(5s) == 0
    expect (saved_song().takes[0].name, saved_song().takes[0].tempo) == ("1x", 92)
  })
}
