// Helpers for scenes, which are tests that run the real main on a simulated machine. Its home
// folder starts empty, and the song is in song.json.
import json
import tasks
import extra/tui
import server/scenarios {
  CommandResult, HostProcess, becomes_true, main_host, read_file, run_command, start_command,
  write_file,
}
import ./keys { ctrl_c }
import ./main { with_files }
import ./song { Song }

pub const example: [u8] = embed "../examples/harbor-lights.json"
pub const rescues = "/home/producer/best-take-rescues"

pub fn example_song() -> Song { json.decode_saved<Song>(example) }

pub fn with_song(song: Song, scene: fn()) { with_file(json.encode(song), scene) }

pub fn with_example(scene: fn()) { with_file(example, scene) }

pub fn with_file(contents: [u8], scene: fn()) { with_files([("song.json", contents)], scene) }

pub fn screen(program: HostProcess) -> Text {
  var pane = tui.Pane.new(80, 24, 0)
  _ = pane.push(program.terminal_output().bytes)
  pane.frame(0).text()
}

// Types the keys, and waits for the screen to show the text.
pub fn press(program: HostProcess, keys: Str, expected: Str) {
  program.type_text(keys)
  expect becomes_true(5s, () => screen(program).contains(expected))
}

pub fn open(file: Str, expected: Str = "Test") -> HostProcess {
  program = start_command(file, has_terminal: true)
  press(program, "", expected)
  program
}

// Gives the program time to answer, as there may be nothing on the screen to wait for.
pub fn settle() { _ = tasks.sleep(1s) }

// The ways to tell the program to stop.
pub type Exit = q | ctrl_c | term | hup | int | quit

// Returns the exit code.
pub fn Exit.stop(self, program: HostProcess) -> Int {
  match self {
    :q => program.type_text("q")
    :ctrl_c => program.type_text(ctrl_c)
    :term => program.signal(:term)
    :hup => program.signal(:hup)
    :int => program.signal(:int)
    :quit => program.signal(:quit)
  }

  program.wait_for_exit(10s) else panic("it stops")
}

// Opens the song, types these keys and quits. Returns what --print then gives.
pub fn print_after(keys: Str) -> CommandResult {
  program = open("song.json", "add phrase")
  program.type_text("{keys}q")
  expect program.wait_for_exit(5s) == 0
  run_command("--print song.json")
}

// Runs the program with this option, and checks that it leaves the song's file alone.
pub fn run_with(option: Str) -> CommandResult {
  before = read_file("song.json")
  ran = run_command("{option} song.json")
  expect read_file("song.json") == before
  ran
}

pub fn replace_song(song: Song) { write_file("song.json", json.encode(song)) }

pub fn saved_song(path: Str = "song.json") -> Song {
  json.decode_saved<Song>(read_file(path) else panic("it's missing"))
}

// The ratings of the first three phrases, in takes 1 and 2.
pub fn first_ratings(path: Str) -> List<List<Int>> {
  saved_song(path).phrases[..3]
    .map(phrase => phrase.cells[..2].map(cell => Int(cell.rating else 0)))
}

pub fn rescue_file(number: Int) -> Text { "{rescues}/rescue-{number}.json" }

// The number of the rescue file that the screen names.
pub fn named_rescue(shown: Str) -> Int? {
  (try shown.cut_text("best-take-rescues/rescue-").1).cut('.').0.to_int()
}

pub fn has_folder(path: Str) -> Bool { main_host().edit_disk(disk => disk.is_folder(path)) }

pub fn deny(paths: [Text]) { main_host().edit_disk(disk => disk.denied = copy paths) }

pub fn fill_disk() { main_host().edit_disk(disk => disk.free_bytes = 0) }
