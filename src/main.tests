// These tests run the real main on a simulated machine.
import json
import extra/tui
import server/scenarios { HostProcess, becomes_true, read_file, run_command, start_command }
import server/scenarios { write_file }
import ./samples { song_of }

// Runs a scene on a machine whose song.json has these rows.
fn with_song(rows: [Str], scene: fn()) {
  scenarios.run(main, autostart: false, files: [("song.json", json.encode(song_of(rows)))], scene)
}

fn screen(program: HostProcess) -> Text {
  var pane = tui.Pane.new(80, 24, 0)
  _ = pane.push(program.terminal_output().bytes)
  pane.frame(0).text()
}

// Types the keys, and waits for the screen to show the text.
fn press(program: HostProcess, keys: Str, expected: Str) {
  program.type_text(keys)
  expect becomes_true(5s, () => screen(program).contains(expected))
}

fn open(file: Str, expected: Str = "Test") -> HostProcess {
  program = start_command(file, has_terminal: true)
  press(program, "", expected)
  program
}

test "it shows the song in the file, and q quits" with scenarios {
  with_song(["7 ."], () => {
    program = open("song.json")
    expect screen(program).contains("7")
    program.type_text("q")
    expect program.wait_for_exit(5s) == 0
  })
}

test "Ctrl-C isn't a success" with scenarios {
  with_song(["7"], () => {
    program = open("song.json")
    program.type_text("\x03")
    expect program.wait_for_exit(5s) == 130
  })
}

test "a file that isn't a song is refused, and left alone" with scenarios {
  (contents, reason) = each(
    ("shopping list", "can't read the song"),
    (`{"name":"other"}`, "name"),
    (`{"takes":[{"name":"1"}],"phrases":[{"name":"A","cells":[]}]}`, "a cell for each take"),
    (`{"phrases":[{"name":"A","pin":0,"cells":[]}]}`, "a pin has to name a take"),
    (`{"takes":[{"name":"1"}],"phrases":[{"name":"A","cells":[{"rating":10}]}]}`, "1 to 9"),
    (`{"takes":[{"name":"1","tempo":0}]}`, "tempo"),
  )
  with_song(["7"], () => {
    write_file("song.json", contents)
    ran = run_command("song.json")
    expect ran.exit_code == 1 and ran.stderr.contains(reason)
    expect read_file("song.json") == contents
  })
}

test "it says so if there's no terminal" with scenarios {
  with_song(["7"], () => {
    ran = run_command("song.json")
    expect ran.exit_code == 1 and ran.stderr.contains("can't use the terminal")
  })
}
