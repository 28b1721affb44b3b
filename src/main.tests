// These tests run the real main on a simulated machine.
import tasks
import server/scenarios { main_host, read_file, read_file_bytes, run_command }
import ./backing_track { lay_example_on_backing }
import ./keys { clear, ctrl_c, down, right }
import ./list_reader { read_list }
import ./reaper { expect_no_project }
import ./samples { song_of, two_lines }
import ./scene {
  example, fill_disk, open, press, replace_song, run_with, saved_song, screen, with_example,
  with_file, with_song,
}
import ./song { Song, Take }

// Runs a scene on a machine with these files and an empty home folder. It's here, and not with the
// other helpers in scene.tests, because only this file can name `main`.
pub fn with_files(files: [(Str, [u8])], settings: [Str] = ["HOME=/home/producer"], scene: fn()) {
  scenarios.run(main, autostart: false, settings: settings, files: files, () => {
    main_host().edit_disk(disk => disk.folders["/home/producer"] = true)
    scene()
  })
}

test "it shows the song in the file, and q prints the edit list" with scenarios {
  with_song(song_of(["7 ."]), () => {
    program = open("song.json")
    expect screen(program).contains("7")
    program.type_text("q")
    expect program.wait_for_exit(5s) == 0 and screen(program).contains("Test: edit list")
  })
}

test "Ctrl-C isn't a success" with scenarios {
  with_song(song_of(["7"]), () => {
    program = open("song.json")
    program.type_text(ctrl_c)
    expect program.wait_for_exit(5s) == 130
  })
}

test "a file that isn't a song is refused, and left alone" with scenarios {
  (contents, reason) = each(
    ("shopping list", "can't read the song"),
    (`{"name":"other"}`, "name"),
    (`{"takes":[{"name":"1"}],"phrases":[{"name":"A","cells":[]}]}`, "a cell for each take"),
    (`{"phrases":[{"name":"A","pin":0,"cells":[]}]}`, "a pin has to name a take"),
    (`{"takes":[{"name":"1"}],"phrases":[{"name":"A","cells":[{"rating":10}]}]}`, "1 to 9"),
    (`{"takes":[{"name":"1","tempo":0}]}`, "tempo"),
    (`{"backing_tempo":0}`, "backing_tempo"),
    (`{"phrases":[{"name":"A","rest":4,"cells":[]}]}`, "a rest needs a backing tempo"),
  )
  with_file(contents, () => {
    ran = run_command("song.json")
    expect ran.exit_code == 1 and ran.stderr.contains(reason)
    expect read_file("song.json") == contents
  })
}

test "it says so if there's no terminal" with scenarios {
  with_song(song_of(["7"]), () => {
    ran = run_command("song.json")
    expect ran.exit_code == 1 and ran.stderr.contains("can't use the terminal")
  })
}

test "Alt-B in a form goes back a word, and what's typed next stays in the form" with scenarios {
  with_song(song_of(["7"]), () => {
    program = open("song.json")
    press(program, "n{clear}Verse end", "Verse end")
    program.type_text("\x1bb2 \rq")
    expect program.wait_for_exit(5s) == 0
    expect saved_song().phrases[0].cells[0].rating == 7
    expect saved_song().phrases[0].name == "Verse 2 end"
  })
}

test "no key with Alt changes the song, or leaves the screen that it's pressed on" with scenarios {
  (keys, shown) = each(("", "add phrase"), ("n", "Length in"), ("x", "Remove"), ("e", "Length 0"))
  with_song(song_of(["7 8", "5 6"]), () => {
    program = open("song.json")
    press(program, keys, shown)
    for code in 32..128 {
      program.type_text("\x1b{Char(u8(code))}")
      _ = tasks.sleep(1s)
      expect saved_song() == song_of(["7 8", "5 6"]) and screen(program).contains(shown)
    }
  })
}

// Opens the song, makes a change that can't be saved, looks at each screen and quits. Returns all
// that was sent to the terminal.
fn output_of_failed_save() -> Text {
  program = open("song.json", "add phrase")
  fill_disk()
  press(program, "7", "NOT SAVED")
  for key in ["n", "m", "s", "c", "x", "X", "e"] {
    press(program, key, "Esc")
    press(program, "\x1b", "add phrase")
    _ = tasks.sleep(1s)
  }

  program.type_text("q")
  expect program.wait_for_exit(5s) == 1
  program.terminal_output()
}

test "a title can't send codes to the terminal when the song is printed" with scenarios {
  with_song(Song { ..song_of(["1"]), title: "\u{9b}2J" }, () => {
    expect not output_of_failed_save().contains("\u{9b}")
  })
}

// Each has a ¶ after it, to tell it from the codes that the program means to send.
const unsafe_codes = find_unsafe_codes()

fn find_unsafe_codes() -> List<Text> {
  var found = List<Text>()
  for code in 0..=0x10ffff {
    if Char.of(u32(code)) is some(char) and char.is_unsafe_to_print() { found.push("{char}¶") }
  }

  found
}

test "no name sends a code to the terminal, and the printed song reads back whole" with scenarios {
  codes = unsafe_codes[10 * each(0..unsafe_codes.size.ceil_div(10))..].first_items(10)
  name = codes.join("")
  var song = Song { ..song_of(["1"]), title: name }
  song.phrases[0].name = name
  song.takes[0] = Take { name, file: name, microphone: name }
  var rated = copy song
  rated.phrases[0].cells[0].rating = 7
  with_song(song, () => {
    output = output_of_failed_save()
    expect codes.all(code => not output.contains(code))

    printed = output[(output.find_bytes(`{"title"`) else panic("it's printed"))..].lines()[0]
    expect json.decode_saved<Song>(printed) == rated
  })
}

test "--print needs no terminal, and fails if there's no edit list" with scenarios {
  with_song(song_of(["9 1", "1 9"]), () => {
    ran = run_command("--print song.json")
    expect ran.exit_code == 0 and ran.stdout.contains("Total 16")
    replace_song(song_of(["9", "."]))
    expect run_command("--print song.json").exit_code == 1
    expect run_command("--print missing.json").stderr.contains("no such file")
  })
}

test "the example song gives the total that README.md shows" with scenarios {
  with_example(() => {
    expect run_command("--print song.json").stdout.contains("Total 121: 129 in ratings, less 8")
  })
}

test "with no backing tempo, the example prints as it always has, and takes no rest"
    with scenarios {
  with_example(() => {
    expect run_command("--print song.json").stdout == """
      Harbor Lights: edit list
      Total 121: 129 in ratings, less 8 for 4 splices

      Phrases  Take  File              In       Out        At  Cost  Begins with
      1-3      3     vox_03.wav  0:04.880  0:20.532  0:00.000        Lamps along the…
      4-6      4     vox_04.wav  0:18.362  0:28.797  0:15.652     1  till you came a…
      7-10     9     vox_09.wav  0:05.500  0:26.370  0:26.087     2  Harbor lights
      11-13    5     vox_05.wav  0:50.907  1:06.559  0:46.957     2  Salt on every w…
      14-16    12    vox_12.wav  1:03.677  1:21.549  1:02.609     3  and never said

      Length 1:20.481

      Worth singing again
        9 call me home
            No take is rated above 5.

      """

    press(open("song.json", "Harbor"), "n\t\t4\r", "A rest needs a backing tempo.")
    expect read_file_bytes("song.json") == example
  })
}

test "--reaper prints a project, and changes no file" with scenarios {
  var song = two_lines()
  (song.takes[1].tempo, song.phrases[0].pin, song.phrases[1].pin) = (125, 0, 1)
  with_song(song, () => {
    ran = run_with("--reaper")
    expect ran.exit_code == 0 and ran.stderr.is_empty()
    expect ran.stdout == """
      <REAPER_PROJECT 0.1
        TEMPO 120 4 4
        <TRACK
          NAME "Comp"
          <ITEM
            NAME "1"
            POSITION 8.000
            LENGTH 4.000
            SOFFS 8.000
            PLAYRATE 1.000000 1
            FADEIN 1 0.005 0
            FADEOUT 1 0.005 0
            <SOURCE WAVE
              FILE "a.wav"
            >
          >
          <ITEM
            NAME "2"
            POSITION 28.000
            LENGTH 4.000
            SOFFS 26.880
            PLAYRATE 0.960000 1
            FADEIN 1 0.005 0
            FADEOUT 1 0.005 0
            <SOURCE WAVE
              FILE "b.wav"
            >
          >
        >
      >

      """
  })
}

test "--reaper puts Check lines on standard error, and still succeeds" with scenarios {
  (keys, offset, warnings): (Text, Str, Str) = each(
    ("", "84.102", ""),
    (
      "{down.repeat(3)}{right.repeat(11)}s1.04\r",
      "1.040",
      "Check take 12: phrase 14 starts at 0:01.040, before phrase 1 is over.\n",
    ),
  )
  with_example(() => {
    lay_example_on_backing(keys)
    ran = run_command("--reaper song.json")
    expect ran.exit_code == 0 and ran.stderr == warnings and not ran.stdout.contains("Check")
    expect ran.stdout.split_text("<ITEM").list()[5].lines()[1..6].map(line => line.trim()) == [
      `NAME "14-16"`,
      "POSITION 93.913",
      "LENGTH 18.261",
      "SOFFS {offset}",
      "PLAYRATE 0.978723 1",
    ]
  })
}

test "--reaper needs an audio file for each chosen take, and --print doesn't" with scenarios {
  var song = two_lines()
  song.takes[1].file = ""
  var pinned = copy song
  pinned.phrases[1].pin = 0
  with_song(song, () => {
    expect_no_project(run_with("--reaper"), "take 2")
    expect run_with("--print").exit_code == 0
    replace_song(pinned)
    expect run_with("--reaper").exit_code == 0
  })
}

test "--reaper needs a song, a backing tempo and an edit list" with scenarios {
  with_example(() => {
    expect_no_project(run_command("--reaper song.json"), "needs a backing tempo")
    replace_song(Song { ..song_of(["9", "."]), backing_tempo: 120 })
    expect_no_project(run_with("--reaper"), "no comp")
    expect_no_project(run_command("--reaper missing.json"), "no such file")
    expect read_file("missing.json") is none
  })
}

test "--reaper with --print is a usage error" with scenarios {
  with_song(two_lines(), () => {
    ran = run_with("--print --reaper")
    expect ran.exit_code == 2 and ran.stdout.is_empty() and ran.stderr.contains("together")
  })
}

test "a take's name sends no code to the terminal, in --reaper's warnings or reasons"
    with scenarios {
  var song = two_lines()
  (song.takes[1].name, song.takes[1].file) = ("\x1b[8m\n{unsafe_codes.join("")}", each("b.wav", ""))
  song.phrases[1].cells[1].cue = 7
  with_song(song, () => {
    errors = run_with("--reaper").stderr
    expect errors.lines().size == 1 and errors.contains("take")
    expect not errors.trim_end().chars.any(char => char.is_unsafe_to_print())
  })
}

test "removing a phrase says that later times may move up, and they do" with scenarios {
  with_example(() => {
    program = open("song.json", "Harbor")
    press(program, "{down}x", "Remove the phrase flicker")
    expect screen(program).contains("It counts as never sung, so later times may move up.")
    program.type_text("yq")
    expect program.wait_for_exit(5s) == 0
    rows = read_list(screen(program)).rows
    expect rows.first_where(row => row.begins_with.starts_with("Salt on"))?.time_in == "0:45.689"
  })
}
