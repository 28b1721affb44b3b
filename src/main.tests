// The command line, and starting and quitting.
import server/scenarios { main_host, read_file, run_command }
import ./keys { ctrl_c }
import ./samples { song_of, two_lines }
import ./scene { open, run_with, screen, with_file, with_song }

// Runs a scene on a machine with these files and an empty home folder. It's here, and not with the
// other helpers in scene.tests, because only this file can name `main`.
pub fn with_files(files: [(Str, [u8])], settings: [Str] = ["HOME=/home/producer"], scene: fn()) {
  scenarios.run(main, autostart: false, settings: settings, files: files, () => {
    main_host().edit_disk(disk => disk.folders["/home/producer"] = true)
    scene()
  })
}

test "the program shows the song in the file, and q prints the edit list" with scenarios {
  with_song(song_of(["7 ."]), () => {
    program = open("song.json")
    expect screen(program).contains("7")
    program.type_text("q")
    expect program.wait_for_exit(5s) == 0 and screen(program).contains("Test: edit list")
  })
}

test "Ctrl-C isn't a success" with scenarios {
  with_song(song_of(["7"]), () => {
    program = open("song.json")
    program.type_text(ctrl_c)
    expect program.wait_for_exit(5s) == 130
  })
}

test "a file that isn't a song is refused, and left alone" with scenarios {
  (contents, reason) = each(
    ("shopping list", "can't read the song"),
    (`{"name":"other"}`, "name"),
    (`{"takes":[{"name":"1"}],"phrases":[{"name":"A","cells":[]}]}`, "a cell for each take"),
    (`{"phrases":[{"name":"A","pin":0,"cells":[]}]}`, "a pin has to name a take"),
    (`{"takes":[{"name":"1"}],"phrases":[{"name":"A","cells":[{"rating":10}]}]}`, "1 to 9"),
    (`{"takes":[{"name":"1","tempo":0}]}`, "tempo"),
    (`{"backing_tempo":0}`, "backing_tempo"),
    (`{"phrases":[{"name":"A","rest":4,"cells":[]}]}`, "a rest needs a backing tempo"),
  )
  with_file(contents, () => {
    ran = run_command("song.json")
    expect ran.exit_code == 1 and ran.stderr.contains(reason)
    expect read_file("song.json") == contents
  })
}

test "the program says so if there's no terminal" with scenarios {
  with_song(song_of(["7"]), () => {
    ran = run_command("song.json")
    expect ran.exit_code == 1 and ran.stderr.contains("can't use the terminal")
  })
}

test "--reaper with --print is a usage error" with scenarios {
  with_song(two_lines(), () => {
    ran = run_with("--print --reaper")
    expect ran.exit_code == 2 and ran.stdout.is_empty() and ran.stderr.contains("together")
  })
}

test "naming no file, or two, is a usage error that points to --help" with scenarios {
  with_files([], () => {
    before = main_host().edit_disk(disk => disk.files.keys())
    ran = run_command(each("", "one.json two.json"))
    expect ran.exit_code == 2 and ran.stdout.is_empty() and ran.stderr.contains("--help")
    expect main_host().edit_disk(disk => disk.files.keys()) == before
  })
}

test "--help names both options" with scenarios {
  with_files([], () => {
    ran = run_command("--help")
    expect ran.exit_code == 0 and ran.stdout.contains("--print") and ran.stdout.contains("--reaper")
  })
}
