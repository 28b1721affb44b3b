// Saving, as the producer sees it. song_file.tests and rescue.tests put a single save through a
// failing disk.
import json
import tasks
import server/scenarios {
  HostProcess, becomes_true, main_host, read_file, read_file_bytes, remove_file, run_command,
  write_file,
}
import ./keys { ctrl_c, down, right }
import ./list_reader { check_lines }
import ./main { with_files }
import ./samples { song_of }
import ./scene {
  Exit, deny, example, fill_disk, first_ratings, has_folder, named_rescue, open, press, rescue_file,
  rescues, saved_song, screen, with_example, with_song,
}
import ./song { Rating, Song }

test "a change is saved by the time that it's shown, however the program ends" with scenarios {
  with_song(song_of(["1 1", "1 1"]), () => {
    program = open("song.json")
    press(program, "ph78", "[8]")
    program.signal(each(:kill, :term, :hup))
    _ = program.wait_for_exit(10s)
    expect saved_song() == song_of(["7* 1 ~", "8 1"])
  })
}

test "an undo is saved too, even if q comes straight after it" with scenarios {
  with_song(song_of(["1", "1"]), () => {
    program = open("song.json")
    program.type_text("78uq")
    expect program.wait_for_exit(5s) == 0 and saved_song() == song_of(["7", "1"])
  })
}

test "a slip on x or X loses no ratings, though undo ends with the program" with scenarios {
  with_song(song_of(["7 8", "5 6"]), () => {
    program = open("song.json")
    press(program, each("x", "X"), "Remove")
    program.signal(:hup)
    _ = program.wait_for_exit(10s)
    expect saved_song() == song_of(["7 8", "5 6"])
  })
}

test "just looking makes no file" with scenarios {
  with_files([], () => {
    program = open("new.json", "Untitled")
    program.type_text("q")
    expect program.wait_for_exit(5s) == 0 and read_file("new.json") is none
  })
}

test "of two copies that change the song at once, one saves and the other says so" with scenarios {
  with_song(song_of(["1"]), () => {
    programs = [open("song.json"), open("song.json")]
    programs[0].type_text("7")
    programs[1].type_text("8")
    expect becomes_true(5s, () => programs.any(program => screen(program).contains("NOT SAVED")))

    loser = if saved_song() == song_of(["7"]) { 1 } else { 0 }
    for program in programs { program.type_text("q") }
    expect programs[loser].wait_for_exit(5s) == 1 and programs[1 - loser].wait_for_exit(5s) == 0
    expect saved_song(rescue_file(1)) == song_of(["{7 + loser}"])
    expect saved_song() == song_of(["{8 - loser}"])
  })
}

test "a full disk is reported, and the song is saved once there's room" with scenarios {
  with_song(song_of(["1"]), () => {
    program = open("song.json")
    fill_disk()
    press(program, "7", "NOT SAVED")
    expect saved_song() == song_of(["1"])

    main_host().edit_disk(disk => disk.free_bytes = 1 << 20)
    expect becomes_true(5s, () => not screen(program).contains("NOT SAVED"))
    expect saved_song() == song_of(["7"])
  })
}

test "a change that can't be saved is printed, however the program is told to stop" with scenarios {
  with_song(song_of(["1"]), () => {
    program = open("song.json")
    fill_disk()
    press(program, "7", "NOT SAVED")
    (exit, exit_code): (Exit, Int) = each((:q, 1), (:ctrl_c, 1), (:term, 143), (:hup, 129))
    expect exit.stop(program) == exit_code
    expect program.terminal_output().contains(json.encode(song_of(["7"])))
    expect saved_song() == song_of(["1"])
  })
}

// When a save fails, and the song goes to a rescue file.

// Opens the example twice, and rates in both. Returns the copy that couldn't save.
fn second_copy_of_example() -> HostProcess {
  (first, second) = (open("song.json", "Harbor"), open("song.json", "Harbor"))
  press(first, "1", "flicker in the rain: from")
  press(second, "{right}234", "till you came again: from")
  expect screen(second).contains("NOT SAVED: another program has changed the file")
  second
}

test "ratings made under NOT SAVED outlast a kill or a closed terminal" with scenarios {
  with_example(() => {
    program = second_copy_of_example()
    expect named_rescue(screen(program)) == 1
    program.signal(each(:kill, :hup))
    _ = program.wait_for_exit(10s)
    expect first_ratings("song.json") == [[1, 7], [5, 7], [6, 5]]
    expect first_ratings(rescue_file(1)) == [[6, 2], [5, 3], [6, 4]]
    expect run_command("--print {rescue_file(1)}").stdout.contains("Total 121")
  })
}

test "quitting names the rescue file in place of the JSON, and leaves earlier ones" with scenarios {
  with_example(() => {
    second_copy_of_example().signal(:kill)
    earlier = read_file(rescue_file(1))
    write_file("song.json", example)
    program = second_copy_of_example()
    program.type_text(each("q", ctrl_c))
    expect program.wait_for_exit(5s) == 1 and program.terminal_output().contains(rescue_file(2))
    expect not program.terminal_output().contains(`"title"`)
    expect read_file(rescue_file(1)) == earlier and read_file(rescue_file(2)) == earlier
  })
}

fn expect_no_rescue(program: HostProcess, song: Song) {
  expect screen(program).contains("no rescue file") and named_rescue(screen(program)) is none
  program.type_text("q")
  expect program.wait_for_exit(5s) == 1 and program.terminal_output().contains(json.encode(song))
}

test "with no home folder, the banner says so and quitting prints the song" with scenarios {
  settings: List<Str> = each([], ["HOME="], ["HOME=/home/nobody"])
  with_files([("song.json", json.encode(song_of(["1"])).bytes)], settings, () => {
    program = open("song.json")
    deny(["song.json"])
    press(program, "7", "NOT SAVED")
    expect_no_rescue(program, song_of(["7"]))
    expect not has_folder("/home/nobody")
  })
}

test "a rescue file isn't named once it lacks the latest change" with scenarios {
  with_song(song_of(["1"]), () => {
    program = open("song.json")
    deny(["song.json"])
    press(program, "7", "rescue-1.json")
    fill_disk()
    press(program, "8", "[8]")
    expect_no_rescue(program, song_of(["8"]))
    expect saved_song(rescue_file(1)) == song_of(["7"])
  })
}

test "a rescue file opens like any song, and what's changed in it isn't replaced" with scenarios {
  with_song(song_of(["1"]), () => {
    program = open("song.json")
    deny(["song.json"])
    press(program, "7", "rescue-1.json")
    press(open(rescue_file(1), "[7]"), "9", "[9]")
    (keys, rating) = each(("", "7"), ("8", "8"))
    press(program, keys, "rescue-2.json")
    expect saved_song(rescue_file(1)) == song_of(["9"])
      and saved_song(rescue_file(2)) == song_of([rating])
  })
}

test "once a save works again, the rescue file is left as it was" with scenarios {
  with_song(song_of(["1"]), () => {
    program = open("song.json")
    deny(["song.json"])
    press(program, "7", "rescue-1.json")
    deny([])
    program.type_text("8q")
    expect program.wait_for_exit(5s) == 0 and saved_song() == song_of(["8"])
    expect saved_song(rescue_file(1)) == song_of(["7"])
  })
}

test "an ordinary session makes no folder, and gives no warning" with scenarios {
  with_example(() => {
    program = open("song.json", "Harbor")
    program.type_text("1q")
    expect program.wait_for_exit(5s) == 0 and check_lines(screen(program)).is_empty()
    expect not has_folder(rescues)
  })
}

type Which = Int where 0 <= it <= 1
type Mishap = rate(Which, Rating) | reach_song(Bool) | reach_rescues(Bool) | wait_for_retry
type Mishaps = List<Mishap> where it.size <= 10

test "a rating is on the disk, unless the screen says that nothing could be written" (
  mishaps: Mishaps,
) with scenarios {
  with_song(song_of(["1"]), () => {
    programs = [open("song.json"), open("song.json")]
    var rated: [Rating?; 2] = [none, none], numbers: [Int?; 2] = [none, none]
    var denied: [Text; 2] = ["", ""], could_rescue = true
    for mishap in mishaps {
      match mishap {
        :rate(which, rating) => {
          press(programs[which], "{rating}", "[{rating}]")
          if rating != (rated[which] else 1) { rated[which] = rating }
        }
        :reach_song(can) => denied[0] = if can { "" } else { "song.json" }
        :reach_rescues(can) => denied[1] = if can { "" } else { rescues }
        :wait_for_retry => {
          _ = tasks.sleep(3s)
          could_rescue = true
        }
      }

      if not denied[1].is_empty() { could_rescue = false }

      shown = programs.map(program => screen(program))
      deny(denied.filter(path => not path.is_empty()))
      for which in 0..2 {
        song = song_of(["{rated[which] else continue}"])
        if not shown[which].contains("NOT SAVED") {
          expect saved_song() == song
        } else if named_rescue(shown[which]) is some(number) {
          expect saved_song(rescue_file(number)) == song
          expect (numbers[which] else number) == number and numbers[1 - which] != number
          numbers[which] = number
        } else {
          expect shown[which].contains("no rescue file") and not could_rescue
        }
      }
    }
  })
}

// When another program changes the song's file.

const album_song = "album/song.json"

// Opens the example in a folder of its own, and rates three phrases.
fn with_rated_example(scene: fn(HostProcess)) {
  with_files([(album_song, example)], () => {
    program = open(album_song, "Harbor")
    press(program, "123", "till you came again: from")
    scene(program)
  })
}

const three_ratings: List<List<Int>> = [[1, 7], [2, 7], [3, 5]]

test "ratings are rescued if the file is replaced, cut short or loses its folder after them"
    with scenarios {
  contents: List<u8>? = each(copy example, copy example[..300], none)
  (waits, key) = each((true, "q"), (false, "q"), (false, ctrl_c))
  with_rated_example(program => {
    if contents is some(bytes) {
      write_file(album_song, bytes)
    } else {
      remove_file(album_song)
      main_host().edit_disk(disk => { _ = disk.folders.swap_remove("album") })
    }

    if waits {
      press(program, "", "NOT SAVED")
      expect named_rescue(screen(program)) == 1 and first_ratings(rescue_file(1)) == three_ratings
    }

    program.type_text(key)
    expect program.wait_for_exit(5s) == 1 and program.terminal_output().contains(rescue_file(1))
    expect first_ratings(rescue_file(1)) == three_ratings
    expect read_file_bytes(album_song) == contents
  })
}

test "a replaced file is noticed behind a form, a question or a page, and so is its return"
    with scenarios {
  with_rated_example(program => {
    press(program, each("m", "x", "e"), "Esc")
    mine = read_file(album_song) else panic("it's saved")
    write_file(album_song, example)
    press(program, "", "rescue-1.json")
    write_file(album_song, mine)
    expect becomes_true(5s, () => not screen(program).contains("NOT SAVED"))
  })
}

test "even a newline that's added to the file is kept, and saving works again once it's gone"
    with scenarios {
  with_example(() => {
    program = open("song.json", "Harbor")
    press(program, "1", "flicker in the rain: from")
    mine = read_file("song.json") else panic("it's saved")
    write_file("song.json", mine + "\n")
    press(program, "", "NOT SAVED")
    expect named_rescue(screen(program)) == 1 and read_file("song.json") == mine + "\n"

    write_file("song.json", mine)
    expect becomes_true(5s, () => not screen(program).contains("NOT SAVED"))
    expect Exit.q.stop(program) == 0
    paths = main_host().edit_disk(disk => disk.files.keys())
    expect paths.filter(path => path.starts_with(rescues)) == [rescue_file(1)]
  })
}

test "a file that's removed after the last change is made again" with scenarios {
  with_rated_example(program => {
    remove_file(album_song)
    if each(false, true) {
      expect becomes_true(5s, () => read_file(album_song) is not none)
    }

    program.type_text("q")
    expect program.wait_for_exit(5s) == 0 and first_ratings(album_song) == three_ratings
    expect not has_folder(rescues)
  })
}

test "a run that has changed nothing writes nothing, whatever becomes of the file" with scenarios {
  contents: List<u8>? = each(copy example[..300], none)
  with_example(() => {
    program = open("song.json", "Harbor")
    press(program, "{down}m\ru", "nothing to undo")
    if contents is some(bytes) { write_file("song.json", bytes) } else { remove_file("song.json") }
    _ = tasks.sleep(5s)
    expect not screen(program).contains("NOT SAVED")
    program.type_text("q")
    expect program.wait_for_exit(5s) == 0 and read_file_bytes("song.json") == contents
    expect not has_folder(rescues)
  })
}

// What the producer does, and what another program does to the song's file.
type Event = rate(Rating) | undo | overwrite(Damage) | remove | wait
type Damage = another_song | cut_short | emptied
type Events = List<Event> where it.size <= 8

fn Damage.contents(self) -> Text {
  match self {
    :another_song => json.encode(Song { ..song_of(["1"]), title: "Older" })
    :cut_short => json.encode(song_of(["1"])).first_bytes(20)
    :emptied => ""
  }
}

// `mine` is the song, once the run has changed it. `theirs` is what another program has left in the
// file, if anything.
fn expect_nothing_lost(program: HostProcess, mine: Song?, theirs: Text?) {
  if theirs is not none { expect read_file("song.json") == theirs }
  rescue = named_rescue(screen(program).replace("\n", ""))
  expect (rescue is not none) == (mine is not none and theirs is not none)
  if mine is none {
    expect not has_folder(rescues)
  } else {
    expect saved_song(rescue.map(number => rescue_file(number)) else "song.json") == mine
  }
}

test "whenever the file is changed, both versions are on the disk after 5 s, and after any exit" (
  events: Events,
  exit: Exit,
) with scenarios {
  with_song(song_of(["1"]), () => {
    program = open("song.json")
    var ratings: List<Rating> = [1], mine: Song? = none, theirs: Text? = none
    for event in events {
      match event {
        :rate(rating) => if ratings.last() != rating {
          ratings.push(rating)
          press(program, "{rating}", "[{rating}]")
          mine = song_of(["{rating}"])
        }
        :undo => if ratings is [.., earlier, _] {
          press(program, "u", "[{earlier}]")
          mine = song_of(["{earlier}"])
          ratings.truncate(ratings.size - 1)
        }
        :overwrite(damage) => {
          write_file("song.json", damage.contents())
          theirs = damage.contents()
        }
        :remove => {
          remove_file("song.json")
          theirs = none
        }
        :wait => {
          _ = tasks.sleep(5s)
          expect_nothing_lost(program, mine, theirs)
        }
      }
    }

    _ = exit.stop(program)
    expect_nothing_lost(program, mine, theirs)
  })
}
