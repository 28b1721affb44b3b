import system { FakeDisk }
import ./samples { Sketch, song_of, two_lines }
import ./song { Rating }

with Fs, Disk, FileInfo, FileControl = FakeDisk.new()

fn reopened() -> Song { open("song.json").1 }

test "a song reads back as it was saved" (sketch: Sketch) {
  run_as_written()  // The tests below are the ones about a failing disk.
  var file = open("song.json").0
  file.save(sketch.song())
  expect reopened() == sketch.song()
}

test "a backing tempo and rests are saved, and a song with neither doesn't mention them" {
  var file = open("song.json").0
  file.save(two_lines())
  expect reopened() == two_lines()
  file.save(song_of(["1"]))
  expect not io.read_text("song.json").contains(each("rest", "backing"))
}

test "muting is saved, and once it's taken back, the file is as it was before takes could be muted" {
  var file = open("song.json").0, song = song_of(["1"])
  song.toggle_mute(0)
  file.save(song)
  expect reopened().takes[0].is_muted()

  song.toggle_mute(0)
  file.save(song)
  expect io.read_text("song.json")
    .words()
    .list()
    .join("")
    .contains(`"takes":[{"name":"1","file":"","microphone":"","tempo":120.00}]`)
}

test "a save that fails at any point isn't taken for someone else's change" {
  var file = open("song.json").0
  file.save(song_of(["1"]))
  Fs.failing_changes = [each(0..12)]
  file.save(song_of(["2"])) catch io.Error(_) {}
  Fs.failing_changes = []

  last = song_of([each("1", "3")])
  file.save(last)
  expect reopened() == last
}

test "a power cut during a save leaves the old song or the new one" {
  var file = open("song.json").0
  file.save(song_of(["1"]))
  Fs.power_loss_after = each(0..12)
  var is_saved = true
  file.save(song_of(["2"])) catch io.Error(_) { is_saved = false }
  Disk.restart(each(0..4))
  expect reopened() == song_of(["2"]) or (not is_saved and reopened() == song_of(["1"]))
}

type Which = Int where 0 <= it <= 1
type Move = reopen(Which) | rate(Which, Rating)

// A copy of the program: its song, and what it last saw in the file.
type Running { file: SongFile, song: Song, last_seen: Song? }

test "two copies never save over what they haven't seen, and save otherwise" (moves: List<Move>) {
  run_as_written()
  var on_disk: Song? = none
  var copies =
    List.filled_by(2, _ => Running { file: open("song.json").0, song: Song {}, last_seen: none })
  for move in moves {
    match move {
      :reopen(which) => {
        (file, song) = open("song.json")
        copies[which] = Running { file, song, last_seen: on_disk }
      }
      :rate(which, rating) => {
        edit running = copies[which]
        changed = song_of(["{rating}"])
        if changed == running.song { continue }

        running.song = changed
        if running.last_seen == on_disk {
          running.file.save(changed)
          (on_disk, running.last_seen) = (changed, changed)
        } else {
          expect running.file.save(changed) fails ChangedElsewhere {}
        }
      }
    }

    expect reopened() == (on_disk else Song {})
  }
}
