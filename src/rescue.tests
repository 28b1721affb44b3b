import json
import system { FakeDisk, FakeEnv }
import tasks
import ./samples { song_of }

with Fs, Disk, FileInfo, FileControl = disk_with_home(), Env = env_with_home()

fn disk_with_home() -> FakeDisk {
  var disk = FakeDisk.new()
  disk.folders["/home"] = true
  disk
}

fn env_with_home() -> FakeEnv {
  var env = FakeEnv.new()
  env.vars["HOME"] = "/home"
  env
}

fn name(number: Int) -> Text { "/home/best-take-rescues/rescue-{number}.json" }

// Saves a song of one rating, checks that it's in the file that's named, and returns that name.
fn Rescue.keep(edit self, rating: Str) -> Text {
  :rescued(path) = @save(song_of([rating])) else panic("it's rescued")
  expect song_file.open(path).1 == song_of([rating])
  path.display()
}

test "a run takes the lowest free number, and keeps to it" {
  run_as_written()
  for number in [1, 3] { Fs.files[name(number)] = [] }
  var run = Rescue()
  expect run.keep("7") == name(2)
  io.remove("/home/best-take-rescues/rescue-1.json")
  expect run.keep("8") == name(2) and Fs.files.size == 2
}

test "a rescue file that's been removed is made again, even if the song is the same" {
  run_as_written()
  var run = Rescue()
  _ = run.keep("7")
  io.remove_tree("/home/best-take-rescues")
  expect run.keep(each("7", "8")) == name(1)
}

test "a run whose file was removed leaves it to the run that has since taken its number" {
  run_as_written()
  var first = Rescue(), second = Rescue()
  _ = first.keep("7")
  io.remove("/home/best-take-rescues/rescue-1.json")
  expect second.keep("8") == name(1)
  expect first.keep("9") == name(2) and first.keep("6") == name(2)
  expect second.keep("8") == name(1)
}

test "a rescue that fails at any point doesn't lead to a second file" {
  var run = Rescue()
  Fs.failing_changes = [each(0..16)]
  _ = run.save(song_of(["7"]))
  Fs.failing_changes = []
  expect run.keep(each("7", "8")) == name(1)
}

test "a song that's said to be rescued outlasts a power cut" {
  var run = Rescue()
  Fs.failing_changes = [each(0..16)]
  _ = run.save(song_of(["7"]))
  Fs.failing_changes = []
  :rescued(path) = run.save(song_of(["7"])) else panic("it's rescued")
  Disk.restart(each(0..4))
  expect song_file.open(path).1 == song_of(["7"])
}

test "runs that fail at the same moment, with the same song, each keep to a file of their own" {
  simulate(() => {
    outcomes = tasks.map([2, 3, 4], rating => {
      var run = Rescue()
      _ = run.save(song_of(["1"]))
      (rating, run.save(song_of(["{rating}"])))
    })

    for (rating, outcome) in outcomes {
      if outcome is :rescued(path) {
        bytes = Fs.files.get(path.display()) else panic("it's there")
        expect json.decode_saved<Song>(bytes) == song_of(["{rating}"])
      }
    }
  })
}
