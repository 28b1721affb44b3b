// The second file that a run writes while it can't save the song.
import file_details
import io
import settings
import ./song { Song }
import ./song_file { SongFile }

// Anyone may use the folder, as far as the umask allows.
const folder_mode = 0x1ff

// `file` is the one rescue file of this run, once it has made it.
pub type Rescue { file: SongFile? = none }

pub fn Rescue.new() -> Rescue { Rescue {} }

// Where the song now is, or else why it couldn't be put there.
pub type Outcome = rescued(Path) | failed(reason: Text)

data NoHome {}

// Puts the song in this run's rescue file, which is made at the first need.
pub fn Rescue.save(edit self, song: Song) -> Outcome {
  :rescued(@write(song)) catch e {
    :failed(match e {
      io.Error(error) => "{error.reason}"
      song_file.ChangedElsewhere(_) => "another program took its name"
      NoHome(_) | settings.Invalid(_) => "there's no home folder"
    })
  }
}

fn Rescue.write(edit self, song: Song) -> Path {
  if @file is some(file) and file.still_holds(song) { return file.path }

  // Unlike `io.make_folders`, this won't make a home folder that's missing.
  folder = settings.path("HOME/best-take-rescues") else fail NoHome {}
  file_details.make_folder(folder, folder_mode) catch io.Error { reason: :exists, .. } {
    io.sync_parent(folder)  // Whoever made it may have failed before its name was safe.
  }

  edit file = @file else return @create(folder, song)
  file.save(song) catch song_file.ChangedElsewhere(_) {
    // That file is no longer this run's, but the song still needs one.
    return @create(folder, song)
  }

  file.path
}

fn Rescue.create(edit self, folder: Path, song: Song) -> Path {
  // Runs take turns to choose a number. So if a save fails after it has made the file, that file is
  // known to be this run's, even though another run's may have the same contents.
  _turn = io.lock("{folder}/", song_file.turn_wait)

  var number = 1
  while io.exists("{folder}/rescue-{number}.json") { number += 1 }

  var file = SongFile.new("{folder}/rescue-{number}.json")
  file.save(song) catch io.Error(e) {
    if io.exists(file.path) { @file = file }
    fail e
  }

  @file = file
  file.path
}

// A rescue file's name from the home folder on, which fits on a line however long that folder's is.
pub fn short_name(path: Path) -> Text {
  "~/best-take-rescues/{path.name() else panic("a rescue file has a name")}"
}
