// The file that holds a song.
import io
import json
import ./song { Song }

// How long a save waits for another copy of the program to finish its own.
pub const turn_wait = 2s

pub type SongFile {
  pub readonly path: Path,
  // The song as it was last read or saved, or none if a failed save has left that in doubt.
  saved: Frozen<Song>?,
  // The file's bytes as they were last seen, and those that the latest save tried to write. A save
  // can fail after it has replaced the file, so only other bytes than these are someone else's.
  seen: List<u8>? = none,
  written: List<u8>? = none,
}

pub data Invalid { place: Text, reason: Text }

pub Invalid is Shown {
  fn text(self) -> Text {
    if @place.is_empty() { @reason } else { "{@place}: {@reason}" }
  }
}

pub data ChangedElsewhere {}

pub ChangedElsewhere is Shown {
  fn text(self) -> LogLine { "another program has changed the file" }
}

// A file that isn't there yet is a new song, and is made at the first change.
pub fn open(path: Path) -> (SongFile, Song) {
  bytes = io.read(path) catch io.Error { reason: :missing, .. } {
    return (SongFile.new(path), Song {})
  }

  song = json.decode_saved<Song>(bytes) catch e {
    // A json.Error's own message hides an unknown name, which is what the producer has to mend.
    fail Invalid { place: e.path, reason: "{e.reason}" }
  }

  (SongFile { path, saved: Frozen.of(song), seen: bytes }, song)
}

// A file that's still to be made, by its first save.
pub fn SongFile.new(take path: Path) -> SongFile { SongFile { path, saved: none } }

pub fn SongFile.is_new(self) -> Bool { @seen is none }

// Whether this is the song that was last saved, and the file hasn't been changed or removed since.
pub fn SongFile.still_holds(self, song: Song) -> Bool {
  @saved is some(saved) and saved.value == song and ((@seen == io.read(@path)) catch _ { false })
}

// Saves the song, unless the file has it already. It won't replace what someone else has written.
pub fn SongFile.save(edit self, song: Song) {
  // It never goes by memory: this very call has written the file, or read back what it last held.
  claim if succeeds {
    (any io.update(path: path) returned _ { path.display() == @path.display() })
      or any io.read(path, _) returned contents {
        path.display() == @path.display()
          and old @seen == contents
          and old @saved == Frozen.of(song)
      }
  }

  if @still_holds(song) { return }

  bytes = "{json.pretty(json.encode(song))}\n".into_bytes()
  @saved = none
  io.update(copy @path, wait: turn_wait, found => {
    if found is some(contents) {
      if @seen != contents and @written != contents { fail ChangedElsewhere {} }
      @seen = contents
    }

    @written = bytes
    bytes
  })

  (@saved, @seen) = (Frozen.of(song), bytes)
}

// The song as JSON that's safe to send to a terminal. `json.encode` escapes only some of the
// characters that a terminal acts on.
pub fn printable(song: Song) -> Text {
  var printed = ""
  for char in json.encode(song).chars {
    if char.is_unsafe_to_print() {
      for unit in "{char}".to_utf16() { printed.add("\\u{Int(unit).hex(4)}") }
    } else {
      printed.push_char(char)
    }
  }

  printed
}
