// The file that holds a song.
import io
import json
import ./song { Song }

pub data Invalid { place: Text, reason: Text }

pub Invalid is Shown {
  fn text(self) -> Text {
    if @place.is_empty() { @reason } else { "{@place}: {@reason}" }
  }
}

// A file that isn't there yet is a new song.
pub fn load(path: Path) -> Song {
  bytes = io.read(path) catch io.Error { reason: :missing, .. } { return Song {} }
  json.decode_saved<Song>(bytes) catch e {
    // A json.Error's own message hides an unknown name, which the producer needs in order to mend
    // it.
    fail Invalid { place: e.path, reason: "{e.reason}" }
  }
}
