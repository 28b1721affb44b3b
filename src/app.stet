// The state of the interface, and what the producer can do to it.
import ./sheet { Sheet }
import ./song { Song }

// `at` is the position of a phrase, and `source` that of a take. Each is 0 while there are none.
pub data Cursor { at: Size = 0, source: Size = 0 }

pub type App { pub readonly sheet: Frozen<Sheet>, pub readonly cursor: Cursor = Cursor {} }

pub fn App.new(take song: Song) -> App { App { sheet: Frozen.of(Sheet.new(song)) } }

// Whether the cursor is on a cell, as it is unless the table is empty.
pub fn App.has_cell(self) -> Bool {
  @cursor.at < @sheet.song.phrases.size and @cursor.source < @sheet.song.takes.size
}

// The cursor stops at the table's edges.
pub fn App.move_by(edit self, rows: Int, columns: Int) {
  @cursor = Cursor {
    at: nearest_position(@cursor.at + rows, @sheet.song.phrases.size),
    source: nearest_position(@cursor.source + columns, @sheet.song.takes.size),
  }
}

fn nearest_position(wanted: Int, count: Size) -> Size { max(0, min(wanted, count - 1)) }
