// The state of the interface, and what the producer can do to it.
import ./form { Form }
import ./sheet { Sheet }
import ./song { Rating, Refusal, Song }

// `at` is the position of a phrase, and `source` that of a take. Each is 0 while there are none.
pub data Cursor { at: Size = 0, source: Size = 0 }

// A version of the song, and where the cursor was when it was changed.
data Version { sheet: Frozen<Sheet>, cursor: Cursor }

pub type App {
  pub readonly sheet: Frozen<Sheet>,
  pub readonly cursor: Cursor = Cursor {},
  // What the last key did, or why it did nothing.
  pub notice: Text = "",
  // Goes up each time that the song changes.
  pub readonly revision: Int = 0,
  pub form: Form? = none,
  // The lines of the edit list or the help, while they cover the table.
  pub page: Frozen<List<Text>>? = none,
  past: List<Version> = [],
  future: List<Version> = [],
}

pub fn App.new(take song: Song) -> App { App { sheet: Frozen.of(Sheet.new(song)) } }

// Whether the cursor is on a cell, as it is unless the table is empty.
pub fn App.has_cell(self) -> Bool {
  @cursor.at < @sheet.song.phrases.size and @cursor.source < @sheet.song.takes.size
}

// The cursor stops at the table's edges.
pub fn App.move_by(edit self, rows: Int, columns: Int) {
  @cursor = Cursor {
    at: nearest_position(@cursor.at + rows, @sheet.song.phrases.size),
    source: nearest_position(@cursor.source + columns, @sheet.song.takes.size),
  }
}

fn nearest_position(wanted: Int, count: Size) -> Size { max(0, min(wanted, count - 1)) }

// Every change to the song comes through here, so each can be undone, and one that's refused
// leaves nothing half done.
fn App.change<E>(edit self, apply: fn(edit Song) fails E) {
  var changed = copy @sheet.song
  apply(edit changed)
  if changed == @sheet.song { return }

  before = replace(edit @sheet, Frozen.of(Sheet.new(changed)))
  if before.comp is some(was) and @sheet.comp is some(now) and was.path != now.path {
    @notice = "The comp changed. Its total was {was.score.total}, and is now {now.score.total}."
  }

  @past.push(Version { sheet: before, cursor: @cursor })
  @future.clear()
  @revision += 1
}

// Changes the song at the cursor, or else says why it can't.
fn App.change_cell(edit self, apply: fn(edit Song, Cursor) fails Refusal) -> Bool {
  if not @has_cell() {
    @notice = "The table needs a phrase and a take first."
    return false
  }

  cursor = @cursor
  @change((edit song) => apply(edit song, cursor)) catch refusal {
    @notice = refusal.message
    return false
  }

  true
}

// The cursor then moves down, so that a take can be rated while it plays.
pub fn App.rate(edit self, rating: Rating?) {
  if @change_cell((edit song, cursor) => song.rate(cursor.at, cursor.source, rating)) {
    @move_by(1, 0)
  }
}

pub fn App.toggle_pin(edit self) {
  _ = @change_cell((edit song, cursor) => song.toggle_pin(cursor.at, cursor.source))
}

pub fn App.toggle_hold(edit self) {
  _ = @change_cell((edit song, cursor) => song.toggle_hold(cursor.at))
}

pub fn App.remove_phrase(edit self) {
  at = @cursor.at
  name = (@sheet.song.phrases.get(at) else return).name
  @change((edit song) => song.remove_phrase(at))
  @move_by(0, 0)
  @notice = "Removed the phrase {name}. Press u to undo."
}

pub fn App.remove_take(edit self) {
  source = @cursor.source
  name = (@sheet.song.takes.get(source) else return).name
  @change((edit song) => song.remove_take(source))
  @move_by(0, 0)
  @notice = "Removed take {name}, with its ratings and pins. Press u to undo."
}

pub fn App.open_page(edit self, text: Str) {
  @page = Frozen.of(text.lines().map(line => Text(line)))
}

pub fn App.open_form(edit self, subject: form.Subject) { @form = Form.about(subject, @sheet.song) }

// Closes the form if it's filled in correctly. Otherwise returns the field that's wrong.
pub fn App.submit_form(edit self) -> Size? {
  var filled = try @form.take()
  @change((edit song) => filled.apply(edit song)) catch mistake {
    filled.problem = mistake.message
    @form = filled
    return mistake.field
  }

  if filled.subject is :new_phrase(at) { @cursor.at = at }
  if filled.subject is :new_take { @cursor = Cursor { source: @sheet.song.takes.size - 1 } }
  none
}

pub fn App.undo(edit self) {
  version = @past.pop() else return @notice.add("There's nothing to undo.")
  @future.push(@restore(version))
}

pub fn App.redo(edit self) {
  version = @future.pop() else return @notice.add("There's nothing to redo.")
  @past.push(@restore(version))
}

// Goes to that version, and returns the one that it replaces.
fn App.restore(edit self, version: Version) -> Version {
  replaced = replace(edit @sheet, version.sheet)
  @revision += 1
  @cursor = version.cursor
  @move_by(0, 0)  // That version may have fewer phrases or takes.
  Version { sheet: replaced, cursor: version.cursor }
}
