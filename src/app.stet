// The state of the interface, and what the producer can do to it.
import ./edits
import ./form { Form }
import ./rules
import ./sheet { Sheet }
import ./song { Rating, Refusal, Song }

// `at` is the position of a phrase, and `source` that of a take. Each is 0 while there are none.
pub data Cursor { at: Size = 0, source: Size = 0 }

// The cursor's phrase, or its take.
pub type Removal = of_phrase | of_take

// A version of the song, and where the cursor was when it was changed.
data Version { sheet: Frozen<Sheet>, cursor: Cursor }

pub type App {
  pub readonly sheet: Frozen<Sheet>,
  pub readonly cursor: Cursor = Cursor {},
  // What the last key did, or why it did nothing.
  pub notice: Text = "",
  // Goes up each time that the song changes.
  pub readonly revision: Int = 0,
  pub form: Form? = none,
  // What the producer has asked to remove, until he says whether he meant it.
  pub removal: Removal? = none,
  // The lines of the edit list or the help, while they cover the table.
  pub page: Frozen<List<Text>>? = none,
  past: List<Version> = [],
  future: List<Version> = [],
}
  // Whatever a key does to the song, one undo takes it back, and the earlier versions are kept.
  // A key that leaves the song alone also keeps what can be redone.
  claim every method except [undo, restore] {
    (@sheet.song == (old @sheet).song and @past == old @past and @future == old @future)
      or adds_version(old @past, @past, old @sheet.song)
  }

  // The song is saved whenever the revision changes, so no change goes unsaved.
  claim every method {
    @sheet.song == (old @sheet).song or @revision > old @revision
  }

// Whether `now` has the versions in `was`, and then this song.
spec fn adds_version(was: [Version], now: [Version], song: Song) -> Bool {
  now.size == was.size + 1 and was.is_prefix_of(now) and now[was.size].sheet.song == song
}

pub fn App.new(take song: Song) -> App { App { sheet: Frozen.of(Sheet.new(song)) } }

// Whether this run has changed the song, even if that's been undone since.
pub fn App.was_edited(self) -> Bool { @revision != 0 }

// Whether the cursor is on a cell, as it is unless the table is empty.
pub fn App.has_cell(self) -> Bool {
  @cursor.at < @sheet.song.phrases.size and @cursor.source < @sheet.song.takes.size
}

// The claims use this in place of `has_cell`, so that a slip there doesn't change them too.
spec fn App.is_on_cell(self) -> Bool {
  @sheet.song.phrases.get(@cursor.at) is some(phrase) and @cursor.source < phrase.cells.size
}

spec fn App.is_on_pin(self) -> Bool {
  @sheet.song.phrases.get(@cursor.at) is some(phrase) and phrase.pin == @cursor.source
}

// The cursor stops at the table's edges.
pub fn App.move_by(edit self, rows: Int, columns: Int) {
  @cursor = Cursor {
    at: nearest_position(@cursor.at + rows, @sheet.song.phrases.size),
    source: nearest_position(@cursor.source + columns, @sheet.song.takes.size),
  }
}

fn nearest_position(wanted: Int, count: Size) -> Size { max(0, min(wanted, count - 1)) }

// Every change to the song comes through here, so each can be undone, and one that's refused
// leaves nothing half done.
fn App.change<E>(edit self, apply: fn(edit Song) fails E) {
  var changed = copy @sheet.song
  apply(edit changed)
  if changed == @sheet.song { return }

  before = replace(edit @sheet, Frozen.of(Sheet.new(changed)))
  if before.comp is some(was) and @sheet.comp is some(now) and was.path != now.path {
    @notice = "The comp changed. Its total was {was.score.total}, and is now {now.score.total}."
  }

  @past.push(Version { sheet: before, cursor: @cursor })
  @future.clear()
  @revision += 1
}

// Changes the song at the cursor, or else says why it can't.
fn App.change_cell(edit self, apply: fn(edit Song, Cursor) fails Refusal) -> Bool {
  if not @has_cell() {
    @notice = "The table needs a phrase and a take first."
    return false
  }

  cursor = @cursor
  @change((edit song) => apply(edit song, cursor)) catch refusal {
    @notice = refusal.message
    return false
  }

  true
}

// The cursor then moves down, so that a take can be rated while it plays.
pub fn App.rate(edit self, rating: Rating?) {
  claim if (old self).is_on_cell() and not (rating is none and (old self).is_on_pin()) {
    edits.rates(old @sheet.song, @sheet.song, old @cursor.at, old @cursor.source, rating)
  } else {
    @sheet.song == old @sheet.song
  }

  if @change_cell((edit song, cursor) => song.rate(cursor.at, cursor.source, rating)) {
    @move_by(1, 0)
  }
}

pub fn App.toggle_pin(edit self) {
  claim if (old self).is_on_cell()
      and ((old self).is_on_pin()
        or rules.contains(old @sheet.song, old @cursor.at, old @cursor.source)) {
    edits.toggles_pin(old @sheet.song, @sheet.song, old @cursor.at, old @cursor.source)
  } else {
    @sheet.song == old @sheet.song
  }

  _ = @change_cell((edit song, cursor) => song.toggle_pin(cursor.at, cursor.source))
}

pub fn App.toggle_hold(edit self) {
  claim if (old self).is_on_cell() and old @cursor.at + 1 < old @sheet.song.phrases.size {
    edits.toggles_hold(old @sheet.song, @sheet.song, old @cursor.at)
  } else {
    @sheet.song == old @sheet.song
  }

  _ = @change_cell((edit song, cursor) => song.toggle_hold(cursor.at))
}

pub fn App.toggle_mute(edit self) {
  claim if old @cursor.source < old @sheet.song.takes.size {
    edits.toggles_mute(old @sheet.song, @sheet.song, old @cursor.source)
  } else {
    @sheet.song == old @sheet.song
  }

  source = @cursor.source
  if source >= @sheet.song.takes.size { return }
  @change((edit song) => song.toggle_mute(source))

  // A pin on a muted take leaves no comp, and its phrase may be out of sight.
  problems = @sheet.pin_conflicts.filter_map(stretch => stretch.muted_pin_problem(@sheet.song))
  if problems.first() is some(problem) { @notice = problem }
}

pub fn App.remove_phrase(edit self) {
  claim if old @cursor.at < old @sheet.song.phrases.size {
    edits.removes_phrase(old @sheet.song, @sheet.song, old @cursor.at)
  } else {
    @sheet.song == old @sheet.song
  }

  at = @cursor.at
  name = (@sheet.song.phrases.get(at) else return).name
  @change((edit song) => song.remove_phrase(at))
  @move_by(0, 0)
  @notice = "Removed the phrase {name}. Press u to undo."
}

pub fn App.remove_take(edit self) {
  claim if old @cursor.source < old @sheet.song.takes.size {
    edits.removes_take(old @sheet.song, @sheet.song, old @cursor.source)
  } else {
    @sheet.song == old @sheet.song
  }

  source = @cursor.source
  name = (@sheet.song.takes.get(source) else return).name
  @change((edit song) => song.remove_take(source))
  @move_by(0, 0)
  @notice = "Removed take {name}, with its ratings and pins. Press u to undo."
}

pub fn App.open_page(edit self, text: Str) {
  @page = Frozen.of(text.lines().map(line => Text(line)))
}

pub fn App.open_form(edit self, subject: form.Subject) { @form = Form.about(subject, @sheet.song) }

// Closes the form if it's filled in correctly. Otherwise returns the wrong field's position.
pub fn App.submit_form(edit self) -> Size? {
  // A form with a mistake in it changes nothing, even if its other fields are right.
  claim if old @form is some(open) and result is none {
    edits.enters_form(old @sheet.song, @sheet.song, open.subject)
  } else {
    @sheet.song == old @sheet.song
  }

  var filled = try @form.take()
  @change((edit song) => filled.apply(edit song)) catch mistake {
    filled.problem = mistake.message
    wrong = filled.position_of(mistake.field)
    @form = filled
    return wrong
  }

  if filled.subject is :new_phrase(at) { @cursor.at = at }
  if filled.subject is :new_take { @cursor = Cursor { source: @sheet.song.takes.size - 1 } }
  none
}

pub fn App.undo(edit self) {
  claim if (old @past).is_empty() {
    @sheet.song == old @sheet.song and @past == old @past and @future == old @future
  } else {
    is_one_change_before(self, old self)
  }

  version = @past.pop() else return @notice.add("There's nothing to undo.")
  @future.push(@restore(version))
}

pub fn App.redo(edit self) {
  claim if (old @future).is_empty() {
    @sheet.song == old @sheet.song and @past == old @past and @future == old @future
  } else {
    is_one_change_before(old self, self)
  }

  version = @future.pop() else return @notice.add("There's nothing to redo.")
  @past.push(@restore(version))
}

// Undo leads from `later` to `earlier`, and redo leads back. Neither loses a version of the song.
spec fn is_one_change_before(earlier: App, later: App) -> Bool {
  adds_version(earlier.past, later.past, earlier.sheet.song)
    and adds_version(later.future, earlier.future, later.sheet.song)
}

// Goes to that version, and returns the one that it replaces.
fn App.restore(edit self, version: Version) -> Version {
  replaced = replace(edit @sheet, version.sheet)
  @revision += 1
  @cursor = version.cursor
  @move_by(0, 0)  // That version may have fewer phrases or takes.
  Version { sheet: replaced, cursor: version.cursor }
}
