// The edit list and the phrases to sing again, as they're printed.
import printf
import unicode
import extra/tui
import ./checks
import ./comp { Comp }
import ./edit_list { EditList, Entry }
import ./sheet { Sheet }
import ./song { Hundredths, Song, Take, Tempo, phrase_numbers }
import ./timing

// This keeps a usual edit list within 80 columns, if it has no column for the speed.
const opening_words_width = 16

// The columns of the table of clips, in order.
table Column    | heading: Str  | align: unicode.Align {
  phrases       | "Phrases"     | :left
  take_name     | "Take"        | :left
  file          | "File"        | :left
  time_in       | "In"          | :right
  time_out      | "Out"         | :right
  position      | "At"          | :right
  speed         | "Speed"       | :right
  cost          | "Cost"        | :right
  opening_words | "Begins with" | :left
}

// `is_usable` says whether it has an edit list that can be cut from.
pub data Report { text: Text, is_usable: Bool }

// `room` is the width of the window, if it's for one.
pub fn of_sheet(sheet: Sheet, room: Int? = none) -> Report {
  (comp, list) = edit_list.of_sheet(sheet) catch e {
    return Report { text: page(sheet, e.reasons), is_usable: false }
  }

  var lines: List<Text> = [summary(sheet.song, comp), ""]
  lines.append(clip_table(sheet, list, room))
  check_lines = checks.lines(sheet.song, list)
  if not check_lines.is_empty() { lines.push("") }
  lines.append(check_lines)
  Report { text: page(sheet, lines), is_usable: true }
}

// Puts the heading above these lines, and the phrases to sing again below them.
fn page(sheet: Sheet, take lines: List<Text>) -> Text {
  var all = heading(sheet.song)
  all.append(lines)
  all.push("")
  all.append(retake_list(sheet))

  // Names come from a file that anyone may have written.
  all.map(line => printf.replace_control_chars(line)).join("\n")
}

fn heading(song: Song) -> List<Text> {
  var lines: List<Text> = ["{song.title}: edit list"]
  muted = song.takes.filter(recording => recording.is_muted()).map(recording => recording.name)
  if not muted.is_empty() { lines.push("Muted: {muted.join(", ")}") }
  lines
}

fn retake_list(sheet: Sheet) -> List<Text> {
  if sheet.retakes.is_empty() { return ["Nothing needs singing again."] }

  var lines: List<Text> = ["Worth singing again"]
  for retake in sheet.retakes {
    lines.push("{"{retake.at + 1}".pad_start(3)} {sheet.song.phrases[retake.at].name}")
    lines.push("      {retake.explanation(sheet.song)}")
  }

  lines
}

fn summary(song: Song, comp: Comp) -> Text {
  var ratings = 0
  for at, source in comp.path { ratings += song.chosen_rating(at, source) }
  "Total {comp.score.total}: {ratings} in ratings, less {ratings - comp.score.total} for {comp.score.splices.with_noun("splice", "splices")}"
}

fn clip_table(sheet: Sheet, list: EditList, room: Int?) -> List<Text> {
  has_speed = sheet.song.backing_tempo is not none
  columns = Column.all.filter(column => has_speed or column != :speed)
  var rows: List<List<Text>> = [columns.map(column => Text(column.heading))]
  for entry in list.entries { rows.push(columns.map(column => cell(column, sheet, entry))) }

  aligned = unicode.format_table(rows, columns.map(column => column.align))
  var lines = fitted(aligned.lines(), if has_speed { room } else { none })
  lines.append(["", "Length {timing.text(list.length)}"])
  lines
}

fn cell(column: Column, sheet: Sheet, entry: Entry) -> Text {
  song = sheet.song
  clip = entry.clip
  match column {
    :phrases => phrase_numbers(clip.first, clip.end)
    :take_name => song.takes[clip.source].name
    :file => song.takes[clip.source].file
    :time_in => timing.text(entry.span.start)
    :time_out => timing.text(entry.span.end)
    :position => timing.text(entry.position)
    :speed => speed(song.takes[clip.source], song.backing_tempo else panic("a speed has a backing"))
    :cost => if sheet.splice_before(clip.first) is some(cost) { "{cost.total()}" } else { "" }
    :opening_words => tui.truncate(song.phrases[clip.first].name, opening_words_width)
  }
}

// The speed would make each row wrap in a usual window, so the opening words give way to it. No
// other column is ever cut short.
fn fitted(lines: [Str], room: Int?) -> List<Text> {
  // The first line has the headings. They're ASCII, so a byte there is a column on the screen.
  opening_words_edge =
    lines[0].find_bytes(Column.opening_words.heading) else panic("it has a heading")
  if room is some(width) and opening_words_edge < width {
    return lines.map(line => tui.truncate(line, width))
  }

  lines.map(line => Text(line))
}

fn speed(recording: Take, backing_tempo: Tempo) -> Text {
  percent = Hundredths.from_ratio(100 * backing_tempo.units, recording.tempo.units, :half_up)
    else panic("a tempo isn't 0")
  "{percent}%"
}
