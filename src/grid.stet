// Draws the table: a row for each phrase, a column for each take, and the comp winding through it.
import extra/tui { Frame, Style }
import ./app { Cursor }
import ./sheet { Sheet }
import ./song { Phrase, Song, decimal_text }

const header_rows = 4
const notes_width = 10
const min_name_width = 12
const min_column_width = 4
const max_column_width = 10

const faint = Style { dim: true }
const path_style = Style { color: :green, bold: true }
const chosen_style = Style { color: :black, background: :green }
const pinned_style = Style { color: :black, background: :cyan }
const held_style = Style { color: :magenta, bold: true }
const rest_style = Style { color: :cyan }
const muted_style = Style { color: :red, bold: true }
const microphone_colors: [tui.Color] = [:cyan, :yellow, :magenta, :blue]

// The positions from `first` up to `end`.
data Window { first: Size, end: Size }

data Layout { number_width: Size, name_width: Size, column_width: Size, takes: Window }

// Returns the items to show, with the selected one near the middle if they don't all fit.
fn window_around(selected: Size, count: Size, room: Int) -> Window {
  claim result.first <= result.end <= count
  claim if selected < count { result.first <= selected < result.end }
  claim result.end - result.first == min(count, max(room, 1))

  shown = min(count, max(room, 1))
  first = (selected - shown / 2).clamp(0, count - shown)
  Window { first, end: first + shown }
}

// The takes have first call on the width. Then the phrases' names get what they need, and then the
// takes' names.
fn Layout.new(song: Song, cursor: Cursor, columns: Size) -> Layout {
  number_width = "{song.phrases.size}".size
  room = columns - number_width - notes_width - 4
  takes = window_around(cursor.source, song.takes.size, (room - min_name_width) / min_column_width)
  shown = max(takes.end - takes.first, 1)

  longest_name =
    song.phrases.map(phrase => rest_mark(phrase).size + tui.display_width(phrase.name)).max() else 0
  name_width = max(min_name_width, min(longest_name, room - shown * min_column_width))
  longest_heading = song.takes
      .map(recording => max(tui.display_width(recording.name), decimal_text(recording.tempo).size))
      .max()
    else 0
  wanted = min(longest_heading + 1, (room - name_width) / shown)
  Layout {
    number_width,
    name_width,
    column_width: wanted.clamp(min_column_width, max_column_width),
    takes,
  }
}

// The screen column at which a take's column begins.
fn Layout.left_of(self, source: Size) -> Int {
  @number_width + @name_width + 4 + (source - @takes.first) * @column_width
}

// Whether a frame of this size has room for the cursor's cell.
pub fn fits(song: Song, cursor: Cursor, columns: Size, rows: Int) -> Bool {
  rows > header_rows
    and Layout.new(song, cursor, columns).left_of(cursor.source) + "[9]".size <= columns
}

pub fn draw(edit frame: Frame, sheet: Sheet, cursor: Cursor) {
  layout = Layout.new(sheet.song, cursor, frame.columns)
  rows = window_around(cursor.at, sheet.song.phrases.size, frame.rows - header_rows)
  draw_header(edit frame, sheet.song, cursor, layout)
  draw_rule(edit frame, sheet.song, rows, layout)
  for at in rows.first..rows.end {
    row = header_rows + at - rows.first
    draw_name(edit frame, row, sheet.song, at, layout, is_selected: at == cursor.at)
    draw_splice(edit frame, row, sheet, at, layout)
    draw_margin(edit frame, row, sheet, at, layout)
    for source in layout.takes.first..layout.takes.end {
      is_selected = cursor == Cursor { at, source }
      draw_cell(edit frame, (layout.left_of(source), row), sheet, at, source, is_selected)
    }
  }
}

// Microphones' names seldom fit in a column, so each gets a letter, in order of first use.
pub fn microphone_letter(song: Song, source: Size) -> Text {
  number = microphone_number(song, source)
  if number < 26 { "{Char(u8('A' + number))}" } else { "{number + 1}" }
}

fn microphone_number(song: Song, source: Size) -> Size {
  names = Set.of(song.takes.map(other => other.microphone)).keys()
  names.find(song.takes[source].microphone) else panic("the take's own microphone is listed")
}

fn draw_header(edit frame: Frame, song: Song, cursor: Cursor, layout: Layout) {
  for row, label in ["take", "mic", "bpm"] {
    frame.put(layout.left_of(layout.takes.first) - 1 - label.size, row, label, faint)
  }

  for source in layout.takes.first..layout.takes.end {
    color = microphone_colors[microphone_number(song, source) % microphone_colors.size]
    letter = microphone_letter(song, source)
    headings: [(Text, Style); 3] = [
      (song.takes[source].name, Style { bold: true, underline: source == cursor.source }),
      // A muted take's microphone is crossed out. That row has room for it in any column.
      if song.takes[source].is_muted() {
        ("×{letter}", muted_style)
      } else {
        (letter, Style { color })
      },
      (decimal_text(song.takes[source].tempo), faint),
    ]
    for row, (heading, style) in headings {
      text = tui.truncate(heading, layout.column_width - 1)
      indent = if tui.display_width(text) < 3 { 1 } else { 0 }
      frame.put(layout.left_of(source) + indent, row, text, style)
    }
  }

  frame.put(layout.left_of(layout.takes.end), 2, "cost", faint)
}

// The line below the header, which also says what's scrolled out of sight.
fn draw_rule(edit frame: Frame, song: Song, rows: Window, layout: Layout) {
  var hidden = List<Text>()
  for (arrow, count) in [
    ("↑", rows.first),
    ("↓", song.phrases.size - rows.end),
    ("←", layout.takes.first),
    ("→", song.takes.size - layout.takes.end),
  ] {
    if count > 0 { hidden.push(" {arrow} {count} more ") }
  }

  frame.put(0, header_rows - 1, "─".repeat(frame.columns), faint)
  frame.put(2, header_rows - 1, hidden.join("─"), Style {})
}

fn draw_name(edit frame: Frame, row: Int, song: Song, at: Size, layout: Layout, is_selected: Bool) {
  frame.put(
    0,
    row,
    hold_mark(not song.can_cut_before(at), not song.can_cut_before(at + 1)),
    held_style,
  )
  frame.put(1, row, "{at + 1}".pad_start(layout.number_width + 1), faint)
  (left, mark) = (layout.number_width + 3, rest_mark(song.phrases[at]))
  frame.put(left, row, mark, rest_style)
  name = tui.truncate(song.phrases[at].name, layout.name_width - mark.size)
  frame.put(left + mark.size, row, name, Style { bold: is_selected, underline: is_selected })
}

// The beats of a rest go before the phrase's name. The longest still fits in the narrowest column.
fn rest_mark(phrase: Phrase) -> Text {
  if phrase.has_rest() { "({decimal_text(phrase.rest_beats())}) " } else { "" }
}

// A bracket down the margin ties together the phrases that can't be cut apart.
table hold_mark(is_tied_above: Bool, is_tied_below: Bool) -> Str {
  false | false => " "
  false | true  => "┏"
  true  | true  => "┃"
  true  | false => "┗"
}

// Draws a line from the take that's left to the one that's entered.
fn draw_splice(edit frame: Frame, row: Int, sheet: Sheet, at: Size, layout: Layout) {
  if sheet.splice_before(at) is none { return }
  (some(from), some(to)) =
    (sheet.chosen(at - 1), sheet.chosen(at)) else panic("a splice joins two takes")
  (start, end) = (layout.left_of(min(from, to)), layout.left_of(max(from, to)) + 2)
  corner = if from < to { start } else { end }
  for column in max(start, layout.left_of(layout.takes.first))..min(
    end + 1,
    layout.left_of(layout.takes.end),
  ) {
    mark = if column != corner { "─" } else if from < to { "╰" } else { "╯" }
    frame.put(column, row, mark, path_style)
  }
}

// The cost of the splice before this phrase, and then a word if the phrase needs attention.
fn draw_margin(edit frame: Frame, row: Int, sheet: Sheet, at: Size, layout: Layout) {
  cost = (sheet.splice_before(at).map(splice => "{-splice.total()}") else "").pad_start(4)
  frame.put(layout.left_of(layout.takes.end), row, cost, path_style)
  column = layout.left_of(layout.takes.end) + cost.size + 1
  if sheet.pin_conflict_at(at) is not none {
    frame.put(column, row, "clash", Style { color: :red, bold: true })
  } else if sheet.retake_at(at) is some(retake) {
    is_missing = retake.reason is :in_no_take | :no_take_has_the_stretch
    (word, color): (Str, tui.Color) = if is_missing { ("gap", :red) } else { ("again", :yellow) }
    frame.put(column, row, word, Style { color, bold: true })
  }
}

// The brackets and the star say what the colors do, for a terminal that has none.
fn draw_cell(
  edit frame: Frame,
  place: (Int, Int),
  sheet: Sheet,
  at: Size,
  source: Size,
  is_selected: Bool,
) {
  (left, row) = place
  phrase = sheet.song.phrases[at]
  rating = phrase.cells[source].rating
  digit = if rating is some(value) { "{value}" } else { "·" }
  is_pinned = phrase.pin == source
  if sheet.chosen(at) == source {
    style = if is_pinned { pinned_style } else { chosen_style }
    frame.put(
      left,
      row,
      "[{digit}]",
      if is_selected { Style { reverse: true, bold: true } } else { style },
    )
  } else if is_selected {
    frame.put(left, row, " {digit} ", Style { reverse: true, bold: true })
  } else {
    frame.put(left + 1, row, digit, Style {
      dim: rating is none or sheet.song.takes[source].is_muted(),
    })
  }

  if is_pinned {
    frame.put(left + 3, row, "*", Style { color: :cyan, bold: true })
  }
}
