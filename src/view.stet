// What the screen shows, and what each key does.
import extra/term_ui as ui
import extra/tui { Style }
import ./app { App }
import ./grid
import ./sheet { Sheet }
import ./song { decimal_text }

const page_rows = 10

// This runs again after every key, so it changes the state only inside a handler.
pub fn show(edit app: App) {
  // A notice lasts until the next key.
  ui.intercept_keys(_ => {
    app.notice.clear()
    false
  })

  title_bar(app.sheet.value)
  ui.canvas((edit frame) => grid.draw(edit frame, app.sheet.value, app.cursor))
  ui.separator()
  ui.label(cell_details(app))
  if app.notice.is_empty() {
    ui.label(phrase_details(app))
  } else {
    ui.label(app.notice, style: Style { color: :yellow, bold: true })
  }

  key_line([
    ("1-9", "rate"),
    ("0", "not in take"),
    ("p", "pin"),
    ("h", "held note"),
    ("u", "undo"),
    ("r", "redo"),
    ("q", "quit"),
  ])
  movement_keys(edit app)
  marking_keys(edit app)
  if ui.is_pressed(:char('q')) { ui.quit() }
}

pub fn unsaved_banner(problem: Str) {
  ui.text("NOT SAVED: {problem}. If you quit, your version is printed.", style: Style {
    color: :white,
    background: :red,
    bold: true,
  })
}

fn title_bar(sheet: Sheet) {
  ui.row(gap: 2, padding: (1, 0), style: Style { reverse: true }, () => {
    ui.label(sheet.song.title, style: Style { bold: true }, width: :fill)
    ui.label(
      if sheet.comp is some(comp) {
        "total {comp.score.total}, {comp.score.splices.with_noun("splice", "splices")}"
      } else {
        "no comp yet"
      }
    )
  })
}

fn cell_details(app: App) -> Text {
  if not app.has_cell() { return "" }
  (song, source) = (app.sheet.song, app.sheet.song.takes[app.cursor.source])
  parts: List<Text> = [
    "Take {source.name}",
    source.file,
    "mic {grid.microphone_letter(song, app.cursor.source)} {source.microphone}".trim(),
    "{decimal_text(source.tempo)} bpm",
  ]
  parts.filter(part => not part.is_empty()).join(", ")
}

fn phrase_details(app: App) -> Text {
  phrase = app.sheet.song.phrases.get(app.cursor.at) else return ""
  var details = phrase.name
  if app.sheet.chosen(app.cursor.at) is some(source) {
    details += ": from take {app.sheet.song.takes[source].name}"
  }

  if app.sheet.splice_before(app.cursor.at) is some(cost) {
    details += ", spliced in for {cost.base}"
    if cost.microphone > 0 { details += " + {cost.microphone} mic" }
    if cost.tempo > 0 { details += " + {cost.tempo} tempo" }
  }

  details
}

fn key_line(keys: [(Str, Str)]) {
  ui.styled_text(
    keys.flat_map(((key, meaning)) => [
      tui.Run { text: key, style: Style { color: :cyan, bold: true } },
      tui.Run { text: " {meaning}  ", style: Style { dim: true } },
    ]),
    wraps: false,
  )
}

fn marking_keys(edit app: App) {
  for rating in 1..=9 {
    if ui.is_pressed(:char(Char(u8('0' + rating)))) { app.rate(rating) }
  }

  if ui.is_pressed(:char('0')) { app.rate(none) }
  if ui.is_pressed(:char('p')) { app.toggle_pin() }
  if ui.is_pressed(:char('h')) { app.toggle_hold() }
  if ui.is_pressed(:char('u')) { app.undo() }
  if ui.is_pressed(:char('r')) { app.redo() }
}

fn movement_keys(edit app: App) {
  if ui.is_pressed(:up) { app.move_by(-1, 0) }
  if ui.is_pressed(:down) { app.move_by(1, 0) }
  if ui.is_pressed(:left) { app.move_by(0, -1) }
  if ui.is_pressed(:right) { app.move_by(0, 1) }
  if ui.is_pressed(:page_up) { app.move_by(-page_rows, 0) }
  if ui.is_pressed(:page_down) { app.move_by(page_rows, 0) }
  if ui.is_pressed(:home) { app.move_by(-app.cursor.at, 0) }
  if ui.is_pressed(:end) { app.move_by(app.sheet.song.phrases.size, 0) }
}
