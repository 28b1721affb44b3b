// What the screen shows, and what each key does.
import extra/term_ui as ui
import extra/tui { Style }
import ./app { App, Cursor, Removal }
import ./form { Form }
import ./grid
import ./help
import ./report
import ./rescue
import ./sheet { Sheet }
import ./song { decimal_text }
import ./timing

const page_rows = 10

// The title above the table, and the details and the keys below it.
const rows_around_table = 7

const form_label_width = 26

// A form has its border and padding, a label, 12 characters of the value, and the cursor after
// them.
const least_form_width = 6 + form_label_width + 12 + 1

// This runs again after every key, so it changes the state only inside a handler.
pub fn show(edit app: App) {
  // A notice lasts until the next key.
  ui.intercept_keys(_ => {
    app.notice.clear()
    false
  })

  if app.page is not none { return page_screen(edit app) }

  ui.with_size((columns, rows) => {
    form_fits = app.form is none or columns >= least_form_width
    if form_fits and grid.fits(app.sheet.song, app.cursor, columns, rows - rows_around_table) {
      table_screen(edit app, columns)
    } else {
      too_small_screen(edit app, columns, rows)
    }
  })
}

// No key here changes the song. A form or a question waits unseen until there's room again.
fn too_small_screen(edit app: App, columns: Size, rows: Size) {
  // If the banner has taken every row, this goes beside its first words.
  ui.overlay(if rows == 0 { :top_right } else { :top_left }, () => {
    ui.text("Window too small", style: Style { bold: true })
  })

  if app.form is none and app.removal is none { viewing_keys(edit app, columns) }
  if ui.is_pressed(:char('q')) { ui.quit() }
}

fn page_screen(edit app: App) {
  lines = app.page else return
  title_bar(app.sheet.value)
  ui.scroll_list("page", lines.value.size, at => ui.text(lines.value[at]))
  key_line([("↑↓", "scroll"), ("Esc", "back")])

  // Here q only goes back, as it does in a pager.
  for key in [tui.Key.escape, :char('q'), :char('e'), :char('?')] {
    if ui.is_pressed(key) { app.page = none }
  }
}

fn table_screen(edit app: App, columns: Size) {
  title_bar(app.sheet.value)
  ui.canvas((edit frame) => grid.draw(edit frame, app.sheet.value, app.cursor))
  ui.separator()
  ui.label(cell_details(app))
  ui.label(phrase_details(app))
  if app.notice.is_empty() {
    ui.label(advice(app.sheet.value, app.cursor.at), style: Style { color: :yellow })
  } else {
    ui.label(app.notice, style: Style { bold: true })
  }

  key_line([
    ("1-9", "rate"),
    ("0", "absent"),
    ("p", "pin"),
    ("h", "held note"),
    ("u", "undo"),
    ("e", "edit list"),
    ("?", "help"),
    ("q", "quit"),
  ])
  key_line([
    ("a", "add phrase"),
    ("t", "add take"),
    ("n", "name"),
    ("m", "mic, tempo"),
    ("M", "mute"),
    ("s", "start time"),
    ("c", "costs"),
  ])
  viewing_keys(edit app, columns)
  table_keys(edit app)
  marking_keys(edit app)
  if ui.is_pressed(:char('q')) { ui.quit() }
  form_dialog(edit app)
  removal_dialog(edit app)
}

pub fn unsaved_banner(problem: Str, outcome: rescue.Outcome) {
  whereabouts: Text = match outcome {
    :rescued(path) => "Your version is in {rescue.short_name(path)}."
    :failed(reason) => "There's no rescue file for the latest change: {reason}. If you quit, your version is printed."
  }

  ui.text("NOT SAVED: {problem}.\n{whereabouts}", style: Style {
    color: :white,
    background: :red,
    bold: true,
  })
}

fn title_bar(sheet: Sheet) {
  ui.row(gap: 2, padding: (1, 0), style: Style { reverse: true }, () => {
    ui.label(sheet.song.title, style: Style { bold: true }, width: :fill)
    ui.label(
      if sheet.comp is some(comp) {
        "total {comp.score.total}, {comp.score.splices.with_noun("splice", "splices")}"
      } else {
        "no comp yet"
      }
    )
  })
}

fn cell_details(app: App) -> Text {
  if app.sheet.song.takes.is_empty() { return "Press t to add a take." }
  (song, recording) = (app.sheet.song, app.sheet.song.takes[app.cursor.source])
  parts: List<Text> = [
    "Take {recording.name}",
    if recording.is_muted() { "muted" } else { "" },
    recording.file,
    "mic {grid.microphone_letter(song, app.cursor.source)} {recording.microphone}".trim(),
    "{decimal_text(recording.tempo)} bpm",
    cell_times(app),
  ]
  parts.filter(part => not part.is_empty()).join(", ")
}

fn cell_times(app: App) -> Text {
  if not app.has_cell() { return "" }
  Cursor { at, source } = app.cursor
  span = timing.spans(app.sheet.song, source)[at]
  is_cued = app.sheet.song.phrases[at].cells[source].cue is not none
  "{timing.text(span.start)}{if is_cued { " (set)" } else { "" }} to {timing.text(span.end)}"
}

fn phrase_details(app: App) -> Text {
  phrase = app.sheet.song.phrases.get(app.cursor.at) else return "Press a to add a phrase."
  var details = phrase.name
  if app.sheet.chosen(app.cursor.at) is some(source) {
    details += ": from take {app.sheet.song.takes[source].name}"
  }

  if app.sheet.splice_before(app.cursor.at) is some(cost) {
    details += ", spliced in for {cost.base}"
    if cost.microphone > 0 { details += " + {cost.microphone} mic" }
    if cost.tempo > 0 { details += " + {cost.tempo} tempo" }
  }

  details
}

fn advice(sheet: Sheet, at: Size) -> Text {
  if sheet.pin_conflict_at(at) is some(stretch) {
    return stretch.muted_pin_problem(sheet.song)
      else "No one take suits the pins and the held notes here."
  }

  retake = sheet.retake_at(at) else return ""
  retake.explanation(sheet.song)
}

fn key_line(keys: [(Str, Str)]) {
  ui.styled_text(
    keys.flat_map(((key, meaning)) => [
      tui.Run { text: key, style: Style { color: :cyan, bold: true } },
      tui.Run { text: " {meaning}  ", style: Style { dim: true } },
    ]),
    wraps: false,
  )
}

fn marking_keys(edit app: App) {
  for rating in 1..=9 {
    if ui.is_pressed(:char(Char(u8('0' + rating)))) { app.rate(rating) }
  }

  if ui.is_pressed(:char('0')) { app.rate(none) }
  if ui.is_pressed(:char('p')) { app.toggle_pin() }
  if ui.is_pressed(:char('h')) { app.toggle_hold() }
  if ui.is_pressed(:char('M')) { app.toggle_mute() }
  if ui.is_pressed(:char('u')) { app.undo() }
  if ui.is_pressed(:char('r')) { app.redo() }
}

fn table_keys(edit app: App) {
  Cursor { at, source } = app.cursor
  after = min(at + 1, app.sheet.song.phrases.size)
  if ui.is_pressed(:char('a')) { app.open_form(:new_phrase(after)) }
  if ui.is_pressed(:char('i')) { app.open_form(:new_phrase(at)) }
  if ui.is_pressed(:char('n')) { app.open_form(:phrase(at)) }
  if ui.is_pressed(:char('t')) { app.open_form(:new_take) }
  if ui.is_pressed(:char('m')) { app.open_form(:old_take(source)) }
  if ui.is_pressed(:char('s')) { app.open_form(:cue(at, source)) }
  if ui.is_pressed(:char('c')) { app.open_form(:settings) }
  if at < app.sheet.song.phrases.size and ui.is_pressed(:char('x')) { app.removal = :of_phrase }
  if source < app.sheet.song.takes.size and ui.is_pressed(:char('X')) { app.removal = :of_take }
}

// A removal is saved at once and undo ends with the program, so it takes a second, different key.
fn removal_dialog(edit app: App) {
  removal = app.removal else return
  ui.dialog("removal", removal_question(app, removal), width: :fixed(60), () => {
    ui.column(padding: (1, 0), () => {
      ui.text("Its ratings go with it. You can undo that only until you quit.")
      if removal is :of_phrase {
        ui.text("It counts as never sung, so later times may move up.")
      }

      key_line([("y", "remove"), ("n or Esc", "keep")])
    })

    if ui.is_pressed(:char('y')) {
      app.removal = none
      match removal {
        :of_phrase => app.remove_phrase()
        :of_take => app.remove_take()
      }
    }

    if ui.is_pressed(:char('n')) or ui.is_pressed(:escape) { app.removal = none }
  })
}

fn removal_question(app: App, removal: Removal) -> Text {
  match removal {
    :of_phrase => "Remove the phrase {app.sheet.song.phrases[app.cursor.at].name}?"
    :of_take => "Remove take {app.sheet.song.takes[app.cursor.source].name}?"
  }
}

fn form_dialog(edit app: App) {
  title = (app.form else return).title
  ui.dialog("form", title, width: :fixed(60), () => {
    if edit app.form is some(open) and form_fields(edit open) {
      if app.submit_form() is some(wrong) { ui.focus("field {wrong}") }
    }

    if ui.is_pressed(:escape) { app.form = none }
  })
}

// Returns true when Enter is pressed.
fn form_fields(edit open: Form) -> Bool {
  var is_submitted = false
  for number in 0..open.fields.size {
    ui.row(padding: (1, 0), () => {
      ui.label(
        open.fields[number].name.label,
        style: Style { bold: ui.has_focus("field {number}") },
        width: :fixed(form_label_width),
      )
      if ui.text_input("field {number}", edit open.fields[number].value) { is_submitted = true }
    })
  }

  ui.column(padding: (1, 0), () => {
    ui.text(open.problem, style: ui.theme().error)
    key_line([("Enter", "save"), ("Tab", "next"), ("Ctrl-U", "clear"), ("Esc", "cancel")])
  })

  is_submitted
}

fn viewing_keys(edit app: App, columns: Size) {
  room = columns - 1  // A long page has a scroll bar.
  if ui.is_pressed(:char('e')) { app.open_page(report.of_sheet(app.sheet.value, room).text) }
  if ui.is_pressed(:char('?')) { app.open_page(help.text) }
  if ui.is_pressed(:up) { app.move_by(-1, 0) }
  if ui.is_pressed(:down) { app.move_by(1, 0) }
  if ui.is_pressed(:left) { app.move_by(0, -1) }
  if ui.is_pressed(:right) { app.move_by(0, 1) }
  if ui.is_pressed(:page_up) { app.move_by(-page_rows, 0) }
  if ui.is_pressed(:page_down) { app.move_by(page_rows, 0) }
  if ui.is_pressed(:home) { app.move_by(-app.cursor.at, 0) }
  if ui.is_pressed(:end) { app.move_by(app.sheet.song.phrases.size, 0) }
}
