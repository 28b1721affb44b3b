// best-take [--print | --reaper] FILE
//
// Assembles the strongest performance of a song from its takes.
import cli
import file_details
import io
import printf
import screen_io { ScreenIo }
import terminal
import extra/term_ui as ui
import ./app { App }
import ./reaper
import ./report
import ./rescue { Rescue }
import ./song_file { SongFile }
import ./view

// Nothing writes a file but the save, which won't replace what someone else has written. The
// rescue files also need their folder made, synced and locked.
claim never uses files except [
  files.read,
  SongFile.save,
  file_details.make_folder,
  io.sync_parent,
  io.lock,
]

// Rates the takes of the song in FILE, and finds the best path through them.
data Options {
  file: cli.File,
  print: Bool,   // just print the edit list
  reaper: Bool,  // just print it as a Reaper project, which needs a backing tempo
} where not (print and reaper), "--print and --reaper can't be used together"

Options is cli.Cli { file as "FILE" }

// How long the program has to finish after a signal such as SIGTERM.
const time_to_stop = 5s

// How often a failed save is tried again, and a saved song's file is checked.
const save_interval = 2s

// Why the latest save failed, and what became of the song.
data Unsaved { problem: Text, outcome: rescue.Outcome }

type State { app: App, file: SongFile, rescue: Rescue = Rescue.new(), unsaved: Unsaved? = none }

// Once the song has been changed, makes sure that it's in its own file, or else in the rescue file.
fn State.save(edit self) {
  // A run that has changed nothing writes nothing. In any other, either this very version was
  // saved, or it went to the rescue, whose answer is what's shown.
  claim if @app.revision == 0 {
    SongFile.save never called and Rescue.save never called
  } else {
    match @unsaved {
      none => SongFile.save(song: @app.sheet.song) returned _
      some(unsaved) => Rescue.save(song: @app.sheet.song) returned unsaved.outcome
    }
  }

  if not @app.was_edited() { return }
  @unsaved = none
  @file.save(@app.sheet.song) catch e {
    @unsaved = Unsaved { problem: "{e}", outcome: @rescue.save(@app.sheet.song) }
  }
}

// Saves each change as it's made, and again from then on, since a save may fail and another program
// may change the file. The work goes on after a failure.
fn autosave(edit state: State) {
  has_changed = ui.has_changed("song", "{state.app.revision}")
  is_due = state.app.was_edited() and ui.every("save", save_interval)
  if has_changed or is_due { state.save() }
  if state.unsaved is some(unsaved) { view.unsaved_banner(unsaved.problem, unsaved.outcome) }
}

// Takes over the terminal, runs the view until it ends, and then puts the terminal back.
fn run_on_screen(edit state: State) -> ui.Ending {
  options = ui.Options { uses_mouse: false }
  (ending, received) = terminal.full_screen(time_to_stop, screen => with ScreenIo = screen.io() {
    ui.run(edit state, options, (edit draft, edit provider) => with ui.View = edit provider {
      view.show(edit draft.app)
      autosave(edit draft)
    })
  })

  // If a signal stopped the program, it exits by that signal once main has returned.
  if received is some(signal) { Signals.exit_with_signal(signal) }
  ending
}

fn complain(message: Str) -> u8 {
  io.print_error("best-take: {message}")
  1
}

fn complain_of_unsaved(unsaved: Unsaved, app: App) -> u8 {
  if unsaved.outcome is :rescued(path) {
    return complain("can't save the song, so it's in {path.display()}: {unsaved.problem}")
  }

  Console.print(song_file.printable(app.sheet.song))
  complain("can't save the song, so it's printed above: {unsaved.problem}")
}

// Returns 1 if there's no edit list to cut from.
fn print_report(app: App) -> u8 {
  printed = report.of_sheet(app.sheet.value)
  Console.print(printed.text)
  if printed.is_usable { 0 } else { 1 }
}

// Only the project goes to standard output, so that it can be sent straight to a file.
fn print_project(app: App) -> u8 {
  claim never uses files

  project = reaper.of_sheet(app.sheet.value) catch e {
    for reason in e.reasons {
      _ = complain("can't make a Reaper project. {printf.replace_control_chars(reason)}")
    }

    return 1
  }

  Console.print(project.text())
  for warning in project.warnings { io.print_error(printf.replace_control_chars(warning)) }
  0
}

fn main() -> u8 {
  options = cli.read<Options>("best-take") catch e { return cli.report(e) }
  (file, song) = song_file.open(options.file.path()) catch e {
    return complain("can't read the song: {e}")
  }

  if (options.print or options.reaper) and file.is_new() {
    return complain("can't read the song: no such file")
  }

  var state = State { app: App.new(song), file }
  if options.print { return print_report(state.app) }
  if options.reaper { return print_project(state.app) }

  // The song is saved even if the terminal has failed.
  ending: ui.Ending? = run_on_screen(edit state) catch e {
    _ = complain("can't use the terminal: {e}")
    none
  }

  state.save()
  if state.unsaved is some(unsaved) { return complain_of_unsaved(unsaved, state.app) }

  match ending {
    some(:quit) => {
      _ = print_report(state.app)  // It's no failure to quit before the table is finished.
      0
    }
    some(:interrupted) => 130  // as a shell reports Ctrl-C
    none => 1
  }
}
