// best-take FILE
//
// Assembles the strongest performance of a song from its takes.
import cli
import io
import screen_io { ScreenIo }
import terminal
import extra/term_ui as ui
import ./app { App }
import ./song_file
import ./view

// Rates the takes of the song in FILE, and finds the best path through them.
data Options { file: cli.File }

Options is cli.Cli { file as "FILE" }

// How long the program has to finish after a signal such as SIGTERM.
const time_to_stop = 5s

// Takes over the terminal, runs the view until it ends, and then puts the terminal back.
fn run_on_screen(edit app: App) -> ui.Ending {
  options = ui.Options { uses_mouse: false, uses_alt: false }
  (ending, received) = terminal.full_screen(time_to_stop, screen => with ScreenIo = screen.io() {
    ui.run(edit app, options, (edit draft, edit provider) => with ui.View = edit provider {
      view.show(edit draft)
    })
  })

  // If a signal stopped the program, it exits by that signal once main has returned.
  if received is some(signal) { Signals.exit_with_signal(signal) }
  ending
}

fn complain(message: Str) -> u8 {
  io.print_error("best-take: {message}")
  1
}

fn main() -> u8 {
  options = cli.read<Options>("best-take") catch e { return cli.report(e) }
  song = song_file.load(options.file.path()) catch e { return complain("can't read the song: {e}") }

  var app = App.new(song)
  ending = run_on_screen(edit app) catch e { return complain("can't use the terminal: {e}") }

  match ending {
    :quit => 0
    :interrupted => 130  // as a shell reports Ctrl-C
  }
}
