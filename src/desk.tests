// A Desk runs the view with no terminal and no files, which is much quicker than a scene.
import extra/term_ui as ui
import extra/tui
import ./app { App }
import ./song { Song }
import ./view

pub data Desk { app: App, session: ui.Session, has_banner: Bool = false }

pub fn Desk.new(take song: Song, size: (Int, Int) = (80, 24)) -> Desk {
  Desk { app: App.new(song), session: ui.Session.new(size) }
}

// Returns the text on the screen after these keys.
pub fn Desk.press(edit self, keys: Str) -> Text { @frame_after(keys).text() }

pub fn Desk.frame_after(edit self, keys: Str) -> tui.Frame {
  @session.send_keys(keys)
  @session.render((edit provider) => with ui.View = edit provider {
    view.show(edit @app)
    if @has_banner { view.unsaved_banner("it's full", :failed("it's full")) }
  })
}

// The lines of the table's body, without their trailing spaces.
pub fn body(screen: Str, count: Size) -> List<Text> {
  screen.lines()[5..5 + count].map(line => Text(line.trim_end()))
}
