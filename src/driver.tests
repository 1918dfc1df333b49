// Types into the view and reads its screen, with no terminal.
import extra/term_ui as ui
import extra/tui
import ./app { App }
import ./plan { Plan }
import ./samples { january }
import ./view

pub const up = "\x1b[A"
pub const down = "\x1b[B"
pub const right = "\x1b[C"
pub const left = "\x1b[D"
pub const escape = "\x1b"
pub const clear_field = "\x15"

pub data Driver { app: App, session: ui.Session, frame: tui.Frame }

// It's the 8th of January.
pub fn Driver.new(plan: Plan, size: (Int, Int) = (80, 24)) -> Driver {
  var driver = Driver {
    app: App.new(plan, january(8)),
    session: ui.Session.new(size),
    frame: tui.Frame.new(size),
  }

  driver.press("")
  driver
}

pub fn Driver.press(edit self, keys: Str) {
  @session.send_keys(keys, uses_alt: false)
  @frame = @session.render((edit provider) => with ui.View = edit provider { view.show(edit @app) })
}

// Returns the screen's text with each run of spaces as one, so that tests don't depend on columns.
pub fn Driver.screen(self) -> Text { squeezed(@frame.text()) }

pub fn Driver.selection(self) -> Text { squeezed(ui.highlighted_text(@frame)) }

// Returns the side panel's text as one line, however it's wrapped. No box may be open.
pub fn Driver.side_panel(self) -> Text { @text_after_border(3) }

// Returns the same for a box that's open over the outline.
pub fn Driver.box(self) -> Text { @text_after_border(2) }

fn Driver.text_after_border(self, count: Size) -> Text {
  cells = @frame.text().lines().map(line => Text(line.split_text("│").get(count) else ""))
  squeezed(cells.join(" "))
}

fn squeezed(text: Str) -> Text {
  text.lines().map(line => line.words().list().join(" ")).join("\n")
}
