// The main screen: the outline, and the details beside it.
import extra/term_ui as ui
import extra/tui { Style }
import ./app { App, Notice }
import ./details
import ./dialogs
import ./keys
import ./measures { long_date }
import ./outline { Row }

// A narrower screen shows only the outline.
const columns_for_details = 80

// This runs again after every key or timer, so change the state only inside a handler, such as
// `if ui.is_pressed(…)` or `if ui.every(…)`.
pub fn show(edit app: App) {
  ui.row(padding: (1, 0), () => {
    ui.label("Kiln Shelf Planner", style: Style { bold: true }, width: :fill)
    ui.label(long_date(app.today))
  })

  if app.save_error is some(reason) {
    ui.label("NOT SAVED: {reason}", style: Style { color: :red, reverse: true })
  }

  ui.with_size((columns, rows) => ui.row(() => {
    ui.panel("Firings", () => {
      app.selected =
        ui.list("outline", app.rows.size, app.selected, at => outline_row(app, app.rows[at]))
    })

    if columns >= columns_for_details {
      ui.panel("", width: :percent(35), height: :fill, () => details.show(app, rows))
    }
  }))

  dialogs.notice(if app.dialog is none { app.notice } else { Notice {} })
  keys.handle(edit app)
  dialogs.show(edit app)
}

fn outline_row(app: App, row: Row) {
  line = outline.line(app.plan, row, app.today)
  mark = if app.folded.has(row) { "▸" } else { "▾" }
  (indent, style) = match row {
    :firing(_) | :queue(_) => ("{mark} ", Style { bold: true })
    :shelf(_, _) => ("  {mark} ", Style { color: :cyan })
    :loaded(_, _, _) | :waiting(_, _) => (Text("     "), Style {})
  }

  ui.row(gap: 1, () => {
    ui.label(indent + line.title, style: style, width: :fill)
    if not line.warning.is_empty() {
      ui.label(line.warning, style: Style { color: :yellow, bold: true })
    }

    ui.label(line.figure)
  })
}
