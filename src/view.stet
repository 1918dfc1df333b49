// What the screen shows, and what each key does.
import extra/term_ui as ui
import extra/tui { Style }
import ./app { App }
import ./details
import ./dialogs
import ./measures { long_date }
import ./outline { Row }

// A narrower screen shows only the outline.
const columns_for_details = 80

// This runs again after every key or timer, so change the state only inside a handler, such as
// `if ui.is_pressed(…)` or `if ui.every(…)`.
pub fn show(edit app: App) {
  ui.row(padding: (1, 0), () => {
    ui.label("Kiln Shelf Planner", style: Style { bold: true }, width: :fill)
    ui.label(long_date(app.today))
  })

  if app.save_error is some(reason) {
    ui.label("NOT SAVED: {reason}", style: Style { color: :red, reverse: true })
  }

  ui.with_size((columns, rows) => ui.row(() => {
    ui.panel("Firings", () => {
      app.selected =
        ui.list("outline", app.rows.size, app.selected, at => outline_row(app, app.rows[at]))
    })

    if columns >= columns_for_details {
      ui.panel("", width: :percent(35), height: :fill, () => details.show(app, rows))
    }
  }))

  if app.dialog is none { dialogs.notice(app.notice) }
  handle_keys(edit app)
  ui.key_help()
  dialogs.show(edit app)
}

fn outline_row(app: App, row: Row) {
  line = outline.line(app.plan, row, app.today)
  mark = if app.folded.has(row) { "▸" } else { "▾" }
  (indent, style) = match row {
    :firing(_) | :queue(_) => ("{mark} ", Style { bold: true })
    :shelf(_, _) => ("  {mark} ", Style { color: :cyan })
    :loaded(_, _, _) | :waiting(_, _) => (Text("     "), Style {})
  }

  ui.row(gap: 1, () => {
    ui.label(indent + line.title, style: style, width: :fill)
    if not line.warning.is_empty() {
      ui.label(line.warning, style: Style { color: :yellow, bold: true })
    }

    ui.label(line.figure)
  })
}

fn handle_keys(edit app: App) {
  if ui.is_pressed(:left) { app.fold() }
  if ui.is_pressed(:right) { app.unfold() }
  row = app.row()
  if row.piece_id() is not none and ui.is_pressed(:char('m'), help: "move") { app.choose_place() }
  if row is :shelf(_, _) | :loaded(_, _, _) {
    if ui.is_pressed(:char('+'), help: "up") { app.shift(is_up: true) }
    if ui.is_pressed(:char('-'), help: "down") { app.shift(is_up: false) }
  }

  if row is :loaded(id, firing, _) and ui.is_pressed(:char('w'), help: "take out") {
    app.take_out(id, firing)
  }

  if row.firing_id() is some(firing) and ui.is_pressed(:char('f'), help: "fill") {
    app.fill(firing)
  }

  if row is :firing(firing) {
    help = if app.plan.records.firings[firing].is_fired { "reopen" } else { "mark fired" }
    if ui.is_pressed(:char('d'), help: help) { app.toggle_fired(firing) }
  }

  if row is not :queue(_) and ui.is_pressed(:char('e'), help: "edit") { app.edit_selected() }
  if row is not :queue(_) | :shelf(_, _) and ui.is_pressed(:char('x'), help: "delete") {
    app.open(:delete(row))
  }

  if ui.is_pressed(:char('a'), help: "add piece") { app.new_piece() }
  if ui.is_pressed(:char('b'), help: "new bisque") { app.new_firing(:bisque) }
  if ui.is_pressed(:char('g'), help: "new glaze") { app.new_firing(:glaze) }
  if ui.is_pressed(:char('k'), help: "kiln") { app.edit_kiln() }
  if ui.is_pressed(:char('u'), help: "undo") { app.undo() }
  if ui.is_pressed(:char('q'), help: "quit") { ui.quit() }
}
