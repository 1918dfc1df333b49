// The boxes that open over the outline.
import extra/term_ui as ui
import extra/tui { Style }
import ./app { App, Move, Notice, Preview, Search }
import ./form { Field, Form }
import ./outline { Row }
import ./sheets { Sheet }
import ./students

pub fn show(edit app: App) {
  match copy app.dialog else return {
    :form(form) => form_dialog(edit app, form)
    :delete(row) => delete_dialog(edit app, row)
    :move(move) => move_dialog(edit app, move)
    :sheet(sheet) => sheet_dialog(edit app, sheet)
    :students(search) => students_dialog(edit app, search)
    :preview(preview) => preview_dialog(edit app, preview)
  }
}

pub fn notice(shown: Notice) {
  ui.text(shown.text, style: Style { color: if shown.is_refusal { :red } else { :green } })
}

fn form_dialog(edit app: App, take form: Form) {
  ui.dialog("form", copy form.title, width: :fixed(72), () => {
    var is_submitted = false
    for field, edit text in form.texts {
      if form_field(field, edit text) { is_submitted = true }
    }

    app.dialog = :form(form)
    if is_submitted and app.submit(form) is some(field) { ui.focus(field.name) }
    ui.separator()
    for field, _ in form.texts {
      if ui.has_focus(field.name) { ui.label(field.hint, style: ui.theme().muted) }
    }

    notice(app.notice)
    action = if form.subject is :period { "preview" } else { "save" }
    ui.label("Tab next field  Ctrl-U clear it  Enter {action}  Esc cancel")
    if ui.is_pressed(:escape) { app.close_dialog() }
  })
}

fn form_field(field: Field, edit text: Text) -> Bool {
  var is_submitted = false
  ui.row(gap: 1, () => {
    style = if ui.has_focus(field.name) { ui.theme().focus } else { Style {} }
    ui.label(field.label, style: style, align: :right, width: :fixed(17))
    is_submitted = ui.text_input(field.name, edit text)
  })

  is_submitted
}

fn delete_dialog(edit app: App, row: Row) {
  title = outline.line(app.plan, row, app.today).title
  ui.dialog("delete", "Delete?", width: :fixed(60), () => {
    ui.text(title)
    if row is :firing(id) {
      ui.text(match app.plan.records.firings[id].kind {
        :bisque => "Its pieces go back to waiting, and leave their glaze firings."
        :glaze => "Its pieces go back to waiting."
      })
    }

    if ui.is_pressed(:char('y'), help: "delete") { app.delete(row) }
    if row is :firing(id) and ui.is_pressed(:char('l'), help: "and every later unfired one") {
      app.delete_firings_from(id)
    }

    if ui.is_pressed(:char('n'), help: "keep") or ui.is_pressed(:escape) { app.close_dialog() }
    ui.key_help()
  })
}

fn move_dialog(edit app: App, move: Move) {
  name = copy app.plan.records.pieces[move.piece].piece.name
  ui.dialog("move", "Move #{move.piece} {name} to", width: :fixed(78), () => {
    rows = min(move.places.size, 14)
    selected = ui.list("places", move.places.size, move.selected, height: :fixed(rows), at => {
      place = move.places[at]
      ui.row(gap: 1, style: Style { dim: place.outcome is :refused(_) }, () => {
        ui.label(place.title, width: :fill)
        if place.is_past {
          ui.label("past", style: Style { color: :yellow, bold: true })
        }

        ui.label("{place.outcome}")
      })
    })

    app.dialog = :move(Move { ..move, selected })
    place = move.places[selected]
    if ui.is_pressed(:enter, help: "move") { app.move_piece(move.piece, place.firing, place.slot) }
    if ui.is_pressed(:escape, help: "cancel") { app.close_dialog() }
    ui.key_help()
  })
}

fn sheet_dialog(edit app: App, sheet: Sheet) {
  ui.dialog("sheet", "Loading sheet", width: :percent(100), height: :percent(100), () => {
    lines = sheet.text.lines()
    ui.scroll_list("lines", lines.size, at => ui.text(lines[at]))
    if ui.is_pressed(:enter, help: "save as {sheet.file_name}") { app.print(sheet) }
    if ui.is_pressed(:escape, help: "close") { app.close_dialog() }
    ui.key_help()
  })
}

fn preview_dialog(edit app: App, preview: Preview) {
  ui.dialog("preview", "Plan the waiting work", width: :percent(100), height: :percent(100), () => {
    ui.scroll_list("lines", preview.lines.size, at => ui.text(preview.lines[at]))
    if ui.is_pressed(:enter, help: "accept") { app.accept_preview(preview) }
    if ui.is_pressed(:escape, help: "cancel") { app.close_dialog() }
    ui.key_help()
  })
}

fn students_dialog(edit app: App, search: Search) {
  ui.dialog("students", "Where is my work?", width: :percent(100), height: :percent(100), () => {
    var name = copy search.name
    is_submitted = ui.text_input("name", edit name, placeholder: "Type a student's name")
    if name != search.name { app.find_students(name) }
    ui.separator()
    if search.lines.is_empty() { ui.label("No work was found.") }

    // A new search starts at the top.
    ui.component(search.name, () => {
      ui.scroll_list(
        "lines",
        search.lines.size,
        takes_focus: false,
        at => ui.text(search.lines[at]),
      )
    })

    if ui.is_pressed(:up) { ui.scroll_by("lines", -1) }
    if ui.is_pressed(:down) { ui.scroll_by("lines", 1) }
    ui.label("↑ ↓ scroll  Enter save everyone's as students.txt  Esc close")
    if is_submitted { app.print(students.sheet(app.plan, app.today)) }
    if ui.is_pressed(:escape) { app.close_dialog() }
  })
}
