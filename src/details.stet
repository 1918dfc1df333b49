// The panel beside the outline, which describes and draws the selected row.
import extra/term_ui as ui
import extra/tui { Style }
import ./app { App }
import ./headroom
import ./lateness
import ./measures { cm, long_date, short_date }
import ./pictures
import ./records { FiringId }
import ./rows { PieceId }
import ./stack

// With fewer rows than this, there's room for only one picture.
const rows_for_both_pictures = 32

pub fn show(app: App, rows: Size) {
  shows_both = rows >= rows_for_both_pictures
  match app.row() {
    :firing(firing) => {
      firing_summary(app, firing)
      kiln_picture(app, firing)
    }
    :shelf(firing, shelf) => {
      shelf_picture(app, firing, shelf)
      if shows_both { kiln_picture(app, firing) }
    }
    :loaded(id, firing, shelf) => {
      piece_summary(app, id)
      waste_advice(app, id, firing, shelf)
      kiln_picture(app, firing)
      if shows_both { shelf_picture(app, firing, shelf) }
    }
    :waiting(id, _) => piece_summary(app, id)
    :queue(_) => ui.text(
      "Check the kiln's measurements with k, and add pieces with a.\n\n"
        + "Plan a bisque firing with b or a glaze firing with g. Then f fills it, starting with "
        + "the work that has waited longest.\n\nOr let n plan all the firings."
    )
  }
}

fn firing_summary(app: App, id: FiringId) {
  (kiln, firing) = (app.plan.records.kiln, app.plan.records.firings[id])
  ui.label(long_date(firing.date), style: Style { bold: true })
  shelves = app.plan.loads.get(id) else return ui.text("This firing has been fired.")
  count = shelves.sum(shelf => shelf.spots.size)
  ui.label(
    "{count.with_noun("piece", "pieces")}, {cm(kiln.height - stack.height(kiln, shelves))} cm spare"
  )
  if firing.date < app.today {
    warning("Its day has passed. Mark it fired, or edit its date.")
  }
}

fn piece_summary(app: App, id: PieceId) {
  piece = app.plan.records.pieces[id].piece
  ui.label("{piece.name}, {piece.student}", style: Style { bold: true })
  ui.label("{cm(piece.width)} × {cm(piece.depth)}, {cm(piece.height)} cm high")
  ui.label("Bisque {piece.bisque}°C")
  ui.label(if piece.glaze is some(glaze) { "Glaze {glaze}°C" } else { "No glaze" })
  due = "Due {short_date(piece.due)}"
  if lateness.is_late(app.plan, id, app.today) { warning("{due}: late") } else { ui.label(due) }
}

fn waste_advice(app: App, id: PieceId, firing: FiringId, shelf: Size) {
  shelves = app.plan.loads.get(firing) else return
  cost = headroom.tall_pieces(app.plan.records.kiln, shelves[shelf]).get(id) else return
  warning("▲ It costs this shelf {cm(cost)} cm of headroom.")
}

fn warning(text: Str) { ui.text(text, style: Style { color: :yellow }) }

fn kiln_picture(app: App, firing: FiringId) {
  shelves = app.plan.loads.get(firing) else return
  ui.canvas(
    (edit frame) => pictures.draw_kiln(
      edit frame,
      app.plan.records.kiln,
      shelves,
      app.row().piece_id(),
    )
  )
}

fn shelf_picture(app: App, firing: FiringId, shelf: Size) {
  shelves = app.plan.loads.get(firing) else return ui.text("This firing has been fired.")
  ui.label("Shelf {shelf + 1} from above", style: Style { bold: true })
  ui.canvas(
    (edit frame) => pictures.draw_shelf(
      edit frame,
      app.plan.records.kiln,
      shelves[shelf],
      app.row().piece_id(),
    )
  )
}
