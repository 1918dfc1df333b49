// The plan as an outline: firings by date, their shelves from the top down, the pieces on each, and
// then the pieces that are waiting.
import time { Date }
import ./headroom
import ./lateness
import ./measures { cm, short_date }
import ./obstacles { Obstacle }
import ./plan { Plan }
import ./queue
import ./records { FiringId }
import ./rows { PieceId }
import ./stack { Shelf }
import ./work { Kind }

pub type Row =
  | firing(FiringId)
  | shelf(FiringId, Size)
  | loaded(PieceId, FiringId, shelf: Size)
  | queue(Kind)
  | waiting(PieceId, Kind)

pub fn Row.piece_id(self) -> PieceId? {
  if self is :loaded(id, _, _) | :waiting(id, _) { id } else { none }
}

pub fn Row.firing_id(self) -> FiringId? {
  if self is :firing(id) | :shelf(id, _) | :loaded(_, id, _) { id } else { none }
}

pub fn Row.parent(self) -> Row? {
  match self {
    :firing(_) | :queue(_) => none
    :shelf(firing, _) => :firing(firing)
    :loaded(_, firing, shelf) => :shelf(firing, shelf)
    :waiting(_, kind) => :queue(kind)
  }
}

// Returns the rows that aren't inside a folded one.
pub fn visible_rows(plan: Plan, folded: Set<Row>) -> List<Row> {
  var all = List<Row>()
  for firing in plan.records.firings_by_date() {
    all.push(:firing(firing))
    if folded.has(:firing(firing)) { continue }
    for shelf, pots in reverse plan.records.groups(firing) {
      all.push(:shelf(firing, shelf))
      if folded.has(:shelf(firing, shelf)) { continue }
      for pot in pots.sorted_by(pot => -pot.height) { all.push(:loaded(pot.id, firing, shelf)) }
    }
  }

  for kind in Kind.all {
    all.push(:queue(kind))
    if folded.has(:queue(kind)) { continue }
    for id in queue.waiting(plan.records, kind) { all.push(:waiting(id, kind)) }
  }

  all
}

// Returns the piece's row for its firing of this kind.
pub fn piece_row(plan: Plan, id: PieceId, kind: Kind) -> Row {
  booking = plan.records.pieces[id].booking(kind) else return :waiting(id, kind)
  shelf = plan.records.groups(booking.firing).find_where(pots => pots.any(pot => pot.id == id))
  :loaded(id, booking.firing, shelf else panic("a booked piece is on a shelf"))
}

// What a row says. `warning` is empty unless something needs the technician's attention.
pub data Line { title: Text, warning: Text = "", figure: Text }

pub fn line(plan: Plan, row: Row, today: Date) -> Line {
  match row {
    :firing(id) => firing_line(plan, id, today)
    :shelf(firing, shelf) => shelf_line(plan, firing, shelf)
    :loaded(id, firing, shelf) => {
      cost = if plan.loads.get(firing) is some(shelves) {
        headroom.tall_pieces(plan.records.kiln, shelves[shelf]).get(id)
      } else {
        none
      }

      waste = if cost is some(height) { "▲ wastes {cm(height)}" } else { "" }
      piece_line(plan, id, today, waste, "{cm(plan.records.pieces[id].piece.height)} cm")
    }
    :queue(kind) => {
      count = plan.records.pieces.count((_, entry) => queue.is_waiting(entry, kind))
      Line { title: "Waiting for {kind.name}", figure: count.with_noun("piece", "pieces") }
    }
    :waiting(id, _) => {
      entry = plan.records.pieces[id]
      is_too_big = obstacles.is_too_big(plan.records.kiln, entry.pot(id))
      days = time.days_between(entry.piece.handed_in, today)
      wait = if days < 0 { "not in" } else { days.with_noun("day", "days") }
      piece_line(plan, id, today, if is_too_big { "{Obstacle.too_big}" } else { "" }, wait)
    }
  }
}

fn firing_line(plan: Plan, id: FiringId, today: Date) -> Line {
  kiln = plan.records.kiln
  firing = plan.records.firings[id]
  title = "Firing {id}: {firing.heat_label()}, {short_date(firing.date)}"
  shelves = plan.loads.get(id) else return Line { title, figure: "fired" }
  tall_count = shelves.sum(shelf => headroom.tall_pieces(kiln, shelf).size)
  mark = if firing.date < today { "past" } else if tall_count > 0 { "▲{tall_count}" } else { "" }
  closed = if kiln.calendar.is_open(firing.date.day_number()) { "" } else { "closed" }
  warning = Text("{closed} {mark}".trim())
  Line { title, warning, figure: "{cm(stack.height(kiln, shelves))}/{cm(kiln.height)}" }
}

fn shelf_line(plan: Plan, firing: FiringId, at: Size) -> Line {
  shelves = plan.loads.get(firing) else return Line { title: "Shelf {at + 1}", figure: "" }
  Line {
    title: "Shelf {at + 1}, {posts_label(shelves[at])}",
    figure: shelves[at].spots.size.with_noun("piece", "pieces"),
  }
}

pub fn posts_label(shelf: Shelf) -> Text {
  if shelf.post is some(post) { "with {cm(post)} cm posts" } else { "on top" }
}

fn piece_line(plan: Plan, id: PieceId, today: Date, warning: Str, figure: Str) -> Line {
  entry = plan.records.pieces[id]
  clash = if obstacles.cannot_fire(entry) { " {Obstacle.cannot_fire}" } else { "" }
  late = if lateness.is_late(plan, id, today) { " late" } else { "" }
  Line {
    title: "#{id} {entry.piece.name}, {entry.piece.student}",
    warning: "{warning}{clash}{late}".trim(),
    figure,
  }
}
