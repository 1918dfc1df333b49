// When each piece will be ready, and whether that's late.
import time { Date }
import ./calendar { date_of }
import ./delays
import ./kiln { Kiln }
import ./plan { Plan }
import ./queue
import ./records { Entry, FiringId, Records }
import ./rows { PieceId }
import ./stack
import ./timetable
import ./work { Kind }

// Its last firing is marked as fired.
pub fn is_finished(records: Records, entry: Entry) -> Bool {
  last = if entry.piece.glaze is none { entry.bisque } else { entry.glaze }
  last is some(booking) and records.firings.get(booking.firing)?.is_fired == true
}

// The number of the day that a finished piece was unloaded, whatever the kiln's settings are now.
spec fn came_out(records: Records, entry: Entry) -> Int? {
  booking = try if entry.piece.glaze is none { entry.bisque } else { entry.glaze }
  firing = try records.firings.get(booking.firing)
  firing.date.day_number() + try firing.days_taken
}

// The piece's bisque was missed and > would put it on this date, too late for its glaze firing.
spec fn is_ruled_out(records: Records, entry: Entry, today: Date, start: Date) -> Bool {
  kiln = records.kiln
  id = entry.bisque?.firing else return false
  bisque = records.firings.get(id) else return false
  glaze = records.firing_for(entry, :glaze) else return false
  days_to_glaze =
    kiln.calendar.open_days(start.day_number() + kiln.firing_days, glaze.date.day_number())
  bisque.is_missed(kiln, today)
    and delays.is_next_day(records, id, today, start)
    and not glaze.is_fired
    and days_to_glaze < kiln.glazing_days
}

// Returns the day that the piece's last firing is unloaded, or none if it lacks a firing, or that
// one can't keep its date.
pub fn ready_on(plan: Plan, id: PieceId, today: Date) -> Date? {
  spec records = plan.records
  spec entry = plan.records.pieces[id]
  claim if result is some(day) and day < today { is_finished(records, entry) }
  claim every start: Date {
    if is_ruled_out(records, entry, today, start) { result is none }
  }

  if queue.lacks_any(plan.records.pieces[id]) { return none }
  last = last_unloading(plan, id, today, today.day_number())
  if last.is_as_booked { date_of(last.day) } else { none }
}

// Returns whether the piece will miss its due date, even if each firing that it's still waiting
// for comes as soon as it can. It's judged alone, as if no other waiting piece wanted the kiln.
pub fn is_late(plan: Plan, id: PieceId, today: Date) -> Bool {
  spec records = plan.records
  spec entry = plan.records.pieces[id]
  claim if today > entry.piece.due and not is_finished(records, entry) { result }
  claim if came_out(records, entry) is some(day) { result == (day > entry.piece.due.day_number()) }

  is_late_from(plan, id, today, today.day_number())
}

// Returns whether it will if the firings that it lacks can't start before the day `first_day`.
pub fn is_late_from(plan: Plan, id: PieceId, today: Date, first_day: Int) -> Bool {
  last_unloading(plan, id, today, first_day).day > plan.records.pieces[id].piece.due.day_number()
}

// The day that a piece came out of a firing, or the soonest that it can. `is_as_booked` says that
// the piece has that firing, and that it keeps its date.
data Unloading { day: Int, is_as_booked: Bool = false }

fn last_unloading(plan: Plan, id: PieceId, today: Date, first_day: Int) -> Unloading {
  claim plan.records.pieces.get(id) is some(entry)
    and (is_finished(plan.records, entry) or result.day >= min(today.day_number(), first_day))
    and if came_out(plan.records, entry) is some(day) { result.day == day }
  claim every start: Date {
    if is_ruled_out(plan.records, plan.records.pieces[id], today, start) { not result.is_as_booked }
  }

  (kiln, entry) = (plan.records.kiln, plan.records.pieces[id])
  handed_in = entry.piece.handed_in.day_number()
  from = max(first_day, handed_in)
  bisque = if entry.bisque is some(booking) {
    prove handed_in <= plan.records.firings[booking.firing].date.day_number()
    booked_unloading(plan, booking.firing, handed_in, today)
  } else if entry.piece.bisqued_on is some(date) {
    Unloading { day: kiln.unloading_day(date.day_number()), is_as_booked: true }
  } else {
    soonest_unloading(plan, id, :bisque, from)
  }

  prove every start: Date {
    if is_ruled_out(plan.records, entry, today, start) { is_out_on(kiln, start, bisque.day) }
  }

  if entry.piece.glaze is none { return bisque }
  glazed = kiln.glazed_by(bisque.day)
  booking = entry.glaze else return soonest_unloading(plan, id, :glaze, max(from, glazed))
  prove every start: Date {
    if is_ruled_out(plan.records, entry, today, start) {
      plan.records.firings[booking.firing].date.day_number() < glazed
    }
  }

  booked_unloading(plan, booking.firing, glazed, today)
}

// A firing with this start is cool by that day, and has had no open day to be unloaded before it.
spec fn is_out_on(kiln: Kiln, start: Date, day: Int) -> Bool {
  cool = start.day_number() + kiln.firing_days
  every end: Int {
    kiln.calendar.open_days(cool, end) == kiln.calendar.open_days(day, end)
  }
}

// The piece is in this firing, and can be fired from the day `from`. That's after the firing's date
// only if a missed bisque leaves no time to glaze.
fn booked_unloading(plan: Plan, id: FiringId, from: Int, today: Date) -> Unloading {
  spec booked = plan.records.firings[id]
  claim if result.is_as_booked { booked.is_fired or from <= booked.date.day_number() }
  claim every start: Date {
    if booked.is_missed(plan.records.kiln, today)
        and delays.is_next_day(plan.records, id, today, start)
        and from <= start.day_number() {
      is_out_on(plan.records.kiln, start, result.day)
    }
  }

  (kiln, firing) = (plan.records.kiln, plan.records.firings[id])
  if firing.is_fired or (from <= firing.date.day_number() and not firing.is_missed(kiln, today)) {
    return Unloading { day: firing.unloading_day(kiln), is_as_booked: true }
  }

  start = max(delays.soonest_start(plan, id, today), kiln.calendar.first_open(from))
  Unloading { day: kiln.unloading_day(start) }
}

// The piece lacks this kind of firing, and takes a place in an unfired one or else has a new one.
fn soonest_unloading(plan: Plan, id: PieceId, kind: Kind, from: Int) -> Unloading {
  claim result.day > from

  kiln = plan.records.kiln
  free_day = timetable.first_free(kiln, plan.turns, from, :all_firings)
  sooner = plan.turns.first_where(turn => {
    from <= turn.start < free_day and could_take(plan, turn.firing, id, kind)
  })

  Unloading { day: sooner?.out else kiln.unloading_day(free_day) }
}

// It's an unfired firing of this kind, which suits the piece and has a place for it.
fn could_take(plan: Plan, number: FiringId, id: PieceId, kind: Kind) -> Bool {
  (firing, entry) = (plan.records.firings[number], plan.records.pieces[id])
  firing.kind == kind
    and work.mismatch(firing, entry.piece) is none
    and plan.loads.get(number) is some(shelves)
    and stack.has_place_in_load(plan.records.kiln, shelves, entry.pot(id))
}
