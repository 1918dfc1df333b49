// What's allowed but worth pointing out: work that will be late.
import time { Date }
import ./delays
import ./plan { Plan }
import ./queue
import ./records { Entry, FiringId, Records }
import ./rows { PieceId }
import ./stack
import ./timetable
import ./work { Firing, Kind }

// Its last firing is marked as fired.
pub fn is_finished(records: Records, entry: Entry) -> Bool {
  last = if entry.piece.glaze is none { entry.bisque } else { entry.glaze }
  last is some(booking) and records.firings.get(booking.firing)?.is_fired == true
}

// The number of the day that a finished piece was unloaded, whatever the kiln's settings are now.
spec fn came_out(records: Records, entry: Entry) -> Int? {
  booking = try if entry.piece.glaze is none { entry.bisque } else { entry.glaze }
  firing = try records.firings.get(booking.firing)
  firing.date.day_number() + try firing.days_taken
}

// The piece's bisque was missed and > would put it on this date, too late for its glaze firing.
spec fn is_ruled_out(records: Records, entry: Entry, today: Date, start: Date) -> Bool {
  kiln = records.kiln
  id = entry.bisque?.firing else return false
  bisque = records.firings.get(id) else return false
  glaze = records.firing_for(entry, :glaze) else return false
  days_to_glaze =
    kiln.calendar.open_days(start.day_number() + kiln.firing_days, glaze.date.day_number())
  bisque.is_missed(kiln, today)
    and delays.is_next_day(records, id, today, start)
    and not glaze.is_fired
    and days_to_glaze < kiln.glazing_days
}

// Returns the day that a finished piece is unloaded, or none if its last firing isn't planned, or
// can no longer go as planned.
pub fn ready_on(plan: Plan, entry: Entry, today: Date) -> Date? {
  spec records = plan.records
  claim if result is some(day) and day < today { is_finished(records, entry) }
  claim every start: Date {
    if is_ruled_out(records, entry, today, start) { result is none }
  }

  last = if entry.piece.glaze is none {
    planned_bisque(plan.records, entry, today)
  } else {
    planned_glaze(plan, entry, today)
  }

  (try last).out_on(plan.records.kiln)
}

// Returns whether the piece will miss its due date, even if each firing that it's still waiting
// for comes as soon as it can. It's judged alone, as if no other waiting piece wanted the kiln.
pub fn is_late(plan: Plan, id: PieceId, today: Date) -> Bool {
  spec records = plan.records
  spec entry = plan.records.pieces[id]
  claim if today > entry.piece.due and not is_finished(records, entry) { result }
  claim if came_out(records, entry) is some(day) { result == (day > entry.piece.due.day_number()) }

  is_late_from(plan, id, today, today.day_number())
}

// Returns whether it will if the firings that it lacks can't start before the day `first_day`.
pub fn is_late_from(plan: Plan, id: PieceId, today: Date, first_day: Int) -> Bool {
  last_unloading(plan, id, today, first_day) > plan.records.pieces[id].piece.due.day_number()
}

// Returns the number of the day that the piece's last firing came out, or the soonest that it can.
fn last_unloading(plan: Plan, id: PieceId, today: Date, first_day: Int) -> Int {
  claim plan.records.pieces.get(id) is some(entry)
    and (is_finished(plan.records, entry) or result >= min(today.day_number(), first_day))
    and if came_out(plan.records, entry) is some(day) { result == day }

  (records, entry) = (plan.records, plan.records.pieces[id])
  kiln = records.kiln
  from = max(first_day, entry.piece.handed_in.day_number())
  bisque_out = if queue.lacks(entry, :bisque) {
    soonest_unloading(plan, id, :bisque, from)
  } else {
    bisque_unloading(plan, entry, today)
  }

  if entry.piece.glaze is none { return bisque_out }
  glazed = kiln.glazed_by(bisque_out)
  booking = entry.glaze else return soonest_unloading(plan, id, :glaze, max(from, glazed))
  if planned_glaze(plan, entry, today) is some(glaze) { return glaze.unloading_day(kiln) }
  start = delays.soonest_start(plan, booking.firing, today)
  kiln.unloading_day(max(start, kiln.calendar.first_open(glazed)))
}

// The piece lacks this kind of firing, and takes a place in a planned one or else has a new one.
fn soonest_unloading(plan: Plan, id: PieceId, kind: Kind, from: Int) -> Int {
  claim result > from

  kiln = plan.records.kiln
  free_day = timetable.first_free(kiln, plan.turns, from, :all_firings)
  sooner = plan.turns.first_where(turn => {
    from <= turn.start < free_day and could_take(plan, turn.firing, id, kind)
  })

  sooner?.out else kiln.unloading_day(free_day)
}

// It's an unfired firing of this kind, which suits the piece and has a place for it.
fn could_take(plan: Plan, number: FiringId, id: PieceId, kind: Kind) -> Bool {
  (firing, entry) = (plan.records.firings[number], plan.records.pieces[id])
  firing.kind == kind
    and work.mismatch(firing, entry.piece) is none
    and plan.loads.get(number) is some(shelves)
    and stack.has_place(plan.records.kiln, shelves, entry.pot(id))
}

// The piece is in a bisque firing, or came bisque fired.
fn bisque_unloading(plan: Plan, entry: Entry, today: Date) -> Int {
  (records, kiln) = (plan.records, plan.records.kiln)
  if planned_bisque(records, entry, today) is some(bisque) { return bisque.unloading_day(kiln) }
  if entry.bisque is some(missed) {
    return kiln.unloading_day(delays.soonest_start(plan, missed.firing, today))
  }

  kiln.unloading_day((entry.piece.bisqued_on else panic("it came bisque fired")).day_number())
}

// This is none if it's missed.
fn planned_bisque(records: Records, entry: Entry, today: Date) -> Firing? {
  bisque = try records.firing_for(entry, :bisque)
  if bisque.is_missed(records.kiln, today) { none } else { bisque }
}

// This is none if it's missed, or if a missed bisque leaves no time to glaze before it.
fn planned_glaze(plan: Plan, entry: Entry, today: Date) -> Firing? {
  records = plan.records
  glaze = try records.firing_for(entry, :glaze)
  if glaze.is_fired { return glaze }
  is_too_soon =
    glaze.date.day_number() < records.kiln.glazed_by(bisque_unloading(plan, entry, today))
  if is_too_soon or glaze.is_missed(records.kiln, today) { none } else { glaze }
}
