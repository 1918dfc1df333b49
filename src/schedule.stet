// The rules about which firings a piece may be in, and when.
import time
import ./kiln { Kiln }
import ./records { Entry, Records }
import ./work { Firing, Kind, Mismatch }

// Why a piece can't have the bookings that it has.
pub type Problem =
  | wrong_kind(Kind)
  | unsuited(Mismatch)
  | not_handed_in(time.Date)
  | already_bisqued
  | nothing_to_fire
  | no_bisque
  | bisque_not_fired
  | no_time_to_glaze(days_short: Int)

pub Problem is Shown {
  fn text(self) -> Text {
    match self {
      :wrong_kind(kind) => "its {kind.name} firing would be missing"
      :unsuited(mismatch) => "{mismatch}"
      :not_handed_in(date) => "it wasn't handed in until {date}"
      :already_bisqued => "it would be bisque fired twice"
      :nothing_to_fire => "it's bisqued and has no glaze, so it needs no firing"
      :no_bisque => "its glaze firing needs a bisque firing first"
      :bisque_not_fired => "it can't have been glaze fired before its bisque is fired"
      :no_time_to_glaze(days) =>
        "its glaze firing is {days.with_noun("day", "days")} too soon after its bisque"
    }
  }
}

// Each of the piece's firings exists, is of the right kind, and suits it.
pub spec fn is_suited(records: Records, entry: Entry) -> Bool {
  is_suited_for(records, entry, :bisque) and is_suited_for(records, entry, :glaze)
}

spec fn is_suited_for(records: Records, entry: Entry, kind: Kind) -> Bool {
  booked = if kind is :bisque { entry.bisque } else { entry.glaze }
  if booked is some(booking) {
    records.firings.get(booking.firing) is some(firing)
      and firing.kind == kind
      and work.suits(firing, entry.piece)
      and entry.piece.handed_in <= firing.date
  } else {
    true
  }
}

// A glaze firing comes after a bisque firing, which has time to cool and then leaves time to glaze.
pub spec fn is_in_order(records: Records, entry: Entry) -> Bool {
  booking = entry.glaze else return true
  glaze = records.firings.get(booking.firing) else return false
  if entry.piece.bisqued_on is some(date) {
    return follows(records.kiln, date, date.day_number() + records.kiln.firing_days, glaze)
  }

  first = entry.bisque else return false
  records.firings.get(first.firing) is some(bisque)
    and follows(records.kiln, bisque.date, bisque.cooling_day(records.kiln), glaze)
    and (bisque.is_fired or not glaze.is_fired)
}

// The days that a cool bisque waits to be unloaded are closed, so they don't count.
spec fn follows(kiln: Kiln, bisque_date: time.Date, cooling_day: Int, glaze: Firing) -> Bool {
  days_to_glaze = kiln.calendar.open_days(cooling_day, glaze.date.day_number())
  glaze.date > bisque_date and (glaze.is_fired or days_to_glaze >= kiln.glazing_days)
}

// A piece that came bisqued also has a glaze to be fired for, and no second bisque.
pub spec fn is_allowed(records: Records, entry: Entry) -> Bool {
  is_suited(records, entry)
    and is_in_order(records, entry)
    and (entry.piece.bisqued_on is none or (entry.bisque is none and entry.piece.glaze is not none))
}

pub fn problem(records: Records, entry: Entry) -> Problem? {
  claim (result is none) == is_allowed(records, entry)

  if entry.piece.bisqued_on is not none {
    if entry.bisque is not none { return :already_bisqued }
    if entry.piece.glaze is none { return :nothing_to_fire }
  }

  booking_problem(records, entry, :bisque)
    else booking_problem(records, entry, :glaze)
    else order_problem(records, entry)
}

fn booking_problem(records: Records, entry: Entry, kind: Kind) -> Problem? {
  booking = try entry.booking(kind)
  firing = records.firings.get(booking.firing) else return :wrong_kind(kind)
  if firing.kind != kind { return :wrong_kind(kind) }
  if work.mismatch(firing, entry.piece) is some(mismatch) { return :unsuited(mismatch) }
  if firing.date < entry.piece.handed_in { return :not_handed_in(entry.piece.handed_in) }
  none
}

fn order_problem(records: Records, entry: Entry) -> Problem? {
  glaze = try records.firing_for(entry, :glaze)
  bisque = records.firing_for(entry, :bisque)
  bisque_date = entry.piece.bisqued_on else bisque?.date else return :no_bisque
  if glaze.is_fired and bisque is some(first) and not first.is_fired { return :bisque_not_fired }

  // Fired firings mustn't stop the studio from allowing more time in future.
  first_day = if glaze.is_fired {
    bisque_date.day_number() + 1
  } else {
    try first_glaze_day(records, entry)
  }

  days_short = first_day - glaze.date.day_number()
  if days_short > 0 { :no_time_to_glaze(days_short) } else { none }
}

// Returns the first day for the piece's glaze firing, or none if it has no bisque.
pub fn first_glaze_day(records: Records, entry: Entry) -> Int? {
  claim (result is none) == (bisque_cools(records, entry) is none)
  claim if result is some(first) and bisque_cools(records, entry) is some(cooling_day) {
    every day: Int {
      (records.kiln.calendar.open_days(cooling_day, day) >= records.kiln.glazing_days)
        == (day >= first)
    }
  }

  kiln = records.kiln
  unloaded = if entry.piece.bisqued_on is some(date) {
    kiln.unloading_day(date.day_number())
  } else {
    (try records.firing_for(entry, :bisque)).unloading_day(kiln)
  }

  kiln.glazed_by(unloaded)
}

// The piece has been handed in by then, and has had its time to be glazed.
pub spec fn is_in_time(records: Records, entry: Entry, kind: Kind, date: time.Date) -> Bool {
  kiln = records.kiln
  if date < entry.piece.handed_in { return false }
  if kind is :bisque { return true }
  bisque_cools(records, entry) is some(cooling_day)
    and kiln.calendar.open_days(cooling_day, date.day_number()) >= kiln.glazing_days
}

// The day that the piece's bisque is cool, or none if it has no bisque.
pub spec fn bisque_cools(records: Records, entry: Entry) -> Int? {
  came_fired = entry.piece.bisqued_on.map(start => start.day_number() + records.kiln.firing_days)
  came_fired else records.firing_for(entry, :bisque)?.cooling_day(records.kiln)
}

// Returns whether the piece's dates allow it in an unfired firing on this day.
pub fn dates_allow(records: Records, entry: Entry, kind: Kind, date: time.Date) -> Bool {
  claim result == is_in_time(records, entry, kind, date)

  entry.piece.handed_in <= date
    and (kind is :bisque
      or (first_glaze_day(records, entry) is some(first) and first <= date.day_number()))
}

// No firing starts while another is in the kiln, unless both of them are fired.
pub spec fn take_turns(records: Records) -> Bool {
  every id, firing in records.firings {
    every other_id, other in records.firings {
      id == other_id or not starts_during(records.kiln, firing, other)
    }
  }
}

// An unfired firing stays in the kiln once it's cool, until there's an open day.
pub spec fn starts_during(kiln: Kiln, firing: Firing, other: Firing) -> Bool {
  (day, cooling_day) = (firing.date.day_number(), other.cooling_day(kiln))
  is_out =
    day >= cooling_day and (other.is_fired or kiln.calendar.open_days(cooling_day, day + 1) > 0)
  other.date <= firing.date and not is_out and not (firing.is_fired and other.is_fired)
}

// Returns whether two firings would need the kiln on the same day. It can be reloaded on the day
// that it's unloaded.
pub fn overlap(kiln: Kiln, a: Firing, b: Firing) -> Bool {
  claim result == (starts_during(kiln, a, b) or starts_during(kiln, b, a))

  not (a.is_fired and b.is_fired)
    and a.date.day_number() < b.unloading_day(kiln)
    and b.date.day_number() < a.unloading_day(kiln)
}
