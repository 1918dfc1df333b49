// Works out the firings' new dates when one of them is put off, and says what came of it.
import time { Date }
import ./advice
import ./calendar { date_of }
import ./measures { short_date }
import ./plan { Refusal }
import ./records { FiringId, Records }
import ./schedule
import ./work { Firing }

// Returns all the firings, with this unfired one put off and the later ones out of its way.
pub fn redated(records: Records, first: FiringId, today: Date) -> Map<FiringId, Firing> {
  from = records.firings[first].date
  var now = copy records, free_from: Int = max(from.day_number() + 1, today.day_number())

  // In this order, a bisque firing has its new date before the glaze firings that wait for it.
  for id in records.firings_by_date() {
    firing = records.firings[id]
    if firing.is_fired or firing.date < from { continue }
    earliest = when_glazed(now, id, free_from)
    if firing.date.day_number() < earliest { now.firings[id] = moved(records, firing, earliest) }
    free_from = now.firings[id].unloading_day(records.kiln)
  }

  now.firings
}

// Returns the first day, from this one on, by which the firing's pieces have had their time for
// glazing.
fn when_glazed(records: Records, id: FiringId, from: Int) -> Int {
  var day = from
  for _, entry in records.pieces {
    if entry.glaze?.firing == id and schedule.first_glaze_day(records, entry) is some(glazed) {
      day = max(day, glazed)
    }
  }

  day
}

// Moves the firing to the first open day, from this one on, on which it overlaps no fired firing.
fn moved(records: Records, firing: Firing, from: Int) -> Firing {
  var day = from
  loop {
    tried = Firing { ..firing, date: date_of(day) else fail Refusal.no_dates_left }
    if records.kiln.calendar.is_open(day) and not overlaps_fired(records, tried) { return tried }
    day += 1
  }
}

fn overlaps_fired(records: Records, firing: Firing) -> Bool {
  records.firings.any(
    (_, other) => other.is_fired and schedule.overlap(records.kiln, firing, other)
  )
}

pub data Outcome { date: Date, others_moved: Size, newly_late: Size }

// This has to fit in 80 columns, so it leaves the firing's number to the selected row.
pub Outcome is Shown {
  fn text(self) -> Text {
    others = @others_moved.with_noun("other firing", "other firings")
    late = @newly_late.with_noun("more piece is", "more pieces are")
    "Now on {short_date(@date)}. "
      + "{if @others_moved == 0 { "No other firing" } else { others }} moved. "
      + "{if @newly_late == 0 { "No more pieces are" } else { late }} late."
  }
}

pub fn outcome(was: Records, now: Records, first: FiringId, today: Date) -> Outcome {
  Outcome {
    date: now.firings[first].date,
    others_moved: now.firings.count((id, firing) => id != first and firing != was.firings[id]),
    newly_late: now.pieces.count((_, entry) => {
      advice.is_late(now, entry, today) and not advice.is_late(was, entry, today)
    }),
  }
}
