// Works out the firings' new dates when one of them is put off.
import time { Date }
import ./calendar { date_of }
import ./plan { Refusal }
import ./records { FiringId, Records }
import ./schedule
import ./work { Firing }

// Returns all the firings, with this unfired one put off and the later ones out of its way.
pub fn redated(records: Records, first: FiringId, today: Date) -> Map<FiringId, Firing> {
  from = records.firings[first].date
  var now = copy records, free_from: Int = max(from.day_number() + 1, today.day_number())

  // In this order, a bisque firing has its new date before the glaze firings that wait for it.
  for id in records.firings_by_date() {
    firing = records.firings[id]
    if firing.is_fired or firing.date < from { continue }
    earliest = when_glazed(now, id, free_from)
    if firing.date.day_number() < earliest { now.firings[id] = moved(records, firing, earliest) }
    free_from = now.firings[id].unloading_day(records.kiln)
  }

  now.firings
}

// Returns the first day, from this one on, by which the firing's pieces have had their time for
// glazing.
fn when_glazed(records: Records, id: FiringId, from: Int) -> Int {
  var day = from
  for _, entry in records.pieces {
    if entry.glaze?.firing == id and schedule.first_glaze_day(records, entry) is some(glazed) {
      day = max(day, glazed)
    }
  }

  day
}

// Moves the firing to the first open day, from this one on, on which it overlaps no fired firing.
fn moved(records: Records, firing: Firing, from: Int) -> Firing {
  var day = from
  loop {
    tried = Firing { ..firing, date: date_of(day) else fail Refusal.no_dates_left }
    if records.kiln.calendar.is_open(day) and not overlaps_fired(records, tried) { return tried }
    day += 1
  }
}

fn overlaps_fired(records: Records, firing: Firing) -> Bool {
  records.firings.any(
    (_, other) => other.is_fired and schedule.overlap(records.kiln, firing, other)
  )
}
