// Plans all of the waiting work, a day at a time.
import time { Date }
import ./changes
import ./plan { Plan, Refusal }
import ./proposals { Need }
import ./records { FiringId, Records }
import ./timetable

// The days to plan, including both ends.
pub data Period { from: Date, until: Date }

// Each new firing is unfired, starts on an open day of the period, and holds work.
spec fn adds_firings_in(was: Records, now: Records, period: Period) -> Bool {
  changes.only_adds(was, now) and every id, firing in now.firings {
    was.firings.has(id)
      or (not firing.is_fired
        and period.from <= firing.date <= period.until
        and was.kiln.calendar.is_open(firing.date.day_number())
        and changes.holds_work(now, id))
  }
}

proof fn days_add_up(first: Records, was: Records, now: Records, period: Period, date: Date) {
  require adds_firings_in(first, was, period), period.from <= date <= period.until
  require adds_firings_in(was, now, Period { from: date, until: date })
  claim adds_firings_in(first, now, period)
}

pub fn plan_all(plan: Plan, period: Period, today: Date) -> Plan {
  claim if succeeds { adds_firings_in(plan.records, result.records, period) }

  refuse_if_missed(plan.records, today)
  var so_far = copy plan, last_needs = List<Need>()
  for date in period.from.through(period.until) {
    // What's claimed of the whole period holds after each of its days.
    invariant adds_firings_in(plan.records, so_far.records, period)

    next = with_work_on(so_far, date, today, edit last_needs) else continue
    proof days_add_up(plan.records, so_far.records, next.records, period, date)
    so_far = next
  }

  so_far
}

// Nobody knows when a missed firing's pieces will come out, so there's no planning around them.
pub fn refuse_if_missed(records: Records, today: Date) {
  for id in records.firings_by_date() {
    if records.firings[id].is_missed(records.kiln, today) and piece_count(records, id) > 0 {
      fail Refusal.missed(id)
    }
  }
}

// Returns none if there's nothing to add on this day. `last_needs` is from the last free day.
fn with_work_on(plan: Plan, date: Date, today: Date, edit last_needs: List<Need>) -> Plan? {
  claim if succeeds and result is some(next) {
    adds_firings_in(plan.records, next.records, Period { from: date, until: date })
  }

  records = plan.records
  for id, firing in records.firings {
    if firing.date == date and not firing.is_fired {
      // A fill that adds nothing may still number the shelves afresh, so it's dropped.
      filled = changes.fill(plan, id)
      return if piece_count(filled.records, id) > piece_count(records, id) { filled } else { none }
    }
  }

  day = date.day_number()
  if timetable.first_free(records.kiln, plan.turns, day, :all_firings) != day { return none }

  // Work can wait for months, and filling the same proposals again each day would be slow.
  needs = proposals.needs(plan, date, today)
  if needs == last_needs { return none }
  last_needs = needs
  proposals.with_new_firing(plan, date, today)
}

fn piece_count(records: Records, id: FiringId) -> Size {
  records.pieces.count((_, entry) => entry.shelf_in(id) is not none)
}
