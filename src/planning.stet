// Plans all of the waiting work, a day at a time.
import time { Date }
import ./changes
import ./plan { Plan, Refusal }
import ./proposals { Chooser }
import ./records { FiringId, Records }
import ./timetable

// The days to plan, including both ends.
pub data Period { from: Date, until: Date }

// Each new firing is unfired, starts on an open day of the period, and holds work.
spec fn adds_firings_in(was: Records, now: Records, period: Period) -> Bool {
  changes.only_adds(was, now) and every id, firing in now.firings {
    was.firings.has(id)
      or (not firing.is_fired
        and period.from <= firing.date <= period.until
        and was.kiln.calendar.is_open(firing.date.day_number())
        and changes.holds_work(now, id))
  }
}

proof fn days_add_up(first: Records, was: Records, now: Records, period: Period, date: Date) {
  require adds_firings_in(first, was, period), period.from <= date <= period.until
  require adds_firings_in(was, now, Period { from: date, until: date })
  claim adds_firings_in(first, now, period)
}

pub fn plan_all(plan: Plan, period: Period, today: Date) -> Plan {
  claim if succeeds { adds_firings_in(plan.records, result.records, period) }

  refuse_if_missed(plan, today)
  var so_far = copy plan, chooser = Chooser()
  for date in period.from.through(period.until) {
    // What's claimed of the whole period holds after each of its days.
    invariant adds_firings_in(plan.records, so_far.records, period)

    day = date.day_number()
    next = if unfired_on(so_far.records, date) is some(id) {
      with_more_in(so_far, id) else continue
    } else if timetable.first_free(so_far.records.kiln, so_far.turns, day, :all_firings) == day {
      chooser.with_new_firing(so_far, date, today) else continue
    } else {
      continue
    }

    proof days_add_up(plan.records, so_far.records, next.records, period, date)
    so_far = next
  }

  so_far
}

// Nobody knows when a missed firing's pieces will come out, so there's no planning around them.
pub fn refuse_if_missed(plan: Plan, today: Date) {
  records = plan.records
  for id in records.firings_by_date() {
    if records.firings[id].is_missed(records.kiln, today) and not plan.loads[id].is_empty() {
      fail Refusal.missed(id)
    }
  }
}

fn unfired_on(records: Records, date: Date) -> FiringId? {
  for id, firing in records.firings {
    if firing.date == date and not firing.is_fired { return id }
  }

  none
}

// Fills the firing, or returns none if that changes nothing that can be seen.
fn with_more_in(plan: Plan, id: FiringId) -> Plan? {
  filled = changes.fill(plan, id)
  if filled.records.load_looks_like(plan.records, id) { none } else { filled }
}
