// The terms that the claims on putting a firing off are written in.
part of delays

// There are the same firings. Only an unfired one that isn't before `first` has changed, and then
// only to a later date, on an open day.
pub spec fn only_delays(was: Records, now: Map<FiringId, Firing>, first: FiringId) -> Bool {
  from = was.firings.get(first)?.date else return false
  every id: FiringId {
    now.get(id) == was.firings.get(id)
      or (was.firings.get(id) is some(before)
        and now.get(id) is some(after)
        and not before.is_fired
        and from <= before.date < after.date
        and after == Firing { ..before, date: after.date }
        and was.kiln.calendar.is_open(after.date.day_number()))
  }
}

pub spec fn keeps_order(was: Map<FiringId, Firing>, now: Map<FiringId, Firing>) -> Bool {
  every id, firing in was {
    every later_id, later in was {
      if not firing.is_fired and not later.is_fired and firing.date < later.date {
        now.get(id) is some(a) and now.get(later_id) is some(b) and a.date < b.date
      }
    }
  }
}

// It's the first day to avoid the fired firings that's after this one's date, and isn't before
// today.
pub spec fn is_next_day(records: Records, id: FiringId, today: Date, date: Date) -> Bool {
  records.firings.get(id) is some(firing)
    and is_first_to_avoid_fired(
      records,
      firing,
      max(firing.date.day_number() + 1, today.day_number()),
      date,
    )
}

spec fn is_first_to_avoid_fired(records: Records, firing: Firing, from: Int, date: Date) -> Bool {
  from <= date.day_number() and avoids_fired(records, firing, date) and every sooner: Date {
    if from <= sooner.day_number() < date.day_number() { not avoids_fired(records, firing, sooner) }
  }
}

// The day is open, and the firing would overlap no fired one if it started then.
spec fn avoids_fired(records: Records, firing: Firing, date: Date) -> Bool {
  (kiln, tried) = (records.kiln, Firing { ..firing, date })
  kiln.calendar.is_open(date.day_number()) and every _, other in records.firings {
    not other.is_fired
      or not (schedule.starts_during(kiln, tried, other)
        or schedule.starts_during(kiln, other, tried))
  }
}

// Each later unfired firing moves only if it has to, and then to the first day that it can.
pub spec fn others_make_way(was: Records, now: Records, first: FiringId) -> Bool {
  from = was.firings.get(first)?.date else return false
  every id, firing in was.firings {
    if not firing.is_fired and firing.date > from {
      now.firings.get(id) is some(after) and is_soonest(was, now, id, after.date)
    }
  }
}

// The firing couldn't keep its date, nor have any other that's before this one.
spec fn is_soonest(was: Records, now: Records, id: FiringId, date: Date) -> Bool {
  firing = was.firings.get(id) else return false
  every sooner: Date {
    if firing.date <= sooner < date {
      must_wait(was, now, id, sooner)
        or (sooner > firing.date and not avoids_fired(was, firing, sooner))
    }
  }
}

spec fn must_wait(was: Records, now: Records, id: FiringId, date: Date) -> Bool {
  opaque

  waits_for_kiln(was, now, id, date) or waits_for_glazing(now, id, date)
}

spec fn waits_for_kiln(was: Records, now: Records, id: FiringId, date: Date) -> Bool {
  any other, _ in was.firings { holds_up(was, now, other, id, date) }
}

// The other firing is unfired, was ahead of this one, and hasn't been unloaded by this date.
spec fn holds_up(was: Records, now: Records, other: FiringId, id: FiringId, date: Date) -> Bool {
  firing = was.firings.get(id) else return false
  ahead = was.firings.get(other) else return false
  start = now.firings.get(other)?.date else return false
  not ahead.is_fired and ahead.date < firing.date and not is_unloaded(was.kiln, start, date)
}

// An unfired firing that starts on this day has been cool on an open day, by that date.
spec fn is_unloaded(kiln: Kiln, start: Date, date: Date) -> Bool {
  kiln.calendar.open_days(start.day_number() + kiln.firing_days, date.day_number() + 1) > 0
}

// One of the firing's pieces hasn't had its open days for glazing.
spec fn waits_for_glazing(records: Records, id: FiringId, date: Date) -> Bool {
  any _, entry in records.pieces {
    entry.glaze?.firing == id
      and schedule.bisque_cools(records, entry) is some(cooling_day)
      and records.kiln.calendar.open_days(cooling_day, date.day_number())
        < records.kiln.glazing_days
  }
}
