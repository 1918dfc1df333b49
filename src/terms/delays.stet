// The terms that the claims on putting a firing off are written in.
part of delays

// There are the same firings. Only an unfired one that isn't before `first` has changed, and then
// only to a later date, on an open day.
pub spec fn only_delays(was: Records, now: Map<FiringId, Firing>, first: FiringId) -> Bool {
  from = was.firings.get(first)?.date else return false
  every id: FiringId {
    now.get(id) == was.firings.get(id)
      or (was.firings.get(id) is some(before)
        and now.get(id) is some(after)
        and not before.is_fired
        and from <= before.date < after.date
        and after == Firing { ..before, date: after.date }
        and was.kiln.calendar.is_open(after.date.day_number()))
  }
}

pub spec fn keeps_order(was: Map<FiringId, Firing>, now: Map<FiringId, Firing>) -> Bool {
  every id, firing in was {
    every later_id, later in was {
      if not firing.is_fired and not later.is_fired and firing.date < later.date {
        now.get(id) is some(a) and now.get(later_id) is some(b) and a.date < b.date
      }
    }
  }
}

// It's the first free day that's after the firing's date, and isn't before today.
pub spec fn is_next_day(records: Records, id: FiringId, today: Date, date: Date) -> Bool {
  records.firings.get(id) is some(firing)
    and is_first_free(records, firing, max(firing.date.day_number() + 1, today.day_number()), date)
}

spec fn is_first_free(records: Records, firing: Firing, from: Int, date: Date) -> Bool {
  from <= date.day_number() and is_free(records, firing, date) and every sooner: Date {
    if from <= sooner.day_number() < date.day_number() { not is_free(records, firing, sooner) }
  }
}

// The day is open, and the firing would overlap no fired one if it started then.
spec fn is_free(records: Records, firing: Firing, date: Date) -> Bool {
  (kiln, tried) = (records.kiln, Firing { ..firing, date })
  kiln.calendar.is_open(date.day_number()) and every _, other in records.firings {
    not other.is_fired
      or not (schedule.starts_during(kiln, tried, other)
        or schedule.starts_during(kiln, other, tried))
  }
}
