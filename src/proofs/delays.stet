part of delays

// `after` is this firing on the date that it should have, given those that are ahead of it.
spec fn is_date_for(
  was: Records,
  now: Records,
  id: FiringId,
  after: Firing,
  first: FiringId,
  today: Date,
) -> Bool {
  before = was.firings.get(id) else return false
  not must_wait(was, now, id, after.date)
    and after == Firing { ..before, date: after.date }
    and (after == before or (after.date > before.date and avoids_fired(was, before, after.date)))
    and if id == first {
      is_next_day(was, id, today, after.date)
    } else {
      is_soonest(was, now, id, after.date)
    }
}

spec fn is_settled(was: Records, now: Records, id: FiringId, first: FiringId, today: Date) -> Bool {
  opaque

  now.firings.get(id) is some(after) and is_date_for(was, now, id, after, first, today)
}

// `a` and `b` differ from `was` only in their firings, and from each other only in one that isn't
// ahead of this one.
spec fn agree_ahead_of(
  was: Records,
  a: Records,
  b: Records,
  id: FiringId,
  changed: FiringId,
) -> Bool {
  identical(a, Records { ..was, firings: a.firings })
    and identical(b, Records { ..was, firings: b.firings })
    and was.firings.get(id) is some(firing)
    and was.firings.get(changed) is some(later)
    and firing.date <= later.date
    and every other: FiringId {
      other == changed or a.firings.get(other) == b.firings.get(other)
    }
}

proof fn waits_as_long(was: Records, a: Records, b: Records, id: FiringId, changed: FiringId) {
  require keep_the_rules(was), agree_ahead_of(was, a, b, id, changed)
  claim every date: Date { must_wait(was, a, id, date) == must_wait(was, b, id, date) }

  prove every _, entry in was.pieces {
    if entry.glaze?.firing == id {
      schedule.bisque_cools(a, entry) == schedule.bisque_cools(b, entry)
    }
  }
}

proof fn later_firings_do_not_matter(
  was: Records,
  a: Records,
  b: Records,
  id: FiringId,
  changed: FiringId,
  first: FiringId,
  today: Date,
) {
  require keep_the_rules(was), agree_ahead_of(was, a, b, id, changed)
  require b.firings.get(id) is some(after) and is_date_for(was, a, id, after, first, today)
  claim is_settled(was, b, id, first, today)

  waits_as_long(was, a, b, id, changed)
}

proof fn nothing_holds_up_the_first(was: Records, now: Records, first: FiringId) {
  require keep_the_rules(was), identical(now, Records { ..was, firings: now.firings })
  require only_delays(was, now.firings, first), was.firings.get(first)?.is_fired == false
  claim not waits_for_kiln(was, now, first, was.firings[first].date)
  claim not waits_for_glazing(now, first, was.firings[first].date)
}

spec fn are_settled(was: Records, now: Records, first: FiringId, today: Date) -> Bool {
  from = was.firings.get(first)?.date else return false
  identical(now, Records { ..was, firings: now.firings })
    and only_delays(was, now.firings, first)
    and every id, firing in was.firings {
      if not firing.is_fired and firing.date >= from { is_settled(was, now, id, first, today) }
    }
}

proof fn settled_firings_keep_the_rules(was: Records, now: Records, first: FiringId, today: Date) {
  require keep_the_rules(was), are_settled(was, now, first, today)
  claim keep_the_rules(now)
  claim keeps_order(was.firings, now.firings)
  claim others_make_way(was, now, first)

  prove every id, firing in now.firings {
    every other_id, other in now.firings {
      id == other_id or not (schedule.starts_during(now.kiln, firing, other))
    }
  } by {
    if id != other_id {
      stay_apart(was, now, id, other_id, first, today)
      stay_apart(was, now, other_id, id, first, today)
    }
  }

  prove every id, firing in was.firings {
    every later_id, later in was.firings {
      if not firing.is_fired and not later.is_fired and firing.date < later.date {
        now.firings[id].date < now.firings[later_id].date
      }
    }
  } by {
    stay_apart(was, now, id, later_id, first, today)
  }

  prove every id, entry in now.pieces { schedule.is_allowed(now, entry) } by {
    stays_allowed(was, now, id, first, today)
  }

  prove every id, firing in now.firings { firing.is_fired or fits_in_kiln(now, id) } by {
    if not firing.is_fired { still_fits(was, now, id) }
  }
}

proof fn stay_apart(
  was: Records,
  now: Records,
  a: FiringId,
  b: FiringId,
  first: FiringId,
  today: Date,
) {
  require schedule.take_turns(was), are_settled(was, now, first, today)
  require a != b, was.firings.has(a), was.firings.has(b)
  claim if was.firings[a].date <= was.firings[b].date {
    not schedule.starts_during(was.kiln, now.firings[a], now.firings[b])
      and not schedule.starts_during(was.kiln, now.firings[b], now.firings[a])
  }

  claim if not was.firings[a].is_fired
      and not was.firings[b].is_fired
      and was.firings[a].date < was.firings[b].date {
    now.firings[a].date < now.firings[b].date
  }

  (x, y) = (was.firings[a], was.firings[b])
  from = was.firings[first].date
  prove not schedule.starts_during(was.kiln, x, y) and not schedule.starts_during(was.kiln, y, x)
  if now.firings[a] == x and now.firings[b] == y { return }

  // One that moved is clear of every fired firing, and waits for every unfired one ahead of it.
  if x.is_fired {
    prove is_settled(was, now, b, first, today)
  } else if y.is_fired {
    prove is_settled(was, now, a, first, today)
  } else if x.date <= y.date {
    prove x.date < y.date
    prove is_settled(was, now, b, first, today)
    prove not must_wait(was, now, b, now.firings[b].date)
    prove is_unloaded(was.kiln, now.firings[a].date, now.firings[b].date)
  }
}

proof fn stays_allowed(was: Records, now: Records, id: PieceId, first: FiringId, today: Date) {
  require are_settled(was, now, first, today)
  require was.pieces.get(id) is some(entry) and schedule.is_allowed(was, entry)
  claim schedule.is_allowed(now, was.pieces[id])

  booking = was.pieces[id].glaze else return
  glaze = was.firings[booking.firing]
  if not glaze.is_fired and glaze.date >= was.firings[first].date {
    prove is_settled(was, now, booking.firing, first, today)
    prove not must_wait(was, now, booking.firing, now.firings[booking.firing].date)
    prove not waits_for_glazing(now, booking.firing, now.firings[booking.firing].date)
  } else {
    prove now.firings[booking.firing] == glaze
    prove now.firing_for(was.pieces[id], :bisque) == was.firing_for(was.pieces[id], :bisque)
  }
}

// A day is free of the fired turns just if the firing would avoid the fired firings on it.
proof fn turns_agree(plan: Plan, firing: Firing) {
  require not firing.is_fired
  claim every date: Date {
    avoids_fired(plan.records, firing, date)
      == timetable.is_free(plan.records.kiln, plan.turns, date.day_number(), :fired_firings)
  }
}
