// Works out the firings' new dates when one of them is put off.
part terms/delays, proofs/delays

import time { Date }
import ./calendar { date_of, last_day }
import ./kiln { Kiln }
import ./plan { Plan, Refusal, fits_in_kiln, keep_the_rules, still_fits }
import ./records { FiringId, Records }
import ./rows { PieceId }
import ./schedule
import ./timetable
import ./work { Firing }

// Returns all the firings, with this unfired one put off and the later ones out of its way.
pub fn redated(plan: Plan, first: FiringId, today: Date) -> Map<FiringId, Firing> {
  spec was = plan.records
  proved require was.firings.get(first)?.is_fired != true
  claim if succeeds { only_delays(was, result, first) }
  claim if succeeds { keeps_order(was.firings, result) }
  claim if succeeds { is_next_day(was, first, today, result[first].date) }
  claim if succeeds {
    others_make_way(was, Records { ..was, firings: result }, first)
  }

  claim if succeeds { keep_the_rules(Records { ..was, firings: result }) }
  claim succeeds or fails Refusal.no_dates_left

  records = plan.records
  from = records.firings[first].date
  var now = copy records

  // In this order, a firing has its new date before any that have to wait for it.
  in_order = unfired_from(records, from)
  prove in_order.first() == first
  for at, id in in_order {
    invariant identical(now, Records { ..records, firings: now.firings })
    invariant only_delays(records, now.firings, first)
    invariant every j in at..in_order.size {
      now.firings.get(in_order[j]) == records.firings.get(in_order[j])
    }

    invariant every j in 0..at { is_settled(records, now, in_order[j], first, today) }

    spec so_far = now
    now.firings[id] = settled(plan, now, id, first, today)
    prove every j in 0..=at { is_settled(records, now, in_order[j], first, today) } by {
      later_firings_do_not_matter(records, so_far, now, in_order[j], id, first, today)
    }
  }

  proof settled_firings_keep_the_rules(records, now, first, today)
  now.firings
}

// Returns the firing with its new date. Those that are ahead of it have theirs in `now`.
fn settled(plan: Plan, now: Records, id: FiringId, first: FiringId, today: Date) -> Firing {
  spec was = plan.records
  proved require identical(now, Records { ..was, firings: now.firings })
  proved require only_delays(was, now.firings, first), was.firings.get(id)?.is_fired == false
  claim if succeeds { is_date_for(was, now, id, result, first, today) }
  claim succeeds or fails Refusal.no_dates_left

  firing = plan.records.firings[id]
  present = firing.date.day_number()
  var earliest = when_glazed(now, id, when_unloaded(plan.records, now, id, present))
  proof if id == first { nothing_holds_up_the_first(was, now, first) }

  // The first could keep its date, so it only moves because it's asked to.
  prove if id == first { earliest == present }
  if id == first {
    earliest = max(earliest, max(present + 1, today.day_number()))
  }

  if earliest == present { firing } else { moved(plan, firing, earliest) }
}

// Lists the unfired firings by date, from this date on.
fn unfired_from(records: Records, from: Date) -> List<FiringId> {
  claim every id: FiringId {
    result.has(id)
      == (records.firings.get(id) is some(firing) and not firing.is_fired and firing.date >= from)
  }

  claim if schedule.take_turns(records) {
    every j in 0..result.size {
      every i in 0..j {
        records.firings[result[i]].date < records.firings[result[j]].date
      }
    }
  }

  ids = records.firings
    .filter_map((id, firing) => if not firing.is_fired and firing.date >= from { id } else { none })
    .sorted_by(id => records.firings[id].date)
  prove ids.all_distinct(id => id)
  prove every j in 0..ids.size {
    every i in 0..j { records.firings[ids[i]].date <= records.firings[ids[j]].date }
  }

  prove every j in 0..ids.size {
    every i in 0..j {
      if schedule.take_turns(records) {
        not schedule.starts_during(records.kiln, records.firings[ids[i]], records.firings[ids[j]])
      }
    }
  }

  ids
}

// Returns the first day, from this one on, by which the unfired firings that are ahead of this one
// have been unloaded.
fn when_unloaded(was: Records, now: Records, id: FiringId, from: Int) -> Int {
  claim result >= from
  claim every date: Date {
    if date.day_number() >= from {
      waits_for_kiln(was, now, id, date) == (date.day_number() < result)
    }
  }

  present = was.firings[id].date
  var day = from
  for ahead_id, ahead in was.firings {
    invariant day >= from and every date: Date {
      date.day_number() < from
        or (date.day_number() < day) == any done_id, _ in was.firings {
          not _rest.has(done_id) and holds_up(was, now, done_id, id, date)
        }
    }

    if not ahead.is_fired and ahead.date < present {
      day = max(day, was.kiln.unloading_day(now.firings[ahead_id].date.day_number()))
    }
  }

  day
}

// Returns the first day, from this one on, by which the firing's pieces have had their time for
// glazing.
fn when_glazed(records: Records, id: FiringId, from: Int) -> Int {
  claim result >= from
  claim every date: Date {
    if date.day_number() >= from {
      waits_for_glazing(records, id, date) == (date.day_number() < result)
    }
  }

  var day = from
  for _, entry in records.pieces {
    if entry.glaze?.firing == id and schedule.first_glaze_day(records, entry) is some(glazed) {
      day = max(day, glazed)
    }
  }

  day
}

// A missed firing can start no sooner than the day to which > would put it. Any other keeps its
// date.
pub fn soonest_start(plan: Plan, id: FiringId, today: Date) -> Int {
  claim every date: Date {
    if plan.records.firings[id].is_missed(plan.records.kiln, today)
        and is_next_day(plan.records, id, today, date) {
      result == date.day_number()
    }
  }

  firing = plan.records.firings[id]
  if not firing.is_missed(plan.records.kiln, today) { return firing.date.day_number() }
  date = next_day(plan, id, today) catch _ { return last_day + 1 }
  date.day_number()
}

// Returns the day to which this unfired firing would be put off.
fn next_day(plan: Plan, id: FiringId, today: Date) -> Date {
  proved require plan.records.firings.get(id)?.is_fired != true
  claim if succeeds { is_next_day(plan.records, id, today, result) }
  claim if fails {
    every date: Date { not is_next_day(plan.records, id, today, date) }
  }

  firing = plan.records.firings[id]
  moved(plan, firing, max(firing.date.day_number() + 1, today.day_number())).date
}

// Moves the firing to the first open day, from this one on, on which it overlaps no fired firing.
fn moved(plan: Plan, firing: Firing, from: Int) -> Firing {
  proved require not firing.is_fired
  claim if succeeds {
    result == Firing { ..firing, date: result.date }
      and is_first_to_avoid_fired(plan.records, firing, from, result.date)
  }

  claim succeeds or fails Refusal.no_dates_left
  claim if fails and from > firing.date.day_number() {
    every date: Date {
      date.day_number() < from or not avoids_fired(plan.records, firing, date)
    }
  }

  proof turns_agree(plan, firing)
  day = timetable.first_free(plan.records.kiln, plan.turns, from, :fired_firings)
  Firing { ..firing, date: date_of(day) else fail Refusal.no_dates_left }
}
