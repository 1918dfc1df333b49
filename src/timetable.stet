// When each firing has the kiln, and so when it's free for another. Days go by their numbers.
import ./kiln { Kiln }
import ./records { FiringId, Records }
import ./work { Firing }

// The kiln can be loaded again on the day `out`.
pub data Turn { firing: FiringId, start: Int, out: Int } where start < out

// There's a turn for each firing and no other, in order of their dates.
pub spec fn is_timetable_of(records: Records, turns: [Turn]) -> Bool {
  opaque

  are_in_order(turns)
    and (every id, _ in records.firings { turns.any(turn => turn.firing == id) })
    and every turn in turns {
      records.firings.get(turn.firing) is some(firing)
        and turn.start == firing.date.day_number()
        and comes_out_on(records.kiln, firing, turn.out)
    }
}

// An unfired firing stays in the kiln once it's cool, until there's an open day.
spec fn comes_out_on(kiln: Kiln, firing: Firing, out: Int) -> Bool {
  cool = firing.cooling_day(kiln)
  if firing.is_fired { return out == cool }
  cool <= out
    and kiln.calendar.is_open(out)
    and every day in cool..out { not kiln.calendar.is_open(day) }
}

spec fn are_in_order(turns: [Turn]) -> Bool {
  every j in 0..turns.size {
    every i in 0..j { turns[i].start <= turns[j].start }
  }
}

// A firing that starts on this day overlaps the turn, unless that's over, or starts once the firing
// has been cool on an open day.
spec fn overlaps(kiln: Kiln, day: Int, turn: Turn) -> Bool {
  day < turn.out
    and every open in day + kiln.firing_days..=turn.start { not kiln.calendar.is_open(open) }
}

spec fn is_free(kiln: Kiln, turns: [Turn], day: Int) -> Bool {
  kiln.calendar.is_open(day) and every turn in turns { not overlaps(kiln, day, turn) }
}

// Lists every firing's turn, by date.
pub fn of(records: Records) -> List<Turn> {
  claim is_timetable_of(records, result)

  records.firings
    .map((id, firing) => Turn {
      firing: id,
      start: firing.date.day_number(),
      out: firing.unloading_day(records.kiln),
    })
    .sorted_by(turn => turn.start)
}

// Returns the first open day, from this one on, on which a new firing would overlap no other.
pub fn first_free(kiln: Kiln, turns: [Turn], from: Int) -> Int {
  claim result >= from and if are_in_order(turns) { is_free(kiln, turns, result) }
  claim every sooner in from..result { not is_free(kiln, turns, sooner) }

  var day = kiln.calendar.first_open(from)
  for turn in turns {
    invariant day >= from and kiln.calendar.is_open(day)

    // If a day overlaps a turn, so does each later one until that's out, so none is skipped.
    invariant every sooner in from..day { not is_free(kiln, turns, sooner) }

    if turn.out <= day { continue }
    if kiln.unloading_day(day) <= turn.start { break }
    day = kiln.calendar.first_open(turn.out)
  }

  day
}
