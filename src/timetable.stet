// When each firing has the kiln, and so when it's free for another. Days go by their numbers.
import ./kiln { Kiln }
import ./records { FiringId, Records }
import ./work { Firing }

// The kiln can be loaded again on the day `out`.
pub data Turn { firing: FiringId, start: Int, out: Int, is_fired: Bool } where start < out

// Which firings are in the way. A new firing has to go around all of them, but one that's put off
// only around the fired ones, since the others make way for it.
pub type InTheWay = all_firings | fired_firings

// There's a turn for each firing and no other, in order of their dates.
pub spec fn is_timetable_of(records: Records, turns: [Turn]) -> Bool {
  opaque

  are_in_order(turns)
    and (every id, _ in records.firings { turns.any(turn => turn.firing == id) })
    and every turn in turns {
      records.firings.get(turn.firing) is some(firing)
        and turn.is_fired == firing.is_fired
        and turn.start == firing.date.day_number()
        and comes_out_on(records.kiln, firing, turn.out)
    }
}

// An unfired firing stays in the kiln once it's cool, until there's an open day.
spec fn comes_out_on(kiln: Kiln, firing: Firing, out: Int) -> Bool {
  cool = firing.cooling_day(kiln)
  if firing.is_fired { return out == cool }
  cool <= out
    and kiln.calendar.is_open(out)
    and every day in cool..out { not kiln.calendar.is_open(day) }
}

spec fn are_in_order(turns: [Turn]) -> Bool {
  every j in 0..turns.size {
    every i in 0..j { turns[i].start <= turns[j].start }
  }
}

// A firing that starts on this day overlaps the turn, unless that's out, or starts once the firing
// has been cool on an open day.
spec fn overlaps(kiln: Kiln, day: Int, turn: Turn) -> Bool {
  day < turn.out
    and every open in day + kiln.firing_days..=turn.start { not kiln.calendar.is_open(open) }
}

pub spec fn is_free(kiln: Kiln, turns: [Turn], day: Int, in_the_way: InTheWay) -> Bool {
  kiln.calendar.is_open(day) and every turn in turns {
    if in_the_way is :all_firings or turn.is_fired { not overlaps(kiln, day, turn) }
  }
}

// Lists every firing's turn, by date.
pub fn of(records: Records) -> List<Turn> {
  claim is_timetable_of(records, result)

  records.firings
    .map((id, firing) => Turn {
      firing: id,
      start: firing.date.day_number(),
      out: firing.unloading_day(records.kiln),
      is_fired: firing.is_fired,
    })
    .sorted_by(turn => turn.start)
}

// Returns the first open day, from this one on, on which an unfired firing would overlap none
// that's in its way.
pub fn first_free(kiln: Kiln, turns: [Turn], from: Int, in_the_way: InTheWay) -> Int {
  claim result >= from and kiln.calendar.is_open(result)
  claim if are_in_order(turns) { is_free(kiln, turns, result, in_the_way) }
  claim every sooner in from..result { not is_free(kiln, turns, sooner, in_the_way) }

  var day = kiln.calendar.first_open(from)
  for turn in turns {
    // If a day overlaps a turn, so does each later one until that's out, so none is skipped.
    invariant every sooner in from..day { not is_free(kiln, turns, sooner, in_the_way) }

    if turn.out <= day or (in_the_way is :fired_firings and not turn.is_fired) { continue }
    if kiln.unloading_day(day) <= turn.start { break }
    day = kiln.calendar.first_open(turn.out)
  }

  day
}
