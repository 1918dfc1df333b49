// When each firing has the kiln, and so when it's free for another. Days go by their numbers.
import ./kiln { Kiln }
import ./records { FiringId, Records }

// The kiln can be loaded again on the day `out`.
pub data Turn { firing: FiringId, start: Int, out: Int } where start < out

// Lists every firing's turn, by date.
pub fn of(records: Records) -> List<Turn> {
  records.firings
    .map((id, firing) => Turn {
      firing: id,
      start: firing.date.day_number(),
      out: firing.unloading_day(records.kiln),
    })
    .sorted_by(turn => turn.start)
}

// Returns the first open day, from this one on, on which a new firing would overlap no other.
pub fn first_free(kiln: Kiln, turns: [Turn], from: Int) -> Int {
  claim result >= from and kiln.calendar.is_open(result)

  var day = kiln.calendar.first_open(from)
  for turn in turns {
    if turn.out <= day { continue }
    if kiln.unloading_day(day) <= turn.start { break }
    day = kiln.calendar.first_open(turn.out)
  }

  day
}
