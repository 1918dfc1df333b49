// Records that keep all of the rules, with the shelves of each unfired firing worked out. Only
// this module can make a Plan, and nothing changes one, so whatever shows or saves one can trust
// it.
part proofs/plan

import ./kiln { Kiln }
import ./records { FiringId, Records, order_on_a_shelf_is_free }
import ./rows { PieceId, Pot }
import ./schedule { Problem }
import ./stack { Misfit, Shelf }
import ./timetable { Turn }

// A firing that's been fired has no load here, so that a piece can be measured again after its
// bisque, and the kiln can get new shelves.
pub type Plan {
  pub readonly records: Records,
  pub readonly loads: Map<FiringId, List<Shelf>>,
  pub readonly turns: List<Turn>,
}
  // Shelves and posts fit in the kiln, and every piece has its clearance.
  claim every id, firing in @records.firings {
    firing.is_fired or (@loads.get(id) is some(shelves) and is_load_for(@records, id, shelves))
  }
  // Only an unfired firing has a load, and no piece stands in two places in it.
  claim every id, shelves in @loads {
    @records.firings.get(id)?.is_fired == false and has_no_piece_twice(shelves)
  }
  // A piece is only in firings that suit it, and has time to be glazed between them.
  claim every _, entry in @records.pieces {
    schedule.is_suited(@records, entry) and schedule.is_in_order(@records, entry)
  }
  // No two firings need the kiln at the same time.
  claim schedule.take_turns(@records)
  // The turns are those of its firings.
  claim timetable.is_timetable_of(@records, @turns)
  // Its records would be accepted again, as they have to be after they're saved.
  claim keep_the_rules(@records)

// The shelves are safe, and each piece of this firing has one spot, on the shelf that it's booked
// on.
spec fn is_load_for(records: Records, firing: FiringId, shelves: [Shelf]) -> Bool {
  stack.is_safe(records.kiln, shelves) and records.is_shelved_as(firing, pots_on(shelves))
}

spec fn pots_on(shelves: [Shelf]) -> [List<Pot>] {
  shelves.map(shelf => shelf.spots.map(spot => spot.pot))
}

spec fn has_no_piece_twice(shelves: [Shelf]) -> Bool {
  every level, shelf in shelves {
    every other_level, other_shelf in shelves {
      every at, spot in shelf.spots {
        every other_at, other in other_shelf.spots {
          if spot.pot.id == other.pot.id { level == other_level and at == other_at }
        }
      }
    }
  }
}

// This is all that records need to become a plan.
pub spec fn keep_the_rules(records: Records) -> Bool {
  opaque

  schedule.take_turns(records)
    and (every _, entry in records.pieces { schedule.is_allowed(records, entry) })
    and every id, firing in records.firings { firing.is_fired or fits_in_kiln(records, id) }
}

pub spec fn fits_in_kiln(records: Records, firing: FiringId) -> Bool {
  opaque

  records.groups(firing) returns _ and stack.fits(records.kiln, records.groups(firing))
}

pub type Refusal =
  | piece(PieceId, Problem)
  | misfit(FiringId, Misfit)
  | overlap(FiringId, FiringId)
  | fired(FiringId)
  | in_future(FiringId)
  | missed(FiringId)
  | no_numbers_left
  | no_dates_left

pub Refusal is Shown {
  fn text(self) -> Text {
    match self {
      :piece(id, problem) => "piece #{id}: {problem}"
      :misfit(id, misfit) => "firing {id}: {misfit}"
      :overlap(a, b) => "firings {a} and {b} would need the kiln at the same time"
      :fired(id) => "firing {id} has been fired"
      :in_future(id) => "the date of firing {id} hasn't come yet"
      :missed(id) => "firing {id} was missed. Mark it fired, or edit its date"
      :no_numbers_left => "this plan has no numbers left"
      :no_dates_left => "a firing would have to start after the year 9999"
    }
  }
}

pub fn Plan.empty(kiln: Kiln) -> Plan {
  Plan { records: Records { kiln }, loads: Map(), turns: [] }
}

pub fn Plan.of(take records: Records) -> Plan {
  claim succeeds == keep_the_rules(old records)
  claim if succeeds { identical(result.records, old records) }

  refuse_overlaps(records)
  for id, entry in records.pieces {
    if schedule.problem(records, entry) is some(problem) { fail Refusal.piece(id, problem) }
  }

  var loads = Map<FiringId, List<Shelf>>()
  for id, firing in records.firings {
    if not firing.is_fired { loads[id] = load(records, id) }
  }

  Plan { turns: timetable.of(records), records, loads }
}

fn refuse_overlaps(records: Records) {
  claim succeeds == schedule.take_turns(records)

  for id, firing in records.firings {
    invariant every done_id, done in records.firings {
      _rest.has(done_id) or every other_id, other in records.firings {
        if done_id < other_id {
          not schedule.starts_during(records.kiln, done, other)
            and not schedule.starts_during(records.kiln, other, done)
        }
      }
    }

    for other_id, other in records.firings {
      if id < other_id and schedule.overlap(records.kiln, firing, other) {
        fail Refusal.overlap(id, other_id)
      }
    }
  }
}

fn load(records: Records, firing: FiringId) -> List<Shelf> {
  claim succeeds == fits_in_kiln(records, firing)
  claim if succeeds {
    is_load_for(records, firing, result) and has_no_piece_twice(result)
  }

  groups = records.groups(firing)
  shelves = stack.build(records.kiln, groups) catch misfit { fail Refusal.misfit(firing, misfit) }
  proof order_on_a_shelf_is_free(records, firing, groups, pots_on(shelves))
  shelves
}
