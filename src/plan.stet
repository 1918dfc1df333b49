// Records that keep all of the rules, with the shelves of each planned firing worked out. Only
// this module can make a Plan, and nothing changes one, so whatever shows or saves one can trust
// it.
import ./kiln { Kiln }
import ./records { FiringId, Records }
import ./rows { PieceId }
import ./schedule { Problem }
import ./stack { Misfit, Shelf }

// A firing that's been fired has no load here, so that a piece can be measured again after its
// bisque, and the kiln can get new shelves.
pub type Plan { pub readonly records: Records, pub readonly loads: Map<FiringId, List<Shelf>> }
  // Shelves and posts fit in the kiln, and every piece has its clearance.
  claim every id, firing in @records.firings {
    firing.is_fired or (@loads.get(id) is some(shelves) and is_load_for(@records, id, shelves))
  }
  // A piece is only in firings that suit it, and has time to be glazed between them.
  claim every _, entry in @records.pieces {
    schedule.is_suited(@records, entry) and schedule.is_in_order(@records, entry)
  }
  // No two firings need the kiln at the same time.
  claim schedule.take_turns(@records)

// The shelves are safe, and hold the pieces that are booked in this firing and no others.
spec fn is_load_for(records: Records, firing: FiringId, shelves: [Shelf]) -> Bool {
  stack.is_safe(records.kiln, shelves)
    and (every shelf in shelves {
      every spot in shelf.spots { records.is_booked(firing, spot.pot) }
    })
    and every id, entry in records.pieces {
      if entry.shelf_in(firing) is not none {
        any shelf in shelves {
          any spot in shelf.spots { spot.pot == entry.pot(id) }
        }
      }
    }
}

pub type Refusal =
  | piece(PieceId, Problem)
  | misfit(FiringId, Misfit)
  | overlap(FiringId, FiringId)
  | fired(FiringId)
  | in_future(FiringId)

pub Refusal is Shown {
  fn text(self) -> Text {
    match self {
      :piece(id, problem) => "piece #{id}: {problem}"
      :misfit(id, misfit) => "firing {id}: {misfit}"
      :overlap(a, b) => "firings {a} and {b} would need the kiln at the same time"
      :fired(id) => "firing {id} has been fired"
      :in_future(id) => "the date of firing {id} hasn't come yet"
    }
  }
}

pub fn Plan.empty(kiln: Kiln) -> Plan { Plan { records: Records { kiln }, loads: Map() } }

pub fn Plan.of(take records: Records) -> Plan {
  claim if succeeds { identical(result.records, old records) }

  refuse_overlaps(records)
  for id, entry in records.pieces {
    if schedule.problem(records, entry) is some(problem) { fail Refusal.piece(id, problem) }
  }

  var loads = Map<FiringId, List<Shelf>>()
  for id, firing in records.firings {
    if not firing.is_fired { loads[id] = load(records, id) }
  }

  Plan { records, loads }
}

fn refuse_overlaps(records: Records) {
  claim succeeds == schedule.take_turns(records)

  for id, firing in records.firings {
    invariant every done_id, done in records.firings {
      _rest.has(done_id) or every other_id, other in records.firings {
        if done_id < other_id { not schedule.overlap(records.kiln, done, other) }
      }
    }

    for other_id, other in records.firings {
      if id < other_id and schedule.overlap(records.kiln, firing, other) {
        fail Refusal.overlap(id, other_id)
      }
    }
  }
}

fn load(records: Records, firing: FiringId) -> List<Shelf> {
  claim if succeeds { is_load_for(records, firing, result) }

  stack.build(records.kiln, records.groups(firing)) catch misfit {
    fail Refusal.misfit(firing, misfit)
  }
}
