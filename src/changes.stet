// What the technician can do to a plan. Each change returns a new plan or fails with a Refusal, so
// one that's refused changes nothing. The ids have to be in the plan.
part workings/booking, workings/filling, workings/removing, workings/reserving
part terms/changes, proofs/changes, proofs/shrinking

import time { Date }
import ./delays
import ./kiln { Kiln }
import ./plan {
  Plan, Refusal, change_keeps_the_rules, fits_in_kiln, fits_within, gains_nothing,
  is_fitting_change, keep_the_rules,
}
import ./queue
import ./records { Booking, Entry, FiringId, Records }
import ./rows { PieceId, Pot }
import ./schedule
import ./shelving { Slot }
import ./stack
import ./work { Firing, Kind, Piece }

// Every change goes through here, so one that's added later has to prove these rules too.
// `_subject` is the one piece that it may add, edit or delete.
fn changed(plan: Plan, _subject: PieceId? = none, change: fn(edit Records)) -> Plan {
  var records = copy plan.records
  change(edit records)
  proved require keeps_pieces(plan.records, records, _subject)
  proved require keeps_fired_loads(plan.records, records)
  proved require keeps_unloading_days(plan.records, records)
  proved require frees_no_number(plan.records, records)
  proof if is_fitting_change(plan.records, records) {
    change_keeps_the_rules(plan.records, records)
  }

  Plan.of(records)
}

fn refuse_if_fired(plan: Plan, id: FiringId) {
  if plan.records.firings.get(id) is some(firing) and firing.is_fired { fail Refusal.fired(id) }
}

pub fn set_kiln(plan: Plan, kiln: Kiln) -> Plan {
  claim succeeds == keep_the_rules(Records { ..plan.records, kiln })
  claim if succeeds { result.records == Records { ..plan.records, kiln } }

  changed(plan, (edit records) => records.kiln = kiln)
}

// The ids in use count too, in case the file was edited by hand.
pub fn next_piece_id(plan: Plan) -> PieceId {
  claim never panics
  claim if succeeds {
    Int(result) > plan.records.last_piece and not plan.records.pieces.has(result)
  }

  claim if fails {
    plan.records.last_piece >= 1_000_000_000 or plan.records.pieces.has(PieceId(1_000_000_000))
  }

  last = max(plan.records.last_piece, plan.records.pieces.map((id, _) => Int(id)).max() else 0)
  PieceId.of(last + 1) else fail Refusal.no_numbers_left
}

pub fn next_firing_id(plan: Plan) -> FiringId {
  claim never panics
  claim if succeeds {
    Int(result) > plan.records.last_firing and not plan.records.firings.has(result)
  }

  claim if fails {
    plan.records.last_firing >= 1_000_000_000 or plan.records.firings.has(FiringId(1_000_000_000))
  }

  last = max(plan.records.last_firing, plan.records.firings.map((id, _) => Int(id)).max() else 0)
  FiringId.of(last + 1) else fail Refusal.no_numbers_left
}

// Goes back to an earlier plan. The numbers that were given out since then stay used.
pub fn undo(plan: Plan, earlier: Plan) -> Plan {
  claim succeeds
    and result.records == Records {
      ..earlier.records,
      last_piece: max(earlier.records.last_piece, plan.records.last_piece),
      last_firing: max(earlier.records.last_firing, plan.records.last_firing),
    }

  changed(earlier, (edit records) => {
    records.last_piece = max(records.last_piece, plan.records.last_piece)
    records.last_firing = max(records.last_firing, plan.records.last_firing)
  })
}

// Adds a piece, or changes the one that has this id.
pub fn put_piece(plan: Plan, id: PieceId, piece: Piece) -> Plan {
  claim if succeeds { is_edited_in_place(plan.records, result.records, id, piece) }
  claim if fails {
    any asked: Records {
      differ_by_piece(plan.records, asked, id, piece) and not keep_the_rules(asked)
    }
  }

  // A piece that's no larger than it was is never refused for room.
  claim if plan.records.pieces.get(id) is some(entry) {
    edited = Entry { ..entry, piece }
    if rows.is_no_larger(edited.pot(id), entry.pot(id)) {
      succeeds == schedule.is_allowed(plan.records, edited)
    }
  }

  changed(plan, id, (edit records) => {
    records.pieces.get_or_insert(id, Entry { piece }).piece = piece
    records.last_piece = max(records.last_piece, Int(id))
    if is_shrinking(plan.records, id, piece) { keep_spots(edit records, plan.records, id, piece) }
  })
}

pub fn delete_piece(plan: Plan, id: PieceId) -> Plan {
  claim succeeds and not result.records.pieces.has(id)
  claim if succeeds {
    every other: PieceId {
      other == id or stays_booked(plan.records, result.records, other)
    }
  }

  changed(plan, id, (edit records) => remove_piece(edit records, id))
}

// Adds a firing, or changes the one that has this id.
pub fn put_firing(plan: Plan, id: FiringId, firing: Firing) -> Plan {
  claim if succeeds { differ_by_firing(plan.records, result.records, id, firing) }
  claim if fails and not is_marked_fired(plan.records, id) {
    any asked: Records {
      differ_by_firing(plan.records, asked, id, firing) and not keep_the_rules(asked)
    }
  }

  refuse_if_fired(plan, id)
  changed(plan, (edit records) => {
    records.firings[id] = firing
    records.last_firing = max(records.last_firing, Int(id))
  })
}

// Moves the firing to the next day that it can have, and the later unfired ones out of its way.
pub fn put_off(plan: Plan, id: FiringId, today: Date) -> Plan {
  claim if succeeds {
    identical(result.records, Records { ..plan.records, firings: result.records.firings })
  }

  claim if succeeds {
    delays.only_delays(plan.records, result.records.firings, id)
      and delays.keeps_order(plan.records.firings, result.records.firings)
      and delays.is_next_day(plan.records, id, today, result.records.firings[id].date)
      and delays.others_make_way(plan.records, result.records, id)
  }

  claim succeeds or is_marked_fired(plan.records, id) or fails Refusal.no_dates_left

  refuse_if_fired(plan, id)
  firings = delays.redated(plan, id, today)
  changed(plan, (edit records) => records.firings = firings)
}

// The firing's pieces go back to waiting.
pub fn delete_firing(plan: Plan, id: FiringId) -> Plan {
  claim fails == is_marked_fired(plan.records, id)
  claim if succeeds {
    every other: FiringId {
      result.records.firings.get(other)
        == if other == id { none } else { plan.records.firings.get(other) }
    }
  }

  claim if succeeds {
    every other: PieceId {
      plan.records.pieces.get(other)?.shelf_in(id) is not none
        or stays_booked(plan.records, result.records, other)
    }
  }

  refuse_if_fired(plan, id)
  changed(plan, (edit records) => remove_firing(edit records, id))
}

// Deletes the firing, and every unfired one with a later date.
pub fn delete_firings_from(plan: Plan, first: FiringId) -> Plan {
  claim fails == is_marked_fired(plan.records, first)
  claim if succeeds {
    every id: FiringId {
      result.records.firings.get(id)
        == if is_deleted_from(plan.records, first, id) {
          none
        } else {
          plan.records.firings.get(id)
        }
    }
  }

  from = plan.records.firings[first].date
  var left = delete_firing(plan, first)
  for id, firing in plan.records.firings {
    invariant every each: FiringId {
      is_gone =
        each == first or (is_deleted_from(plan.records, first, each) and not _rest.has(each))
      left.records.firings.get(each) == if is_gone { none } else { plan.records.firings.get(each) }
    }

    if not firing.is_fired and firing.date > from { left = delete_firing(left, id) }
  }

  left
}

pub fn set_fired(plan: Plan, id: FiringId, is_fired: Bool, today: Date) -> Plan {
  spec firing = plan.records.firings[id].marked(is_fired, plan.records.kiln)
  spec is_early = is_fired and plan.records.firings[id].date > today
  claim if succeeds {
    not is_early and differ_by_firing(plan.records, result.records, id, firing)
  }

  claim if fails and not is_early {
    any asked: Records {
      differ_by_firing(plan.records, asked, id, firing) and not keep_the_rules(asked)
    }
  }

  if is_fired and plan.records.firings[id].date > today { fail Refusal.in_future(id) }
  changed(plan, (edit records) => {
    records.firings[id] = records.firings[id].marked(is_fired, records.kiln)
  })
}

// Puts a piece in a firing, and takes it out of any other of the same kind.
pub fn move_piece(plan: Plan, id: PieceId, firing: FiringId, slot: Slot) -> Plan {
  spec asked = shelving.placed(plan.records.groups(firing), plan.records.pieces[id].pot(id), slot)
  claim if succeeds { result.records.is_shelved_as(firing, asked) }
  claim if succeeds {
    every other: PieceId {
      other == id or stays_booked(plan.records, result.records, other)
    }
  }

  claim if not is_marked_fired(plan.records, firing) and can_leave_for(plan.records, id, firing) {
    if may_join(plan.records, id, firing) and stack.fits(plan.records.kiln, asked) { succeeds }
  }

  entry = plan.records.pieces[id]
  if entry.booking(plan.records.firings[firing].kind) is some(from) {
    refuse_if_fired(plan, from.firing)
  }

  groups = plan.records.groups(firing)
  proof own_shelves_can_be_loaded(plan.records, firing, groups)
  pot = entry.pot(id)
  reshelve(plan, firing, shelving.placed(groups, pot, slot)) catch :misfit(_, misfit) {
    fail Refusal.misfit(firing, shelving.renumbered(misfit, groups, pot, slot))
  }
}

// Sends a piece back to wait for its firing of this kind.
pub fn take_out(plan: Plan, id: PieceId, kind: Kind) -> Plan {
  claim fails
    == (plan.records.pieces[id].booking(kind) is some(booking)
      and is_marked_fired(plan.records, booking.firing))
  claim if succeeds { result.records.pieces[id].booking(kind) is none }
  claim if succeeds {
    every other: PieceId {
      other == id or stays_booked(plan.records, result.records, other)
    }
  }

  from = plan.records.pieces[id].booking(kind) else return plan
  refuse_if_fired(plan, from.firing)
  changed(plan, (edit records) => cancel(edit records.pieces[id], kind))
}

pub fn swap_shelves(plan: Plan, firing: FiringId, a: Size, b: Size) -> Plan {
  spec was = plan.records.groups(firing)
  spec asked = was.with_item_at(a, was[b]).with_item_at(b, was[a])
  claim if succeeds { result.records.is_shelved_as(firing, asked) }
  claim if succeeds {
    every other: PieceId { stays_booked(plan.records, result.records, other) }
  }

  claim if not is_marked_fired(plan.records, firing) and stack.fits(plan.records.kiln, asked) {
    succeeds
  }

  var groups = plan.records.groups(firing)
  proof own_shelves_can_be_loaded(plan.records, firing, groups)
  groups.swap(a, b)
  prove every pot: Pot { shelving.holds(groups, pot) == shelving.holds(was, pot) }
  reshelve(plan, firing, groups)
}

// Adds the waiting pieces that suit the firing and fit in it, starting with the longest wait.
pub fn fill(plan: Plan, firing: FiringId) -> Plan {
  claim succeeds or is_marked_fired(plan.records, firing)
  claim if succeeds {
    every other: PieceId { stays_booked(plan.records, result.records, other) }
  }

  claim if succeeds {
    any groups: List<List<Pot>> {
      result.records.is_shelved_as(firing, groups) and is_fair_fill(plan.records, firing, groups)
    }
  }

  claim if succeeds {
    leaves_no_smaller_waiting(plan.records, result.records, firing)
  }

  claim if succeeds {
    only_adds(plan.records, result.records)
      and identical(result.records.firings, plan.records.firings)
  }

  claim if succeeds {
    every id: PieceId {
      if could_go_alone(plan.records, id, firing) { holds_work(result.records, firing) }
    }
  }

  pots = candidates(plan, firing)
  groups = with_candidates(plan.records, firing, pots)
  filled = reshelve(plan, firing, groups)
  proof no_smaller_piece_waits(plan.records, filled.records, firing, pots, groups)
  proof a_fair_fill_holds_work(plan.records, filled.records, firing, groups)
  filled
}

// Returns why the piece can't be in this firing, however much room there is.
pub fn joining_problem(plan: Plan, id: PieceId, firing: FiringId) -> schedule.Problem? {
  claim (result is none) == may_join(plan.records, id, firing)

  var entry = copy plan.records.pieces[id]
  entry.book(plan.records.firings[firing].kind, Booking { firing, shelf: 0 })
  schedule.problem(plan.records, entry)
}
