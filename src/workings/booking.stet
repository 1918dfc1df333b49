// How pots are booked on a firing's shelves, for a move, a swap or a fill.
part of changes

// Books each of these pots on its group's shelf.
fn reshelve(plan: Plan, firing: FiringId, groups: [List<Pot>]) -> Plan {
  proved require is_arrangement(plan.records, firing, groups)
  proved require is_marked_fired(plan.records, firing)
    or can_all_leave_for(plan.records, firing, groups)
  claim if succeeds { is_reshelved(plan.records, result.records, firing, groups) }
  claim if succeeds { result.records.is_shelved_as(firing, groups) }
  claim if succeeds {
    every id: PieceId {
      stays_booked(plan.records, result.records, id)
        or is_taken_away(plan.records, firing, groups, id)
    }
  }

  claim if not is_marked_fired(plan.records, firing) and can_load(plan.records, firing, groups) {
    succeeds
  }

  refuse_if_fired(plan, firing)
  changed(plan, (edit records) => book_shelves(edit records, firing, groups))
}

fn book_shelves(edit records: Records, firing: FiringId, groups: [List<Pot>]) {
  claim is_reshelved(old records, records, firing, groups)
  claim if keep_the_rules(old records) and is_arrangement(old records, firing, groups) {
    records.is_shelved_as(firing, groups)
      and if can_load(old records, firing, groups) { keep_the_rules(records) }
  } by {
    reshelving_is_as_asked(old records, records, firing, groups)
    if can_load(old records, firing, groups) {
      reshelving_is_accepted(old records, records, firing, groups)
    }
  }

  kind = records.firings[firing].kind
  for shelf, pots in groups {
    invariant is_reshelved(old records, records, firing, groups[..shelf])

    spec so_far = records
    for at, pot in pots {
      invariant are_booked_on(so_far.pieces, records.pieces, kind, firing, shelf, pots[..at])

      records.pieces[pot.id].book(kind, Booking { firing, shelf, reserved: pot.reserved })
    }
  }
}
