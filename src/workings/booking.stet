// How pots are booked on a firing's shelves, for a move, a swap or a fill.
part of changes

// Books each of these pots on its group's shelf.
fn reshelve(plan: Plan, firing: FiringId, groups: [List<Pot>]) -> Plan {
  proved require is_arrangement(plan.records, firing, groups)
  proved require is_over(plan.records, firing) or are_free_for(plan.records, firing, groups)
  claim if succeeds { is_reshelved(plan.records, result.records, firing, groups) }
  claim if succeeds { result.records.is_shelved_as(firing, groups) }
  claim if succeeds {
    every id: PieceId {
      stays_booked(plan.records, result.records, id)
        or is_taken_away(plan.records, firing, groups, id)
    }
  }

  claim if not is_over(plan.records, firing) and can_load(plan.records, firing, groups) { succeeds }

  refuse_if_fired(plan, firing)
  changed(plan, (edit records) => rebook(edit records, firing, groups))
}

fn rebook(edit records: Records, firing: FiringId, groups: [List<Pot>]) {
  claim is_reshelved(old records, records, firing, groups)
  claim if keep_the_rules(old records) and is_arrangement(old records, firing, groups) {
    records.is_shelved_as(firing, groups)
      and if can_load(old records, firing, groups) { keep_the_rules(records) }
  } by {
    reshelving_is_as_asked(old records, records, firing, groups)
    if can_load(old records, firing, groups) {
      reshelving_is_accepted(old records, records, firing, groups)
    }
  }

  book_shelves(edit records.pieces, records.firings[firing].kind, firing, groups)
}

fn book_shelves(
  edit pieces: Map<PieceId, Entry>,
  kind: Kind,
  firing: FiringId,
  groups: [List<Pot>],
) {
  claim are_rebooked(old pieces, pieces, kind, firing, groups)

  for shelf, pots in groups { book_all(edit pieces, kind, firing, shelf, pots) }
}

fn book_all(
  edit pieces: Map<PieceId, Entry>,
  kind: Kind,
  firing: FiringId,
  shelf: Size,
  pots: [Pot],
) {
  claim every id: PieceId {
    if pots.any(pot => pot.id == id) {
      any pot in pots {
        pot.id == id and is_rebooked((old pieces).get(id), pieces.get(id), kind, Booking {
          firing,
          shelf,
          reserved: pot.reserved,
        })
      }
    } else {
      pieces.get(id) == (old pieces).get(id)
    }
  }

  for pot in pots {
    pieces[pot.id].book(kind, Booking { firing, shelf, reserved: pot.reserved })
  }
}
