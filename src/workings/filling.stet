// Which pieces a fill tries, and the shelves that it asks for.
part of changes

fn candidates(plan: Plan, firing: FiringId) -> List<Pot> {
  claim are_candidates(plan.records, firing, result)
  claim is_whole_queue(plan.records, firing, result)

  records = plan.records
  queue.waiting(records, records.firings[firing].kind)
    .filter(id => joining_problem(plan, id, firing) is none)
    .map(id => records.pieces[id].pot(id))
}

fn with_candidates(records: Records, firing: FiringId, pots: [Pot]) -> List<List<Pot>> {
  proved require keep_the_rules(records), are_candidates(records, firing, pots)
  claim is_arrangement(records, firing, result)
  claim every id: PieceId { not is_taken_away(records, firing, result, id) }
  claim if is_whole_queue(records, firing, pots) { is_fair_fill(records, firing, result) } by {
    priority_is_fair(records, firing, pots, result)
  }

  claim shelving.skips_no_smaller(result, pots) and adds_only(records, firing, result, pots)
  claim is_marked_fired(records, firing) or can_load(records, firing, result)
  claim is_marked_fired(records, firing) or can_all_leave_for(records, firing, result)

  kept = records.groups(firing)
  proof own_shelves_can_be_loaded(records, firing, kept)
  groups = shelving.filled(records.kiln, kept, pots)
  prove every shelf in groups {
    every pot in shelf { shelving.has_pot(groups, pot.unreserved()) }
  }

  prove every shelf in kept {
    every pot in shelf { shelving.has_pot(kept, pot.unreserved()) }
  }

  groups
}
