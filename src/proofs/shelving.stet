part of shelving

// This is `is_tidy`, except that a shelf may be empty.
spec fn has_none_twice(groups: [List<Pot>]) -> Bool {
  (every pots in groups { pots.all_distinct(pot => pot.id) }) and every at in 0..groups.size {
    every below in 0..at { share_none(groups[below], groups[at]) }
  }
}

spec fn share_none(pots: [Pot], others: [Pot]) -> Bool {
  every pot in pots {
    every other in others { pot.id != other.id }
  }
}

proof fn tidy_without_empty_shelves(groups: [List<Pot>]) {
  claim if has_none_twice(groups) { is_tidy(groups.filter(pots => not pots.is_empty())) }
}

proof fn stacks_join(kept: [List<Pot>], new: [List<Pot>], pots: [Pot]) {
  require is_tidy(kept), are_new_to(kept, pots), is_made_of(new, [], pots)
  claim is_made_of(kept + new, kept, pots) and is_made_of(new + kept, kept, pots)

  prove every group in new {
    every pot in group { holds(new, pot) }
  }

  prove every group in new {
    every pot in group { pots.has(pot) }
  }

  prove every group in new {
    every others in kept { share_none(group, others) }
  }

  prove is_tidy(kept + new)
  prove is_tidy(new + kept)
}
