// Proposes which pots share a shelf. `stack.build` decides whether a proposal fits.
import ./rows { Pot }

// A place in a firing: one of its shelves, counted from the bottom, or a new one.
pub type Slot = on(Size) | new_top | new_bottom

// Returns the groups with this pot moved to the slot, and without any shelf that's left empty.
pub fn placed(groups: [List<Pot>], pot: Pot, slot: Slot) -> List<List<Pot>> {
  var moved = groups.map(pots => pots.filter(other => other.id != pot.id))
  match slot {
    :on(shelf) => moved[shelf].push(pot)
    :new_top => moved.push([pot])
    :new_bottom => moved.insert(0, [pot])
  }

  moved.retain(pots => not pots.is_empty())
  moved
}
