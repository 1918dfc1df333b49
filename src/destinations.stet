// The places that a piece could be moved to, and what each move would come to.
import time { Date }
import ./changes
import ./measures { cm, short_date }
import ./plan { Plan }
import ./records { FiringId }
import ./rows { PieceId }
import ./shelving { Slot }
import ./work { Kind }
import ./stack

// `added` is how much higher the firing's shelves would be, which may be less than nothing.
pub type Outcome = fits(added: Int) | refused(reason: Text)

pub Outcome is Shown {
  fn text(self) -> Text {
    match self {
      :fits(0) => "fits, with no more height"
      :fits(added) => if added > 0 {
        "fits, {cm(added)} cm higher"
      } else {
        "fits, and saves {cm(-added)} cm"
      }
      :refused(reason) => reason
    }
  }
}

pub data Destination { firing: FiringId, slot: Slot, title: Text, is_past: Bool, outcome: Outcome }

// Lists the unfired firings of this kind by date. One that the piece can't be in is listed once.
pub fn list(plan: Plan, id: PieceId, kind: Kind, today: Date) -> List<Destination> {
  var all = List<Destination>()
  for firing_id in plan.records.firings_by_date() {
    firing = plan.records.firings[firing_id]
    if firing.kind != kind or firing.is_fired { continue }
    title = "Firing {firing_id}, {short_date(firing.date)}"
    is_past = firing.date < today
    if changes.joining_problem(plan, id, firing_id) is some(problem) {
      all.push(Destination {
        firing: firing_id,
        slot: :new_top,
        title,
        is_past,
        outcome: :refused("{problem}"),
      })
    } else {
      all.append(slots_of(plan, id, firing_id, title, is_past))
    }
  }

  all
}

fn slots_of(
  plan: Plan,
  id: PieceId,
  firing: FiringId,
  title: Str,
  is_past: Bool,
) -> List<Destination> {
  kiln = plan.records.kiln
  pot = plan.records.pieces[id].pot(id)
  groups = plan.records.groups(firing)
  height = stack.height(kiln, plan.loads[firing])
  elsewhere = shelving.slots(groups.size)
    .filter(slot => not (slot is :on(shelf) and groups[shelf].any(other => other.id == id)))
  elsewhere.map(slot => {
    outcome = Outcome.fits(
      stack.height(kiln, stack.build(kiln, shelving.placed(groups, pot, slot))) - height
    ) catch misfit {
      Outcome.refused("{shelving.renumbered(misfit, groups, pot, slot)}")
    }

    Destination { firing, slot, title: "{title}, {slot_name(slot)}", is_past, outcome }
  })
}

table slot_name(slot: Slot) -> Text {
  :on(shelf)  => "shelf {shelf + 1}"
  :new_top    => "new top"
  :new_bottom => "new bottom"
}

// Returns the position of the place that takes the least height, in the first firing with room, or
// else of the first place. Past firings, which come first, only count if there are no others.
pub fn suggestion(all: [Destination]) -> Size {
  start = all.find_where(each => not each.is_past) else 0
  first = all[start..].first_where(each => each.outcome is :fits(_)) else return start
  all.find_min_by(each => {
    if each.firing == first.firing and each.outcome is :fits(added) { (0, added) } else { (1, 0) }
  }) else panic("there's a place that fits")
}
