part of plan

// The groups hold the firing's pieces in the order of their shelves, and perhaps other pots too.
pub spec fn is_booked_within(records: Records, firing: FiringId, groups: [List<Pot>]) -> Bool {
  (every pots in groups { pots.all_distinct(pot => pot.id) })
    and (every id, entry in records.pieces {
      if entry.shelf_in(firing) is not none {
        any pots in groups { pots.has(entry.pot_in(id, firing)) }
      }
    })
    and every at, pots in groups {
      every other_at, others in groups {
        every pot in pots {
          every other in others {
            if records.shelf_of(firing, pot) is some(shelf)
                and records.shelf_of(firing, other) is some(other_shelf) {
              (shelf < other_shelf) == (at < other_at)
            }
          }
        }
      }
    }
}

pub proof fn fits_within(records: Records, firing: FiringId, all: [List<Pot>]) {
  require stack.fits(records.kiln, all), is_booked_within(records, firing, all)
  claim fits_in_kiln(records, firing)

  if records.groups(firing) returns groups { stack.part_of_a_load_fits(records.kiln, groups, all) }
}

// Each piece in the firing was already there, on the same shelf and with the same measurements.
pub spec fn gains_nothing(was: Records, now: Records, firing: FiringId) -> Bool {
  every id, entry in now.pieces {
    if entry.shelf_in(firing) is some(shelf) {
      was.shelf_of(firing, entry.pot_in(id, firing)) == shelf
    }
  }
}

pub proof fn still_fits(was: Records, now: Records, firing: FiringId) {
  require fits_in_kiln(was, firing), identical(now.kiln, was.kiln), gains_nothing(was, now, firing)
  claim fits_in_kiln(now, firing)

  if was.groups(firing) returns groups { fits_within(now, firing, groups) }
}

// Every piece may be where it is, and there's room in each unfired firing that gains something.
pub spec fn is_fitting_change(was: Records, now: Records) -> Bool {
  identical(now.kiln, was.kiln)
    and (every _, entry in now.pieces { schedule.is_allowed(now, entry) })
    and every id, firing in now.firings {
      was.firings.get(id) == firing
        and (firing.is_fired or gains_nothing(was, now, id) or fits_in_kiln(now, id))
    }
}

pub proof fn change_keeps_the_rules(was: Records, now: Records) {
  require keep_the_rules(was), is_fitting_change(was, now)
  claim keep_the_rules(now)

  prove every id, firing in now.firings {
    if not firing.is_fired and gains_nothing(was, now, id) { fits_in_kiln(now, id) }
  } by {
    still_fits(was, now, id)
  }
}
