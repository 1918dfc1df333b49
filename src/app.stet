// The state of the interface, and what the user can do to it. There are no ports here, so the
// caller says what day it is.
import time { Date }
import ./outline { Row }
import ./plan { Plan }

pub data App {
  plan: Frozen<Plan>,
  today: Date,
  folded: Set<Row>,
  // The outline's visible rows. The two waiting lists have headings, so there are always some.
  rows: List<Row>,
  selected: Size = 0,
}

// Firings that are over start folded.
pub fn App.new(take plan: Plan, today: Date) -> App {
  fired = plan.records.firings.filter_map((id, firing) => if firing.is_fired {
    Row.firing(id)
  } else {
    none
  })

  folded = Set.of(fired)
  rows = outline.visible_rows(plan, folded)
  App { plan: Frozen.of(plan), today, folded, rows }
}

pub fn App.row(self) -> Row { @rows[@selected] }

// Folds the selected row, or else goes up to its parent.
pub fn App.fold(edit self) {
  row = @row()
  if row.piece_id() is not none or @folded.has(row) { return @go_to(row.parent() else row) }
  @folded.add(row)
  @go_to(row)
}

pub fn App.unfold(edit self) {
  row = @row()
  @folded.retain(other => other != row)
  @go_to(row)
}

// Lists the rows again, and selects this one. If it's gone, the selection stays about where it was.
fn App.go_to(edit self, row: Row) {
  @folded.retain(other => other != row.parent() and other != row.parent()?.parent())
  @rows = outline.visible_rows(@plan, @folded)
  @selected = @rows.find(row) else min(@selected, @rows.size - 1)
}
