// The state of the interface, and what the user can do to it. There are no ports here, so the
// caller says what day it is.
import time { Date }
import ./changes
import ./destinations { Destination }
import ./form { Field, Form }
import ./outline { Row }
import ./plan { Plan, Refusal }
import ./planning
import ./preview
import ./putting_off
import ./queue
import ./records { FiringId }
import ./rows { PieceId }
import ./sheets { Sheet }
import ./shelving { Slot }
import ./students
import ./work { Kind }

const undo_limit = 100

pub type Dialog =
  | form(Form)
  | delete(Row)
  | move(Move)
  | sheet(Sheet)
  | students(Search)
  | preview(Preview)

pub data Move { piece: PieceId, places: List<Destination>, selected: Size }

// `lines` is what was found for `name`.
pub data Search { name: Text, lines: List<Text> }

// `plan` has the waiting work planned, and isn't the app's until it's accepted.
pub data Preview { plan: Frozen<Plan>, lines: List<Text>, made_on: Date }

// What the last action came to.
pub data Notice { text: Text = "", is_refusal: Bool = false }

pub data App {
  plan: Frozen<Plan>,
  // Goes up whenever the plan changes, so that the caller knows to save it.
  revision: Int = 0,
  save_error: Text? = none,
  // A sheet that's waiting for the caller to save it.
  to_print: Sheet? = none,
  // The plans that undo goes back to, with the row that was selected in each.
  past: List<(Frozen<Plan>, Row)> = [],
  today: Date,
  folded: Set<Row>,
  // The outline's visible rows. The two waiting lists have headings, so there are always some.
  rows: List<Row>,
  selected: Size = 0,
  dialog: Dialog? = none,
  notice: Notice = Notice {},
}

// Fired firings start folded.
pub fn App.new(take plan: Plan, today: Date) -> App {
  fired = plan.records.firings.filter_map((id, firing) => if firing.is_fired {
    Row.firing(id)
  } else {
    none
  })

  folded = Set.of(fired)
  rows = outline.visible_rows(plan, folded)
  App { plan: Frozen.of(plan), today, folded, rows }
}

pub fn App.row(self) -> Row { @rows[@selected] }

// Folds the selected row, or else goes up to its parent.
pub fn App.fold(edit self) {
  row = @row()
  if row.piece_id() is not none or @folded.has(row) { return @go_to(row.parent() else row) }
  @folded.add(row)
  @go_to(row)
}

pub fn App.unfold(edit self) {
  row = @row()
  @folded.retain(other => other != row)
  @go_to(row)
}

pub fn App.open(edit self, take dialog: Dialog) { (@dialog, @notice) = (dialog, Notice {}) }

pub fn App.close_dialog(edit self) { (@dialog, @notice) = (none, Notice {}) }

pub fn App.new_piece(edit self) {
  blank = form.new_piece(@plan, @today) catch refusal { return @refuse(refusal) }
  @open(:form(blank))
}

pub fn App.new_firing(edit self, kind: Kind) {
  blank = form.new_firing(@plan, kind, @today) catch refusal { return @refuse(refusal) }
  @open(:form(blank))
}

pub fn App.edit_kiln(edit self) { @open(:form(form.for_kiln(@plan.records.kiln))) }

pub fn App.choose_period(edit self) {
  planning.refuse_if_missed(@plan, @today) catch refusal { return @refuse(refusal) }
  @open(:form(form.for_period(@today)))
}

// Opens the form for the selected piece, or else for the selected firing.
pub fn App.edit_selected(edit self) {
  if @row().piece_id() is some(id) {
    @open(:form(form.for_piece(id, @plan.records.pieces[id].piece)))
  } else if @row().firing_id() is some(id) {
    @open(:form(form.for_firing(id, @plan.records.firings[id])))
  }
}

// The form stays open if it's refused. Returns the field that has to be corrected, if there is one.
pub fn App.submit(edit self, entered: Form) -> Field? {
  @carry_out(entered) catch e {
    match e {
      form.Invalid(invalid) => {
        @notice = Notice { text: "{invalid.field.label}: {invalid.field.hint}", is_refusal: true }
        return invalid.field
      }
      work.Clash(clash) => {
        @notice = Notice { text: "{Field.clay_limit.label}: {clash}", is_refusal: true }
        return :clay_limit
      }
      Refusal(refusal) => @refuse(refusal)
    }
  }

  none
}

fn App.carry_out(edit self, entered: Form) {
  plan = entered.applied(@plan, @today)
  (row, done) = match entered.subject {
    :piece(id) if @row().piece_id() == id => (@row(), "Changed piece #{id}.")
    :piece(id) => {
      kind: Kind = if plan.records.pieces[id].piece.bisqued_on is none { :bisque } else { :glaze }
      (Row.waiting(id, kind), "Added piece #{id}.")
    }
    :firing(id, _) => (Row.firing(id), "Firing {id} is planned.")
    :kiln => (@row(), "Changed the kiln.")
    :period => return @show_preview(plan, entered.period(@today).until)
  }

  @accept(plan, row, done)
}

fn App.show_preview(edit self, take plan: Plan, until: Date) {
  lines = preview.lines(@plan.records, plan, until, @today)
  @open(:preview(Preview { plan: Frozen.of(plan), lines, made_on: @today }))
}

pub fn App.accept_preview(edit self, shown: Preview) {
  // If it was left open overnight, it may start with a firing that's already past.
  if shown.made_on != @today {
    @dialog = none
    @notice = Notice { text: "The day has changed. Press n to plan again.", is_refusal: true }
    return
  }

  firings = preview.gaining_firings(@plan.records, shown.plan.records)
  first = firings.first() else return @close_dialog()
  done = "Planned the work for {firings.size.with_noun("firing", "firings")}."
  @accept(shown.plan.value, :firing(first), done)
}

pub fn App.delete(edit self, row: Row) {
  if row.piece_id() is some(id) {
    @change(row, "Deleted piece #{id}.", plan => changes.delete_piece(plan, id))
  } else if row is :firing(id) {
    @change(row, "Deleted firing {id}.", plan => changes.delete_firing(plan, id))
  }
}

pub fn App.delete_firings_from(edit self, id: FiringId) {
  @change(
    :firing(id),
    "Deleted firing {id}, and every later unfired one.",
    plan => changes.delete_firings_from(plan, id),
  )
}

// Asks where the selected piece should go.
pub fn App.choose_place(edit self) {
  (piece, kind) = match @row() {
    :loaded(id, firing, _) => (id, @plan.records.firings[firing].kind)
    :waiting(id, kind) => (id, kind)
    else => return
  }

  places = destinations.list(@plan, piece, kind, @today)
  if places.is_empty() {
    @notice = Notice { text: "Plan a {kind.name} firing first.", is_refusal: true }
    return
  }

  selected = destinations.suggestion(places)
  @open(:move(Move { piece, places, selected }))
}

// The selection follows a piece from a shelf, but stays in a waiting list to go on with the next.
pub fn App.move_piece(edit self, id: PieceId, firing: FiringId, slot: Slot) {
  row = @row()
  @change(
    row,
    "Moved piece #{id}, which is in firing {firing}.",
    plan => changes.move_piece(plan, id, firing, slot),
  )
  if row is :loaded(_, _, _) {
    @go_to(outline.piece_row(@plan, id, @plan.records.firings[firing].kind))
  }
}

// Moves the selected piece or shelf one level. Past the last shelf, a piece gets a new one.
pub fn App.shift(edit self, is_up: Bool) {
  row = @row()
  (:shelf(firing, shelf) | :loaded(_, firing, shelf)) = row else return
  next = if is_up { shelf + 1 } else { shelf - 1 }
  has_next = 0 <= next < @plan.records.groups(firing).size
  if row.piece_id() is some(id) {
    @move_piece(
      id,
      firing,
      if has_next { :on(next) } else if is_up { :new_top } else { :new_bottom },
    )
  } else if has_next {
    @change(
      :shelf(firing, next),
      "Swapped the shelves.",
      plan => changes.swap_shelves(plan, firing, shelf, next),
    )
  }
}

pub fn App.take_out(edit self, id: PieceId, firing: FiringId) {
  kind = @plan.records.firings[firing].kind
  done = if kind is :bisque and @plan.records.pieces[id].glaze is some(glaze) {
    "Piece #{id} is waiting again, and has left glaze firing {glaze.firing} too."
  } else {
    "Piece #{id} is waiting again."
  }

  @change(@row(), done, plan => changes.take_out(plan, id, kind))
}

pub fn App.fill(edit self, firing: FiringId) {
  plan = changes.fill(@plan, firing) catch refusal { return @refuse(refusal) }
  kind = plan.records.firings[firing].kind
  left = queue.waiting(plan.records, kind).size
  added = queue.waiting(@plan.records, kind).size - left
  @accept(
    plan,
    :firing(firing),
    "Added {added.with_noun("piece", "pieces")}, with {left} still waiting.",
  )
}

pub fn App.toggle_fired(edit self, firing: FiringId) {
  (is_fired, today) = (not @plan.records.firings[firing].is_fired, @today)
  done = if is_fired {
    "Firing {firing} is marked as fired."
  } else {
    "Firing {firing} is open again."
  }

  @change(:firing(firing), done, plan => changes.set_fired(plan, firing, is_fired, today))
}

pub fn App.put_off(edit self, firing: FiringId) {
  plan = changes.put_off(@plan, firing, @today) catch refusal { return @refuse(refusal) }
  done = "{putting_off.report(@plan, plan, firing, @today)}"
  @accept(plan, :firing(firing), done)
}

pub fn App.preview_sheet(edit self, firing: FiringId) {
  if sheets.loading_sheet(@plan, firing, @today) is some(sheet) { @open(:sheet(sheet)) }
}

pub fn App.find_students(edit self, name: Str) {
  @open(:students(Search { name, lines: students.lines(@plan, name, @today) }))
}

pub fn App.print(edit self, take sheet: Sheet) { (@dialog, @to_print) = (none, sheet) }

pub fn App.undo(edit self) {
  (earlier, row) = @past.pop() else {
    @notice = Notice { text: "There's nothing to undo." }
    return
  }

  plan = changes.undo(@plan, earlier) catch _ { panic("an earlier plan keeps the rules") }
  (@plan, @notice) = (Frozen.of(plan), Notice { text: "Undone." })
  @revision += 1
  @go_to(row)
}

// Makes a change and selects `row`, or else says why it's refused.
fn App.change(edit self, row: Row, done: Str, make: fn(Plan) -> Plan fails Refusal) {
  @dialog = none
  plan = make(@plan) catch refusal { return @refuse(refusal) }
  @accept(plan, row, done)
}

// A plan that looks like the present one is dropped, so that undo always has something to take
// back.
fn App.accept(edit self, take plan: Plan, row: Row, done: Str) {
  if not plan.records.looks_like(@plan.records) {
    if @past.size == undo_limit { _ = @past.remove(0) }
    @past.push((@plan, @row()))
    @plan = Frozen.of(plan)
    @revision += 1
  }

  (@dialog, @notice) = (none, Notice { text: done })
  @go_to(row)
}

fn App.refuse(edit self, refusal: Refusal) {
  @notice = Notice { text: "Refused: {refusal}.", is_refusal: true }
}

// Lists the rows again, and selects this one. If it's gone, the selection goes to a neighbor.
fn App.go_to(edit self, row: Row) {
  @folded.retain(other => other != row.parent() and other != row.parent()?.parent())
  next = copy @rows.get(@selected + 1)
  @rows = outline.visible_rows(@plan, @folded)
  @selected = @rows.find(row)
    else @rows.find_where(other => other == next)
    else min(@selected, @rows.size - 1)
}
