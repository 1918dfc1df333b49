// What the technician can do to a plan. Each change returns a new plan or fails with a Refusal, so
// one that's refused changes nothing. The ids have to be in the plan.
import time { Date }
import ./kiln { Kiln }
import ./plan { Plan, Refusal }
import ./queue
import ./records { Booking, Entry, FiringId, Records }
import ./rows { PieceId, Pot }
import ./schedule
import ./shelving { Slot }
import ./work { Firing, Kind, Piece }

fn changed(plan: Plan, change: fn(edit Records)) -> Plan {
  var records = copy plan.records
  change(edit records)
  Plan.of(records)
}

pub fn set_kiln(plan: Plan, kiln: Kiln) -> Plan {
  changed(plan, (edit records) => records.kiln = kiln)
}

// The ids in use count too, in case the file was edited by hand.
pub fn next_piece_id(plan: Plan) -> PieceId {
  PieceId(
    max(plan.records.last_piece, plan.records.pieces.map((id, _) => Int(id)).max() else 0) + 1
  )
}

pub fn next_firing_id(plan: Plan) -> FiringId {
  FiringId(
    max(plan.records.last_firing, plan.records.firings.map((id, _) => Int(id)).max() else 0) + 1
  )
}

// Adds a piece, or changes the one that has this id.
pub fn put_piece(plan: Plan, id: PieceId, piece: Piece) -> Plan {
  changed(plan, (edit records) => {
    records.pieces.get_or_insert(id, Entry { piece }).piece = piece
    records.last_piece = max(records.last_piece, Int(id))
  })
}

pub fn delete_piece(plan: Plan, id: PieceId) -> Plan {
  changed(plan, (edit records) => {
    records.pieces.retain((other, _) => other != id)
    records.last_piece = max(records.last_piece, Int(id))
  })
}

// Adds a firing, or changes the one that has this id.
pub fn put_firing(plan: Plan, id: FiringId, firing: Firing) -> Plan {
  refuse_if_fired(plan, id)
  changed(plan, (edit records) => {
    records.firings[id] = firing
    records.last_firing = max(records.last_firing, Int(id))
  })
}

// The firing's pieces go back to waiting.
pub fn delete_firing(plan: Plan, id: FiringId) -> Plan {
  refuse_if_fired(plan, id)
  kind = plan.records.firings[id].kind
  changed(plan, (edit records) => {
    records.firings.retain((other, _) => other != id)
    records.last_firing = max(records.last_firing, Int(id))
    for _, edit entry in records.pieces {
      if entry.shelf_in(id) is not none { cancel(edit entry, kind) }
    }
  })
}

pub fn set_fired(plan: Plan, id: FiringId, is_fired: Bool, today: Date) -> Plan {
  if is_fired and plan.records.firings[id].date > today { fail Refusal.in_future(id) }
  changed(plan, (edit records) => records.firings[id].is_fired = is_fired)
}

// Puts a piece in a firing, and takes it out of any other of the same kind.
pub fn move_piece(plan: Plan, id: PieceId, firing: FiringId, slot: Slot) -> Plan {
  entry = plan.records.pieces[id]
  if entry.booking(plan.records.firings[firing].kind) is some(from) {
    refuse_if_fired(plan, from.firing)
  }

  reshelve(plan, firing, shelving.placed(plan.records.groups(firing), entry.pot(id), slot))
}

// Sends a piece back to wait for its firing of this kind.
pub fn take_out(plan: Plan, id: PieceId, kind: Kind) -> Plan {
  from = plan.records.pieces[id].booking(kind) else return plan
  refuse_if_fired(plan, from.firing)
  changed(plan, (edit records) => cancel(edit records.pieces[id], kind))
}

pub fn swap_shelves(plan: Plan, firing: FiringId, a: Size, b: Size) -> Plan {
  var groups = plan.records.groups(firing)
  groups.swap(a, b)
  reshelve(plan, firing, groups)
}

// Adds the waiting pieces that suit the firing and fit in it, starting with the longest wait.
pub fn fill(plan: Plan, firing: FiringId) -> Plan {
  records = plan.records
  kind = records.firings[firing].kind
  pots = queue.waiting(records, kind)
    .filter(id => booking_problem(plan, id, firing) is none)
    .map(id => records.pieces[id].pot(id))
  reshelve(plan, firing, shelving.filled(records.kiln, records.groups(firing), pots))
}

// Returns why the piece can't be in this firing, however much room there is.
pub fn booking_problem(plan: Plan, id: PieceId, firing: FiringId) -> schedule.Problem? {
  var entry = copy plan.records.pieces[id]
  entry.book(plan.records.firings[firing].kind, Booking { firing, shelf: 0 })
  schedule.problem(plan.records, entry)
}

// Books each of these pots on its group's shelf. They have to include all that's in the firing.
fn reshelve(plan: Plan, firing: FiringId, groups: [List<Pot>]) -> Plan {
  refuse_if_fired(plan, firing)
  kind = plan.records.firings[firing].kind
  changed(plan, (edit records) => {
    for shelf, pots in groups {
      for pot in pots { records.pieces[pot.id].book(kind, Booking { firing, shelf }) }
    }
  })
}

// A piece that loses its bisque firing can't keep its glaze firing.
fn cancel(edit entry: Entry, kind: Kind) {
  entry.book(kind, none)
  entry.glaze = none
}

fn refuse_if_fired(plan: Plan, id: FiringId) {
  if plan.records.firings.get(id) is some(firing) and firing.is_fired { fail Refusal.fired(id) }
}
