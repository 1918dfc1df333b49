// What the technician can do to a plan. Each change returns a new plan or fails with a Refusal, so
// one that's refused changes nothing. The ids have to be in the plan.
import time { Date }
import ./kiln { Kiln }
import ./plan { Plan, Refusal }
import ./queue
import ./records { Booking, Entry, FiringId, Records }
import ./rows { PieceId, Pot }
import ./schedule
import ./shelving { Slot }
import ./work { Firing, Kind, Piece }

// Every change goes through here, so one that's added later has to prove these rules too.
// `_subject` is the one piece that it may add, edit or delete.
fn changed(plan: Plan, _subject: PieceId? = none, change: fn(edit Records)) -> Plan {
  var records = copy plan.records
  change(edit records)
  proved require keeps_pieces(plan.records, records, _subject)
  proved require keeps_fired_loads(plan.records, records)
  proved require frees_no_number(plan.records, records)
  Plan.of(records)
}

spec fn keeps_pieces(was: Records, now: Records, subject: PieceId?) -> Bool {
  every id: PieceId {
    id == subject or now.pieces.get(id)?.piece == was.pieces.get(id)?.piece
  }
}

// A fired firing keeps its heat and date, and no piece enters it, leaves it or changes shelf.
spec fn keeps_fired_loads(was: Records, now: Records) -> Bool {
  every id, firing in was.firings {
    if firing.is_fired {
      now.firings.get(id) is some(kept)
        and Firing { ..kept, is_fired: true } == firing
        and every piece, entry in now.pieces {
          entry.shelf_in(id) == was.pieces.get(piece)?.shelf_in(id)
        }
    }
  }
}

// What's deleted is remembered, so that its number isn't given out again.
spec fn frees_no_number(was: Records, now: Records) -> Bool {
  was.last_piece <= now.last_piece
    and was.last_firing <= now.last_firing
    and (every id, _ in was.pieces { now.pieces.has(id) or Int(id) <= now.last_piece })
    and every id, _ in was.firings { now.firings.has(id) or Int(id) <= now.last_firing }
}

pub fn set_kiln(plan: Plan, kiln: Kiln) -> Plan {
  changed(plan, (edit records) => records.kiln = kiln)
}

// The ids in use count too, in case the file was edited by hand.
pub fn next_piece_id(plan: Plan) -> PieceId {
  claim Int(result) > plan.records.last_piece and not plan.records.pieces.has(result)

  PieceId(
    max(plan.records.last_piece, plan.records.pieces.map((id, _) => Int(id)).max() else 0) + 1
  )
}

pub fn next_firing_id(plan: Plan) -> FiringId {
  claim Int(result) > plan.records.last_firing and not plan.records.firings.has(result)

  FiringId(
    max(plan.records.last_firing, plan.records.firings.map((id, _) => Int(id)).max() else 0) + 1
  )
}

// Adds a piece, or changes the one that has this id.
pub fn put_piece(plan: Plan, id: PieceId, piece: Piece) -> Plan {
  claim if succeeds { result.records.pieces.get(id)?.piece == piece }

  changed(plan, id, (edit records) => {
    records.pieces.get_or_insert(id, Entry { piece }).piece = piece
    records.last_piece = max(records.last_piece, Int(id))
  })
}

pub fn delete_piece(plan: Plan, id: PieceId) -> Plan {
  claim if succeeds { not result.records.pieces.has(id) }

  changed(plan, id, (edit records) => {
    remove_piece(edit records.pieces, id)
    records.last_piece = max(records.last_piece, Int(id))
  })
}

fn remove_piece(edit pieces: Map<PieceId, Entry>, id: PieceId) {
  claim every other: PieceId {
    pieces.get(other) == if other == id { none } else { (old pieces).get(other) }
  }

  pieces.retain((other, _) => other != id)
  prove every other, entry in pieces { other != id and (old pieces).get(other) == entry }
  prove every other, entry in old pieces { other == id or pieces.get(other) == entry }
}

// Adds a firing, or changes the one that has this id.
pub fn put_firing(plan: Plan, id: FiringId, firing: Firing) -> Plan {
  refuse_if_fired(plan, id)
  changed(plan, (edit records) => {
    records.firings[id] = firing
    records.last_firing = max(records.last_firing, Int(id))
  })
}

// The firing's pieces go back to waiting.
pub fn delete_firing(plan: Plan, id: FiringId) -> Plan {
  refuse_if_fired(plan, id)
  kind = plan.records.firings[id].kind
  changed(plan, (edit records) => {
    records.firings.retain((other, _) => other != id)
    records.last_firing = max(records.last_firing, Int(id))
    for _, edit entry in records.pieces {
      if entry.shelf_in(id) is not none { cancel(edit entry, kind) }
    }
  })
}

pub fn set_fired(plan: Plan, id: FiringId, is_fired: Bool, today: Date) -> Plan {
  if is_fired and plan.records.firings[id].date > today { fail Refusal.in_future(id) }
  changed(plan, (edit records) => records.firings[id].is_fired = is_fired)
}

// Puts a piece in a firing, and takes it out of any other of the same kind.
pub fn move_piece(plan: Plan, id: PieceId, firing: FiringId, slot: Slot) -> Plan {
  entry = plan.records.pieces[id]
  if entry.booking(plan.records.firings[firing].kind) is some(from) {
    refuse_if_fired(plan, from.firing)
  }

  reshelve(plan, firing, shelving.placed(plan.records.groups(firing), entry.pot(id), slot))
}

// Sends a piece back to wait for its firing of this kind.
pub fn take_out(plan: Plan, id: PieceId, kind: Kind) -> Plan {
  from = plan.records.pieces[id].booking(kind) else return plan
  refuse_if_fired(plan, from.firing)
  changed(plan, (edit records) => cancel(edit records.pieces[id], kind))
}

pub fn swap_shelves(plan: Plan, firing: FiringId, a: Size, b: Size) -> Plan {
  var groups = plan.records.groups(firing)
  groups.swap(a, b)
  reshelve(plan, firing, groups)
}

// Adds the waiting pieces that suit the firing and fit in it, starting with the longest wait.
pub fn fill(plan: Plan, firing: FiringId) -> Plan {
  records = plan.records
  kind = records.firings[firing].kind
  pots = queue.waiting(records, kind)
    .filter(id => booking_problem(plan, id, firing) is none)
    .map(id => records.pieces[id].pot(id))
  reshelve(plan, firing, shelving.filled(records.kiln, records.groups(firing), pots))
}

// Returns why the piece can't be in this firing, however much room there is.
pub fn booking_problem(plan: Plan, id: PieceId, firing: FiringId) -> schedule.Problem? {
  var entry = copy plan.records.pieces[id]
  entry.book(plan.records.firings[firing].kind, Booking { firing, shelf: 0 })
  schedule.problem(plan.records, entry)
}

// Books each of these pots on its group's shelf. They have to include all that's in the firing.
fn reshelve(plan: Plan, firing: FiringId, groups: [List<Pot>]) -> Plan {
  proved require is_over(plan.records, firing) or every pots in groups {
    every pot in pots { is_free_for(plan.records, pot.id, firing) }
  }

  refuse_if_fired(plan, firing)
  kind = plan.records.firings[firing].kind
  changed(plan, (edit records) => book_shelves(edit records.pieces, kind, firing, groups))
}

spec fn is_over(records: Records, firing: FiringId) -> Bool {
  records.firings.get(firing)?.is_fired == true
}

// The piece wouldn't have to leave a fired firing to go in this one.
spec fn is_free_for(records: Records, id: PieceId, firing: FiringId) -> Bool {
  kind = records.firings.get(firing)?.kind else return false
  entry = records.pieces.get(id) else return false
  if entry.booking(kind) is some(from) { not is_over(records, from.firing) }
}

fn book_shelves(
  edit pieces: Map<PieceId, Entry>,
  kind: Kind,
  firing: FiringId,
  groups: [List<Pot>],
) {
  claim every id: PieceId {
    if any pots in groups { pots.any(pot => pot.id == id) } {
      any shelf, pots in groups {
        pots.any(pot => pot.id == id)
          and is_rebooked((old pieces).get(id), pieces.get(id), kind, Booking { firing, shelf })
      }
    } else {
      pieces.get(id) == (old pieces).get(id)
    }
  }

  for shelf, pots in groups { book_all(edit pieces, kind, Booking { firing, shelf }, pots) }
}

fn book_all(edit pieces: Map<PieceId, Entry>, kind: Kind, booking: Booking, pots: [Pot]) {
  claim every id: PieceId {
    if pots.any(pot => pot.id == id) {
      is_rebooked((old pieces).get(id), pieces.get(id), kind, booking)
    } else {
      pieces.get(id) == (old pieces).get(id)
    }
  }

  for pot in pots { pieces[pot.id].book(kind, booking) }
}

// The piece has this booking, and is otherwise as it was.
spec fn is_rebooked(was: Entry?, now: Entry?, kind: Kind, booking: Booking) -> Bool {
  was is some(entry)
    and now == match kind {
      :bisque => Entry { ..entry, bisque: booking }
      :glaze => Entry { ..entry, glaze: booking }
    }
}

// A piece that loses its bisque firing can't keep its glaze firing.
fn cancel(edit entry: Entry, kind: Kind) {
  entry.book(kind, none)
  entry.glaze = none
}

fn refuse_if_fired(plan: Plan, id: FiringId) {
  if plan.records.firings.get(id) is some(firing) and firing.is_fired { fail Refusal.fired(id) }
}
