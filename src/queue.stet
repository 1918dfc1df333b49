// The pieces that are waiting for a firing, in their order of priority.
import time { Date }
import ./records { Entry, Records }
import ./rows { PieceId }
import ./work { Kind }

// A piece starts to wait for its glaze firing once it has a bisque firing to follow.
pub fn is_waiting(entry: Entry, kind: Kind) -> Bool {
  has_bisque = entry.bisque is not none or entry.piece.bisqued_on is not none
  match kind {
    :bisque => not has_bisque
    :glaze => has_bisque and entry.piece.glaze is not none and entry.glaze is none
  }
}

// The piece needs a firing of this kind and has none, whether or not it's waiting for it yet.
pub fn lacks(entry: Entry, kind: Kind) -> Bool {
  match kind {
    :bisque => entry.bisque is none and entry.piece.bisqued_on is none
    :glaze => entry.glaze is none and entry.piece.glaze is not none
  }
}

pub fn lacks_any(entry: Entry) -> Bool { lacks(entry, :bisque) or lacks(entry, :glaze) }

// The longest wait comes first. The earlier due date breaks a tie, and then the lower number. No
// piece is ahead of itself, so a list in this order has none twice.
pub spec fn is_ahead(records: Records, first: PieceId, second: PieceId) -> Bool {
  a = records.pieces.get(first)?.piece else return false
  b = records.pieces.get(second)?.piece else return false
  if a.handed_in != b.handed_in { return a.handed_in < b.handed_in }
  if a.due != b.due { return a.due < b.due }
  first < second
}

pub fn waiting(records: Records, kind: Kind) -> List<PieceId> {
  claim every id in result {
    records.pieces.get(id) is some(entry) and is_waiting(entry, kind)
  }

  claim every id, entry in records.pieces {
    if is_waiting(entry, kind) { result.has(id) }
  }

  claim every later in 0..result.size {
    every earlier in 0..later { is_ahead(records, result[earlier], result[later]) }
  }

  records.pieces
    .filter_map((id, entry) => if is_waiting(entry, kind) { id } else { none })
    .sorted_by(id => rank(records, id))
}

// Sorting by this puts pieces in a waiting list's order.
pub fn rank(records: Records, id: PieceId) -> (Date, Date, Int) {
  piece = records.pieces[id].piece
  (piece.handed_in, piece.due, Int(id))
}
