// The pieces that are waiting for a firing, in their order of priority.
import ./records { Entry, Records }
import ./rows { PieceId }
import ./work { Kind }

// A piece starts to wait for its glaze firing once it has a bisque firing to follow.
pub fn is_waiting(entry: Entry, kind: Kind) -> Bool {
  has_bisque = entry.bisque is not none or entry.piece.bisqued_on is not none
  match kind {
    :bisque => not has_bisque
    :glaze => has_bisque and entry.piece.glaze is not none and entry.glaze is none
  }
}

// The longest wait comes first, and the earlier due date breaks a tie.
pub fn waiting(records: Records, kind: Kind) -> List<PieceId> {
  claim every id in result {
    records.pieces.get(id) is some(entry) and is_waiting(entry, kind)
  }

  claim every id, entry in records.pieces {
    if is_waiting(entry, kind) { result.has(id) }
  }

  claim every at in 1..result.size {
    records.pieces[result[at - 1]].piece.handed_in <= records.pieces[result[at]].piece.handed_in
  }

  records.pieces
    .filter_map((id, entry) => if is_waiting(entry, kind) { id } else { none })
    .sorted_by(id => {
      piece = records.pieces[id].piece
      (piece.handed_in, piece.due, Int(id))
    })
}
