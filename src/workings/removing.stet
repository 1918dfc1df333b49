// How a piece, a firing or a booking is taken out of the records.
part of changes

fn remove_piece(edit records: Records, id: PieceId) {
  claim if keep_the_rules(old records) { is_fitting_change(old records, records) }

  remove_key(edit records.pieces, id)
  records.last_piece = max(records.last_piece, Int(id))
}

fn remove_firing(edit records: Records, id: FiringId) {
  claim if keep_the_rules(old records) { is_fitting_change(old records, records) }
  claim keeps_pieces(old records, records, none) and frees_no_number(old records, records)
  claim if keep_the_rules(old records) and not is_marked_fired(old records, id) {
    keeps_fired_loads(old records, records)
  }

  kind = records.firings[id].kind
  remove_key(edit records.firings, id)
  records.last_firing = max(records.last_firing, Int(id))
  for _, edit entry in records.pieces {
    if entry.shelf_in(id) is not none { cancel(edit entry, kind) }
  }
}

// A piece that loses its bisque firing can't keep its glaze firing.
fn cancel(edit entry: Entry, kind: Kind) {
  entry.book(kind, none)
  entry.glaze = none
}

// Unlike `swap_remove`, this keeps the others in their order.
fn remove_key<K: Key + Copy, V>(edit map: Map<K, V>, key: K) {
  claim not map.has(key)
  claim every other: K {
    other == key or identical(map.get(other), (old map).get(other))
  }

  map.retain((other, _) => other != key)
  prove every other, value in map {
    other != key and (old map).get(other) is some(was) and identical(was, value)
  }

  prove every other, _ in old map { other == key or map.has(other) }
}
