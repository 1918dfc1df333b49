// What the technician has entered and decided. Records may break the rules, and a Plan may not.
import json { Json }
import ./first_version { RecordsV1 }
import ./kiln { Kiln }
import ./rows { Footprint, PieceId, Pot }
import ./work { Firing, Kind, Piece }

pub type FiringId = distinct Int where 1 <= it <= 1_000_000_000

// `shelf` only orders a firing's shelves from the bottom up, so there may be gaps. `reserved` is
// the footprint whose spot the piece took over on that shelf.
pub data Booking { firing: FiringId, shelf: Size, reserved: Footprint? = none }

// A piece holds its own bookings, so it can't be on two shelves, or in two firings of one kind.
pub data Entry { piece: Piece, bisque: Booking? = none, glaze: Booking? = none }

pub data Records {
  kiln: Kiln,
  pieces: Map<PieceId, Entry> = Map(),
  firings: Map<FiringId, Firing> = Map(),
  // A deleted number isn't given out again, since it may be on a sheet that was printed.
  last_piece: Size = 0,
  last_firing: Size = 0,
}

pub Records is Json {
  is_saved = true
  version = 2

  fn upgrade(take old: RecordsV1) -> Records { old.upgraded() }
}

pub fn Entry.booking(self, kind: Kind) -> Booking? {
  match kind {
    :bisque => @bisque
    :glaze => @glaze
  }
}

pub fn Entry.book(edit self, kind: Kind, booking: Booking?) {
  match kind {
    :bisque => @bisque = booking
    :glaze => @glaze = booking
  }
}

pub fn Entry.reserve(edit self, kind: Kind, reserved: Footprint?) {
  if @booking(kind) is some(booking) { @book(kind, Booking { ..booking, reserved }) }
}

pub fn Records.firing_for(self, entry: Entry, kind: Kind) -> Firing? {
  @firings.get((try entry.booking(kind)).firing)
}

// Returns which shelf of this firing the piece is on, or none if it isn't in that firing.
pub fn Entry.shelf_in(self, firing: FiringId) -> Size? {
  claim (result is not none) == (@bisque?.firing == firing or @glaze?.firing == firing)
  claim if result is some(shelf) {
    (@bisque?.firing == firing and @bisque?.shelf == shelf)
      or (@glaze?.firing == firing and @glaze?.shelf == shelf)
  }

  @booking_in(firing)?.shelf
}

fn Entry.booking_in(self, firing: FiringId) -> Booking? {
  if @bisque is some(booking) and booking.firing == firing { return booking }
  if @glaze is some(booking) and booking.firing == firing { return booking }
  none
}

pub fn Entry.pot(self, id: PieceId) -> Pot {
  claim result.id == id and result.height == @piece.height
  claim result.width == @piece.width and result.depth == @piece.depth

  Pot { id, width: @piece.width, depth: @piece.depth, height: @piece.height }
}

pub fn Entry.pot_in(self, id: PieceId, firing: FiringId) -> Pot {
  Pot { ..@pot(id), reserved: @booking_in(firing)?.reserved }
}

// Returns the pots on each of a firing's shelves, from the bottom up. No shelf is empty.
pub fn Records.groups(self, firing: FiringId) -> List<List<Pot>> {
  claim @is_shelved_as(firing, result)

  var booked = List<(Size, Pot)>(), levels = List<Size>()
  for id, entry in @pieces {
    invariant every each in booked {
      levels.has(each.0) and @shelf_of(firing, each.1) == each.0 and not _rest.has(each.1.id)
    }

    invariant booked.all_distinct(each => each.1.id) and levels.all_distinct(level => level)
    invariant every level in levels {
      any each in booked { each.0 == level }
    }

    invariant every done_id, done in @pieces {
      if not _rest.has(done_id) and done.shelf_in(firing) is some(shelf) {
        booked.has((shelf, done.pot_in(done_id, firing)))
      }
    }

    shelf = entry.shelf_in(firing) else continue
    booked.push((shelf, entry.pot_in(id, firing)))
    levels.push_unique(shelf)
  }

  rising = levels.sorted()
  prove every j in 0..rising.size {
    every i in 0..j { rising[i] < rising[j] }
  }

  by_level(booked, rising)
}

fn by_level(booked: [(Size, Pot)], levels: [Size]) -> List<List<Pot>> {
  claim result.size == levels.size
  claim every at, group in result {
    every pot in group { booked.has((levels[at], pot)) }
  }

  claim every at, group in result {
    every each in booked {
      if each.0 == levels[at] { group.has(each.1) }
    }
  }

  claim if booked.all_distinct(each => each.1.id) {
    every group in result { group.all_distinct(pot => pot.id) }
  }

  levels.map(level => booked.filter(each => each.0 == level).map(each => each.1))
}

// The groups hold each piece of this firing just once, and nothing else. Pieces are together if
// they're booked on the same shelf, and otherwise the one with the lower shelf comes first.
pub spec fn Records.is_shelved_as(self, firing: FiringId, groups: [List<Pot>]) -> Bool {
  (every id, entry in @pieces {
    if entry.shelf_in(firing) is not none {
      any group in groups { group.has(entry.pot_in(id, firing)) }
    }
  })
    and (every group in groups { group.size > 0 and group.all_distinct(pot => pot.id) })
    and every at, group in groups {
      every pot in group {
        @shelf_of(firing, pot) is some(shelf) and every other_at, others in groups {
          every other in others {
            @shelf_of(firing, other) is some(other_shelf)
              and (shelf < other_shelf) == (at < other_at)
          }
        }
      }
    }
}

pub proof fn order_on_a_shelf_is_free(
  records: Records,
  firing: FiringId,
  a: [List<Pot>],
  b: [List<Pot>],
) {
  require records.is_shelved_as(firing, a), a.size == b.size
  require every at, pots in b { is_permutation(pots, a[at]) }
  claim records.is_shelved_as(firing, b)
}

// This is none unless the pot is a piece of this firing, with that piece's measurements.
pub spec fn Records.shelf_of(self, firing: FiringId, pot: Pot) -> Size? {
  entry = try @pieces.get(pot.id)
  if pot == entry.pot_in(pot.id, firing) { entry.shelf_in(firing) } else { none }
}

pub fn Records.firings_by_date(self) -> List<FiringId> {
  @firings.keys().sorted_by(id => @firings[id].date)
}

// Returns whether they only differ in what can't be seen: the gaps between shelves' numbers, the
// reservations and the last numbers that were given out.
pub fn Records.looks_like(self, other: Records) -> Bool {
  if @kiln != other.kiln or @firings != other.firings { return false }
  if @pieces.size != other.pieces.size { return false }

  var rebooked = Set<FiringId>()
  for id, entry in @pieces {
    counterpart = other.pieces.get(id) else return false
    if entry.piece != counterpart.piece { return false }
    for kind in Kind.all {
      (ours, theirs) = (entry.booking(kind), counterpart.booking(kind))
      if ours != theirs and (ours else theirs) is some(booking) { rebooked.add(booking.firing) }
    }
  }

  rebooked.all(firing => @load_looks_like(other, firing))
}

// The same, for just one firing's shelves.
pub fn Records.load_looks_like(self, other: Records, firing: FiringId) -> Bool {
  @ids_on_shelves(firing) == other.ids_on_shelves(firing)
}

fn Records.ids_on_shelves(self, firing: FiringId) -> List<Set<PieceId>> {
  @groups(firing).map(pots => Set.of(pots.map(pot => pot.id)))
}
