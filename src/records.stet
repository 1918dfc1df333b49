// What the technician has entered and decided. Records may break the rules, and a Plan may not.
import ./kiln { Kiln }
import ./rows { PieceId }
import ./work { Firing, Kind, Piece }

pub type FiringId = distinct Int where 1 <= it <= 1_000_000_000

// `shelf` only orders a firing's shelves from the bottom up, so there may be gaps.
pub data Booking { firing: FiringId, shelf: Size }

// A piece holds its own bookings, so it can't be on two shelves, or in two firings of one kind.
pub data Entry { piece: Piece, bisque: Booking? = none, glaze: Booking? = none }

pub data Records {
  kiln: Kiln,
  pieces: Map<PieceId, Entry> = Map(),
  firings: Map<FiringId, Firing> = Map(),
}

pub fn Entry.booking(self, kind: Kind) -> Booking? {
  match kind {
    :bisque => @bisque
    :glaze => @glaze
  }
}

pub fn Entry.book(edit self, kind: Kind, booking: Booking?) {
  match kind {
    :bisque => @bisque = booking
    :glaze => @glaze = booking
  }
}

pub fn Records.firing_for(self, entry: Entry, kind: Kind) -> Firing? {
  @firings.get((try entry.booking(kind)).firing)
}
