// What's allowed but worth pointing out: pieces that waste height, and work that will be late.
import time { Date }
import ./kiln { Kiln }
import ./measures { Length }
import ./records { Entry, Records }
import ./rows { PieceId }
import ./stack { Shelf }

// Less than this isn't worth moving a piece for.
const least_waste = 50

// Returns the tall pieces of a shelf, each with how much lower the shelf could be if it held only
// the others. A piece is tall if it's more than one and a half times the shelf's middle height, so
// a second vase doesn't hide the first.
pub fn tall_pieces(kiln: Kiln, shelf: Shelf) -> Map<PieceId, Size> {
  var costs = Map<PieceId, Size>()
  heights = shelf.spots.map(spot => spot.pot.height).sorted()
  middle = heights.get((heights.size - 1) / 2) else return costs
  tallest_other =
    heights.last_where(height => not is_tall(height, middle)) else panic("the middle isn't tall")
  for spot in shelf.spots {
    cost = room_for(kiln, shelf, spot.pot.height) - room_for(kiln, shelf, tallest_other)
    if cost >= least_waste { costs[spot.pot.id] = cost }
  }

  costs
}

fn is_tall(height: Length, middle: Length) -> Bool { 2 * height > 3 * middle }

// Returns the height that the shelf would need above it, if this were its tallest piece.
fn room_for(kiln: Kiln, shelf: Shelf, height: Length) -> Int {
  if shelf.post is none { return height + kiln.headroom }
  kiln.post_for(height) else panic("the shelf's own post clears it")
}

// Its last firing is marked as fired.
spec fn is_finished(records: Records, entry: Entry) -> Bool {
  last = entry.glaze else if entry.piece.glaze is none { entry.bisque } else { none }
  last is some(booking) and records.firings.get(booking.firing)?.is_fired == true
}

// Returns the day that a finished piece is unloaded, or none if its last firing isn't planned.
pub fn ready_on(records: Records, entry: Entry) -> Date? {
  last = try records.firing_for(entry, if entry.piece.glaze is none { :bisque } else { :glaze })
  last.date.plus_days(records.kiln.firing_days)
}

// Returns whether the piece will miss its due date, even if each firing that it's still waiting
// for comes as soon as it can.
pub fn is_late(records: Records, entry: Entry, today: Date) -> Bool {
  claim if today > entry.piece.due and not is_finished(records, entry) { result }

  kiln = records.kiln
  piece = entry.piece
  soonest: Int = max(today, piece.handed_in).day_number()
  bisque_date = piece.bisqued_on else records.firing_for(entry, :bisque)?.date
  var last_start: Int = if bisque_date is some(date) { date.day_number() } else { soonest }
  if records.firing_for(entry, :glaze) is some(glaze) {
    last_start = glaze.date.day_number()
  } else if piece.glaze is not none {
    last_start = max(soonest, last_start + kiln.firing_days + kiln.glazing_days)
  }

  last_start + kiln.firing_days > piece.due.day_number()
}
