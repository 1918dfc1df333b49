// What's allowed but worth pointing out: pieces that waste height, and work that will be late.
import time { Date }
import ./kiln { Kiln }
import ./measures { Length }
import ./records { Entry, Records }
import ./rows { PieceId }
import ./stack { Shelf }
import ./work { Firing, Kind }

// Less than this isn't worth moving a piece for.
const least_waste = 50

// Returns the tall pieces of a shelf, each with how much lower the shelf could be if it held only
// the others. A piece is tall if it's more than one and a half times the shelf's middle height, so
// a second vase doesn't hide the first.
pub fn tall_pieces(kiln: Kiln, shelf: Shelf) -> Map<PieceId, Size> {
  var costs = Map<PieceId, Size>()
  heights = shelf.spots.map(spot => spot.pot.height).sorted()
  middle = heights.get((heights.size - 1) / 2) else return costs
  tallest_other =
    heights.last_where(height => not is_tall(height, middle)) else panic("the middle isn't tall")
  for spot in shelf.spots {
    cost = room_for(kiln, shelf, spot.pot.height) - room_for(kiln, shelf, tallest_other)
    if cost >= least_waste { costs[spot.pot.id] = cost }
  }

  costs
}

fn is_tall(height: Length, middle: Length) -> Bool { 2 * height > 3 * middle }

// Returns the height that the shelf would need above it, if this were its tallest piece.
fn room_for(kiln: Kiln, shelf: Shelf, height: Length) -> Int {
  if shelf.post is none { return height + kiln.headroom }
  kiln.post_for(height) else panic("the shelf's own post clears it")
}

// Its last firing is marked as fired.
spec fn is_finished(records: Records, entry: Entry) -> Bool {
  last = if entry.piece.glaze is none { entry.bisque } else { entry.glaze }
  last is some(booking) and records.firings.get(booking.firing)?.is_fired == true
}

// The number of the day that a finished piece was unloaded, whatever the kiln's settings are now.
spec fn came_out(records: Records, entry: Entry) -> Int? {
  booking = try if entry.piece.glaze is none { entry.bisque } else { entry.glaze }
  firing = try records.firings.get(booking.firing)
  firing.date.day_number() + try firing.days_taken
}

// A firing that isn't marked as fired may be in the kiln until its day to be unloaded. After that,
// it counts as still to come.
pub fn is_missed(kiln: Kiln, firing: Firing, today: Date) -> Bool {
  not firing.is_fired and time.days_between(firing.date, today) > kiln.firing_days
}

// Returns the day that a finished piece is unloaded, or none if its last firing isn't planned, or
// can no longer go as planned.
pub fn ready_on(records: Records, entry: Entry, today: Date) -> Date? {
  claim if result is some(day) and day < today { is_finished(records, entry) }

  last = try records.firing_for(entry, if entry.piece.glaze is none { :bisque } else { :glaze })
  if last_unloading(records, entry, today) > last.unloading_day(records.kiln) { return none }
  last.date.plus_days(last.days(records.kiln))
}

// Returns whether the piece will miss its due date, even if each firing that it's still waiting
// for comes as soon as it can.
pub fn is_late(records: Records, entry: Entry, today: Date) -> Bool {
  claim if today > entry.piece.due and not is_finished(records, entry) { result }
  claim if came_out(records, entry) is some(day) { result == (day > entry.piece.due.day_number()) }

  last_unloading(records, entry, today) > entry.piece.due.day_number()
}

// Returns the number of the day that the piece's last firing came out, or the soonest that it can.
fn last_unloading(records: Records, entry: Entry, today: Date) -> Int {
  kiln = records.kiln
  bisque = soonest_unloading(records, entry, :bisque, today)
  if entry.piece.glaze is none { return bisque }
  glaze = soonest_unloading(records, entry, :glaze, today)
  if records.firing_for(entry, :glaze)?.is_fired == true { return glaze }
  unloaded = entry.piece.bisqued_on.map(date => date.day_number() + kiln.firing_days) else bisque
  max(glaze, unloaded + kiln.glazing_days + kiln.firing_days)
}

fn soonest_unloading(records: Records, entry: Entry, kind: Kind, today: Date) -> Int {
  if records.firing_for(entry, kind) is some(firing)
      and not is_missed(records.kiln, firing, today) {
    return firing.unloading_day(records.kiln)
  }

  max(today, entry.piece.handed_in).day_number() + records.kiln.firing_days
}
