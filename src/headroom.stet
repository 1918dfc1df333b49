// The tall pieces that cost a whole shelf its headroom.
import ./kiln { Kiln }
import ./measures { Length }
import ./rows { PieceId }
import ./stack { Shelf }

// Less than this isn't worth moving a piece for.
const least_waste = 50

// Returns the tall pieces of a shelf, each with how much lower the shelf could be if it held only
// the others. A piece is tall if it's more than one and a half times the shelf's middle height, so
// a second vase doesn't hide the first.
pub fn tall_pieces(kiln: Kiln, shelf: Shelf) -> Map<PieceId, Size> {
  var costs = Map<PieceId, Size>()
  heights = shelf.spots.map(spot => spot.pot.height).sorted()
  middle = heights.get((heights.size - 1) / 2) else return costs
  tallest_other =
    heights.last_where(height => not is_tall(height, middle)) else panic("the middle isn't tall")
  for spot in shelf.spots {
    cost = room_for(kiln, shelf, spot.pot.height) - room_for(kiln, shelf, tallest_other)
    if cost >= least_waste { costs[spot.pot.id] = cost }
  }

  costs
}

fn is_tall(height: Length, middle: Length) -> Bool { 2 * height > 3 * middle }

// Returns the height that the shelf would need above it, if this were its tallest piece.
fn room_for(kiln: Kiln, shelf: Shelf, height: Length) -> Int {
  if shelf.post is none { return height + kiln.headroom }
  kiln.post_for(height) else panic("the shelf's own post clears it")
}
