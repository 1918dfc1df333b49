// Fits footprints on one shelf, in rows from the back to the front.
part proofs/rows

import ./kiln { Kiln }
import ./measures { Length }

pub type PieceId = distinct Int where 1 <= it <= 1_000_000_000

pub data Footprint { long: Length, short: Length } where short <= long

// All that packing needs to know about a piece. The rows can refuse a smaller pot where they take a
// larger, so one that has taken over a spot has the footprint that stood there `reserved`.
pub data Pot {
  id: PieceId,
  width: Length,
  depth: Length,
  height: Length,
  reserved: Footprint? = none,
}

pub fn Pot.unreserved(self) -> Pot { Pot { ..self, reserved: none } }

// Which footprints a shelf is packed by.
type Sizing = actual | reserved

// A pot may have been edited to be larger than what it reserved, which then doesn't count.
fn Pot.footprint(self, sizing: Sizing) -> Footprint {
  actual = Footprint { long: max(@width, @depth), short: min(@width, @depth) }
  if sizing is :reserved and @reserved is some(room) and room.covers(actual) {
    room
  } else {
    actual
  }
}

fn Footprint.covers(self, other: Footprint) -> Bool {
  other.long <= @long and other.short <= @short
}

// Its height, its long side and its short side are each no greater.
pub spec fn is_no_larger(pot: Pot, other: Pot) -> Bool {
  pot.height <= other.height
    and max(pot.width, pot.depth) <= max(other.width, other.depth)
    and min(pot.width, pot.depth) <= min(other.width, other.depth)
}

pub fn Pot.can_stand_in_for(self, other: Pot) -> Bool {
  claim result == is_no_larger(self, other)

  @height <= other.height and other.footprint(:actual).covers(@footprint(:actual))
}

// Where a pot stands. `x` is from the shelf's left edge, and `y` from its back edge. `across` and
// `deep` are its footprint as it's turned.
pub data Spot { pot: Pot, x: Int, y: Int, across: Length, deep: Length }

pub spec fn has_own_footprint(spot: Spot) -> Bool {
  (spot.across == spot.pot.width and spot.deep == spot.pot.depth)
    or (spot.across == spot.pot.depth and spot.deep == spot.pot.width)
}

spec fn are_apart(a: Spot, b: Spot, gap: Int) -> Bool {
  a.x + a.across + gap <= b.x
    or b.x + b.across + gap <= a.x
    or a.y + a.deep + gap <= b.y
    or b.y + b.deep + gap <= a.y
}

// Every pot is on the shelf, clear of the other pots, and clear of any posts at the two sides.
pub spec fn is_clear(kiln: Kiln, spots: [Spot], has_posts: Bool) -> Bool {
  margin = if has_posts { kiln.post_width + kiln.gap } else { 0 }
  (every spot in spots {
    has_own_footprint(spot)
      and margin <= spot.x
      and spot.x + spot.across <= kiln.shelf_width - margin
      and 0 <= spot.y
      and spot.y + spot.deep <= kiln.shelf_depth
  })
    and every j in 0..spots.size {
      every i in 0..j { are_apart(spots[i], spots[j], kiln.gap) }
    }
}

// A reservation only ever helps, so a pot that's made smaller still frees its room for others.
pub spec fn fit(kiln: Kiln, pots: [Pot], has_posts: Bool) -> Bool {
  opaque

  plots_fit(kiln, plots(kiln, pots, :actual), has_posts)
    or plots_fit(kiln, plots(kiln, pots, :reserved), has_posts)
}

// The part of a row that a pot is given.
data Plot { across: Length, deep: Length }

spec fn plots(kiln: Kiln, pots: [Pot], sizing: Sizing) -> [Plot] {
  pots.map(pot => plot_for(kiln, pot, sizing))
}

// Plots fit if each is narrow enough, and their rows, deepest first, don't run off the front.
spec fn plots_fit(kiln: Kiln, all: [Plot], has_posts: Bool) -> Bool {
  opaque

  if all.size > Size.max_items() { return false }  // Only a proof has so long a list.
  width = width_for(kiln, has_posts)
  (every plot in all { plot.across <= width })
    and last_row(kiln, in_packing_order(all), width).front <= kiln.shelf_depth + kiln.gap
}

spec fn width_for(kiln: Kiln, has_posts: Bool) -> Int {
  kiln.shelf_width - if has_posts { 2 * (kiln.post_width + kiln.gap) } else { 0 }
}

spec fn is_within(kiln: Kiln, across: Int, deep: Int, has_posts: Bool) -> Bool {
  across <= width_for(kiln, has_posts) and deep <= kiln.shelf_depth
}

spec fn in_packing_order(all: [Plot]) -> [Plot] {
  all.sorted_by(plot => (-plot.deep, -plot.across))
}

// `taken` and `front` include the gap after the row's pots.
spec data Row { taken: Int, back: Int, front: Int }

// A pot joins the last row if there's room beside it, and otherwise starts a new one.
spec fn last_row(kiln: Kiln, all: [Plot], width: Int) -> Row {
  plot = all.last() else return Row { taken: 0, back: 0, front: 0 }
  row = last_row(kiln, all[..all.size - 1], width)
  (across, deep) = (plot.across, plot.deep)
  (left, back) = if row.taken + across <= width { (row.taken, row.back) } else { (0, row.front) }
  Row { taken: left + across + kiln.gap, back, front: max(row.front, back + deep + kiln.gap) }
}

// Returns a spot for each pot, or none if the rows run off the shelf.
pub fn lay_out(kiln: Kiln, pots: [Pot], has_posts: Bool) -> List<Spot>? {
  claim (result is not none) == fit(kiln, pots, has_posts)
  claim if result is some(spots) {
    is_clear(kiln, spots, has_posts) and is_permutation(spots.map(spot => spot.pot), pots)
  }

  spots = in_rows(kiln, pots, has_posts, :actual)
  if spots is none and pots.any(pot => pot.reserved is not none) {
    return in_rows(kiln, pots, has_posts, :reserved)
  }

  spots
}

// Taking a pot away, or the posts, must never make the rest stop fitting. That's why the order and
// the turn of a pot don't depend on its neighbors or the posts, and a row is never reopened.
fn in_rows(kiln: Kiln, pots: [Pot], has_posts: Bool, sizing: Sizing) -> List<Spot>? {
  claim (result is not none) == plots_fit(kiln, plots(kiln, pots, sizing), has_posts)
  claim if result is some(spots) {
    is_clear(kiln, spots, has_posts) and is_permutation(spots.map(spot => spot.pot), pots)
  }

  margin = if has_posts { kiln.post_width + kiln.gap } else { 0 }
  right = kiln.shelf_width - margin
  deepest_first = pots.sorted_by(pot => packing_order(kiln, pot, sizing))
  spec packed = plots(kiln, deepest_first, sizing)
  proof pots_are_in_their_plots_order(kiln, pots, sizing)
  var spots = List<Spot>(), x = margin, y = 0, next_row = 0
  for at, pot in deepest_first {
    invariant spots.map(spot => spot.pot) == deepest_first[..at]
    invariant last_row(kiln, packed[..at], right - margin)
      == Row { taken: x - margin, back: y, front: next_row }
    invariant next_row <= kiln.shelf_depth + kiln.gap
    invariant every done in packed[..at] { done.across <= right - margin }
    invariant is_clear(kiln, spots, has_posts) and margin <= x and 0 <= y <= next_row
    invariant every spot in spots {
      spot.y + spot.deep + kiln.gap <= next_row
        and (spot.y + spot.deep + kiln.gap <= y or spot.x + spot.across + kiln.gap <= x)
    }

    proof rows_only_grow(kiln, packed, at + 1, right - margin)
    Plot { across, deep } = plot_for(kiln, pot, sizing)
    prove packed[at] == Plot { across, deep } and plots(kiln, pots, sizing).has(packed[at])
    if x + across > right { (x, y) = (margin, next_row) }
    if x + across > right or y + deep > kiln.shelf_depth { return none }
    spots.push(spot_at(pot, x, y, is_lengthwise: across < deep))
    x += across + kiln.gap
    next_row = max(next_row, y + deep + kiln.gap)
  }

  spots
}

fn spot_at(pot: Pot, x: Int, y: Int, is_lengthwise: Bool) -> Spot {
  Footprint { long, short } = pot.footprint(:actual)
  (across, deep) = if is_lengthwise { (short, long) } else { (long, short) }
  Spot { pot, x, y, across, deep }
}

fn packing_order(kiln: Kiln, pot: Pot, sizing: Sizing) -> (Int, Int, Int) {
  plot = plot_for(kiln, pot, sizing)
  (-plot.deep, -plot.across, Int(pot.id))
}

// The long side goes across, to keep rows shallow, unless it only fits between the posts
// lengthwise.
fn plot_for(kiln: Kiln, pot: Pot, sizing: Sizing) -> Plot {
  // If the pot could stand alone on a shelf either way round, it can the way that's chosen.
  claim every has_posts: Bool {
    if is_within(kiln, pot.width, pot.depth, has_posts)
        or is_within(kiln, pot.depth, pot.width, has_posts) {
      sizing is :reserved or is_within(kiln, result.across, result.deep, has_posts)
    }
  }

  Footprint { long, short } = pot.footprint(sizing)
  is_lengthwise = width_between_posts(kiln) < long <= kiln.shelf_depth
  if is_lengthwise {
    Plot { across: short, deep: long }
  } else {
    Plot { across: long, deep: short }
  }
}

// Returns a shelf's pots with `smaller` in the spot of piece `id`.
pub fn with_stand_in(
  kiln: Kiln,
  pots: [Pot],
  has_posts: Bool,
  id: PieceId,
  smaller: Pot,
) -> List<Pot> {
  claim has_stand_in(pots, result, id, smaller)
  claim if fit(kiln, pots, has_posts)
      and pots.all(pot => pot.id != id or is_no_larger(smaller, pot)) {
    fit(kiln, result, has_posts)
  } by {
    stand_in_keeps_the_plots(kiln, pots, id, smaller)
  }

  // The shelf may now be packed by its reservations, so any that it wasn't using have to go.
  are_unused = pots.any(pot => pot.id == id) and in_rows(kiln, pots, has_posts, :actual) is not none
  if are_unused {
    return pots.map(pot => pot.unreserved().replaced(id, smaller))
  }

  pots.map(pot => pot.replaced(id, smaller))
}

fn Pot.replaced(self, id: PieceId, smaller: Pot) -> Pot {
  if @id == id { Pot { ..smaller, reserved: @footprint(:reserved) } } else { self }
}

// Piece `id` is replaced, and the other pots either all keep their reservations or all lose them.
pub spec fn has_stand_in(was: [Pot], now: [Pot], id: PieceId, smaller: Pot) -> Bool {
  now.size == was.size
    and (every at, pot in was { pot.id != id or now[at].unreserved() == smaller.unreserved() })
    and ((every at, pot in was { pot.id == id or now[at] == pot })
      or every at, pot in was { pot.id == id or now[at] == pot.unreserved() })
}

pub fn fits_between_posts(kiln: Kiln, pot: Pot) -> Bool {
  plot_for(kiln, pot, :actual).across <= width_between_posts(kiln)
}

fn width_between_posts(kiln: Kiln) -> Int { kiln.shelf_width - 2 * (kiln.post_width + kiln.gap) }
