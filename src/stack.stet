// Stacks the shelves of one firing on their posts. Shelves are listed from the bottom up.
part proofs/stack

import ./kiln { Kiln }
import ./measures { Clearance, Length, cm }
import ./rows { PieceId, Pot, Spot }

// `post` is the height of the posts that stand on this shelf and hold up the next one. The top
// shelf has none.
pub data Shelf { spots: List<Spot>, post: Length? }

// Why some shelves don't go in the kiln. `shelf` is a position in the list.
pub type Misfit = crowded(shelf: Size) | no_post(shelf: Size) | too_high(excess: Size)

pub Misfit is Shown {
  fn text(self) -> Text {
    match self {
      :crowded(shelf) => "shelf {shelf + 1} would run out of room"
      :no_post(shelf) => "no post is tall enough for shelf {shelf + 1}"
      :too_high(excess) => "the shelves would be {cm(excess)} cm too high"
    }
  }
}

spec fn shelves_and_posts(kiln: Kiln, shelves: [Shelf]) -> Int {
  shelves.sum(shelf => kiln.shelf_thickness + (shelf.post else 0))
}

// The shelves and posts fit in the kiln, and every pot has its clearance on all sides, including
// from the shelf or the lid above it.
pub spec fn is_safe(kiln: Kiln, shelves: [Shelf]) -> Bool {
  opaque

  under_lid = kiln.height - shelves_and_posts(kiln, shelves)
  under_lid >= 0 and every at, shelf in shelves {
    is_top = at == shelves.size - 1
    (shelf.post is none) == is_top
      and (if shelf.post is some(post) { kiln.posts.has(post) })
      and rows.is_clear(kiln, shelf.spots, not is_top)
      and every spot in shelf.spots {
        spot.pot.height + kiln.headroom <= (shelf.post else under_lid)
      }
  }
}

// Each group fits in rows on its shelf, and the shelves go under the lid on the shortest posts.
pub spec fn fits(kiln: Kiln, groups: [List<Pot>]) -> Bool {
  opaque

  can_stack(kiln, groups) and height_of_first(kiln, groups, groups.size) <= kiln.height
}

spec fn can_stack(kiln: Kiln, groups: [List<Pot>]) -> Bool {
  every at, pots in groups { can_stand(kiln, pots, at < groups.size - 1) }
}

spec fn can_stand(kiln: Kiln, pots: [Pot], has_posts: Bool) -> Bool {
  rows.fit(kiln, pots, has_posts) and room_above(kiln, pots, has_posts) is not none
}

spec fn height_of_first(kiln: Kiln, groups: [List<Pot>], count: Int) -> Int {
  require 0 <= count <= groups.size
  claim result >= 0

  if count == 0 { return 0 }
  above = room_above(kiln, groups[count - 1], count < groups.size) else 0
  height_of_first(kiln, groups, count - 1) + kiln.shelf_thickness + above
}

// This is none if the pots need a post, and there's none that's tall enough.
spec fn room_above(kiln: Kiln, pots: [Pot], has_posts: Bool) -> Int? {
  needed = highest_of(pots) + kiln.headroom
  if not has_posts { return needed }
  Int(try kiln.posts.filter(post => post >= needed).min())
}

spec fn highest_of(pots: [Pot]) -> Int {
  claim every pot in pots { pot.height <= result }
  claim result == 0 or any pot in pots { pot.height == result }

  last = pots.last() else return 0
  max(highest_of(pots[..pots.size - 1]), Int(last.height))
}

// Lays out each group of pots on a shelf of its own, and picks the posts between them.
pub fn build(kiln: Kiln, groups: [List<Pot>]) -> List<Shelf> {
  claim succeeds == fits(kiln, groups)
  claim if succeeds { is_safe(kiln, result) and result.size == groups.size }
  claim if succeeds {
    every at, shelf in result {
      is_permutation(shelf.spots.map(spot => spot.pot), groups[at])
    }
  }

  shelves = on_posts(kiln, groups)
  excess = height(kiln, shelves) - kiln.height
  if excess > 0 { fail Misfit.too_high(excess) }
  shelves
}

// Returns the shelves, however high they come.
fn on_posts(kiln: Kiln, groups: [List<Pot>]) -> List<Shelf> {
  claim succeeds == can_stack(kiln, groups)
  claim if succeeds {
    result.size == groups.size
      and height(kiln, result) == height_of_first(kiln, groups, groups.size)
  }

  claim if succeeds {
    every at, shelf in result {
      has_posts = at < groups.size - 1
      is_permutation(shelf.spots.map(spot => spot.pot), groups[at])
        and rows.is_clear(kiln, shelf.spots, has_posts)
        and (shelf.post is not none) == has_posts
        and if has_posts { shelf.post == kiln.post_for(tallest(shelf.spots)) }
    }
  }

  var shelves = List<Shelf>()
  for at, pots in groups {
    invariant shelves.size == at
    invariant every done, shelf in shelves {
      is_covered = done < groups.size - 1
      rows.fit(kiln, groups[done], is_covered)
        and (shelf.post is not none) == is_covered
        and room_above(kiln, groups[done], is_covered)
          == (shelf.post else tallest(shelf.spots) + kiln.headroom)
    }

    invariant height_of_first(kiln, groups, at)
      == if at < groups.size { shelves_and_posts(kiln, shelves) } else { height(kiln, shelves) }

    has_posts = at < groups.size - 1
    spots = rows.lay_out(kiln, pots, has_posts) else fail Misfit.crowded(at)
    post: Length? = if has_posts {
      kiln.post_for(tallest(spots)) else fail Misfit.no_post(at)
    } else {
      none
    }

    shelves.push(Shelf { spots, post })
  }

  shelves
}

// Returns how much of the kiln's height the shelves take, with the top shelf's pots and headroom.
pub fn height(kiln: Kiln, shelves: [Shelf]) -> Int {
  top = shelves.last() else return 0
  shelves.sum(shelf => kiln.shelf_thickness + (shelf.post else 0))
    + tallest(top.spots)
    + kiln.headroom
}

// Returns the height that `build` would stack these groups to, or none if a shelf has no post. It
// lays nothing out, so it's much quicker.
pub fn height_needed(kiln: Kiln, groups: [List<Pot>]) -> Int? {
  claim if fits(kiln, groups) { result == height_of_first(kiln, groups, groups.size) }
  claim if fits(kiln, groups) { result is some(needed) and needed <= kiln.height }

  var total = 0
  for at, pots in groups {
    highest = pots.max_by(pot => pot.height)?.height else 0
    above = if at < groups.size - 1 {
      Int(try kiln.post_for(highest))
    } else {
      highest + kiln.headroom
    }

    total += kiln.shelf_thickness + above
  }

  total
}

// Returns whether the pot could join one of these built shelves, or have a new top or bottom one.
// Call this to test `shelving.has_place` of a plan's load. It lays out only a shelf that would
// change, and only if there's the height for that, so it's much quicker than building each of those
// loads. That it gives the same answer is only tested.
pub fn has_place_in_load(kiln: Kiln, shelves: [Shelf], pot: Pot) -> Bool {
  spare = kiln.height - height(kiln, shelves)
  (under_lid, post) = (pot.height + kiln.headroom, kiln.post_for(pot.height))
  for shelf in shelves {
    has_posts = shelf.post is not none
    needed = if has_posts { Int(post else continue) } else { under_lid }
    if needed <= room_over(kiln, shelf) + spare
        and fit_together(kiln, shelf.spots, [pot], has_posts) {
      return true
    }
  }

  left = spare - kiln.shelf_thickness
  top = shelves.last() else return under_lid <= left and fit_together(kiln, [], [pot], false)
  fits_below = post is some(own) and own <= left and fit_together(kiln, [], [pot], true)

  // A new top shelf stands on posts, which the present one then has to make room for.
  fits_below
    or (kiln.post_for(tallest(top.spots)) is some(covering)
      and covering + under_lid <= room_over(kiln, top) + left
      and fit_together(kiln, [], [pot], false)
      and fit_together(kiln, top.spots, [], true))
}

fn room_over(kiln: Kiln, shelf: Shelf) -> Int {
  shelf.post else (tallest(shelf.spots) + kiln.headroom)
}

fn fit_together(kiln: Kiln, spots: [Spot], added: [Pot], has_posts: Bool) -> Bool {
  rows.lay_out(kiln, spots.map(spot => spot.pot) + added, has_posts) is not none
}

fn tallest(spots: [Spot]) -> Clearance {
  claim every spot in spots { spot.pot.height <= result }
  claim result == 0 or any spot in spots { spot.pot.height == result }

  spots.map(spot => spot.pot.height).max() else 0
}
