// The standard shelf is 520 by 460, with 450 between its posts, and pots stand 10 apart.
import ./samples { pots_of }

type Side = Int where 1 <= it <= 300

fn low_pots(footprints: [(Int, Int)]) -> List<Pot> {
  pots_of(footprints.map(((width, depth)) => (width, depth, 50)))
}

fn corners(footprints: [(Int, Int)], has_posts: Bool = true) -> List<(Int, Int, Int)>? {
  spots = try lay_out(Kiln.standard(), low_pots(footprints), has_posts)
  spots.map(spot => (Int(spot.pot.id), spot.x, spot.y))
}

test "rows start at the back with the deepest pots" {
  expect corners([(100, 100), (200, 200), (200, 200)]) == [(2, 35, 0), (3, 245, 0), (1, 35, 210)]
}

test "a shelf can be filled to the last millimeter" {
  expect corners([(225, 220), (225, 220), (450, 5)]) is none
  expect corners([(220, 220), (220, 220), (450, 230)]) is not none
  expect corners([(220, 220), (220, 220), (450, 231)]) is none
  expect corners([(221, 220), (220, 220), (450, 230)]) is none
}

test "a platter is turned to go between the posts, and a larger one needs a shelf without them" {
  expect corners([(460, 100), (100, 100)]) == [(1, 35, 0), (2, 145, 0)]
  expect corners([(100, 520)]) is none and corners([(100, 520)], has_posts: false) == [(1, 0, 0)]
  expect corners([(100, 521)], has_posts: false) is none
}

test "what fits still fits without one of its pots, or without the posts" (
  footprints: List<(Side, Side)>,
) {
  kiln = Kiln.standard()
  var pots = low_pots(footprints.map(((width, depth)) => (Int(width), Int(depth))))
  while lay_out(kiln, pots, true) is none { _ = pots.pop() }
  expect lay_out(kiln, pots, false) is not none
  for gone in pots {
    expect lay_out(kiln, pots.filter(pot => pot != gone), true) is not none
  }
}

// The last pot has the reservation. Returns each pot's number, corner and turned footprint.
fn spots_with(footprints: [(Int, Int)], long: Int, short: Int) -> List<(Int, Int, Int, Int, Int)>? {
  var pots = low_pots(footprints)
  pots[pots.size - 1].reserved = Footprint { long, short }
  spots = try lay_out(Kiln.standard(), pots, has_posts: false)
  spots.map(spot => (Int(spot.pot.id), spot.x, spot.y, Int(spot.across), Int(spot.deep)))
}

test "a pot takes the row and the turn of the footprint that it reserved, at its own size" {
  expect corners([(220, 220), (520, 210), (200, 220)], has_posts: false) is none
  expect spots_with([(220, 220), (520, 210), (200, 220)], 220, 220)
    == [(1, 0, 0, 220, 220), (3, 230, 0, 220, 200), (2, 0, 230, 520, 210)]
  expect corners([(500, 200), (460, 200)], has_posts: false) is none
  expect spots_with([(500, 200), (460, 200)], 470, 200)
    == [(1, 0, 0, 500, 200), (2, 0, 210, 460, 200)]
}

test "a reservation takes no room that isn't needed, and doesn't hide a larger pot" {
  expect spots_with([(400, 400), (50, 50)], 400, 400) == [(1, 0, 0, 400, 400), (2, 410, 0, 50, 50)]
  expect spots_with([(400, 400), (400, 400)], 50, 50) is none
}
