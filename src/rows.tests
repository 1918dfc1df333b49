// The standard shelf is 520 by 460, with 450 between its posts, and pots stand 10 apart.
type Side = Int where 1 <= it <= 300

fn pots_of(footprints: [(Int, Int)]) -> List<Pot> {
  var pots = List<Pot>()
  for at, (width, depth) in footprints {
    pots.push(Pot { id: PieceId(at + 1), width, depth, height: 50 })
  }

  pots
}

fn corners(footprints: [(Int, Int)], has_posts: Bool = true) -> List<(Int, Int, Int)>? {
  spots = try lay_out(Kiln.standard(), pots_of(footprints), has_posts)
  spots.map(spot => (Int(spot.pot.id), spot.x, spot.y))
}

test "rows start at the back with the deepest pots" {
  expect corners([(100, 100), (200, 200), (200, 200)]) == [(2, 35, 0), (3, 245, 0), (1, 35, 210)]
}

test "a shelf can be filled to the last millimeter" {
  expect corners([(225, 220), (225, 220), (450, 5)]) is none
  expect corners([(220, 220), (220, 220), (450, 230)]) is not none
  expect corners([(220, 220), (220, 220), (450, 231)]) is none
  expect corners([(221, 220), (220, 220), (450, 230)]) is none
}

test "a platter is turned to go between the posts, and a larger one needs a shelf without them" {
  expect corners([(460, 100), (100, 100)]) == [(1, 35, 0), (2, 145, 0)]
  expect corners([(100, 520)]) is none and corners([(100, 520)], has_posts: false) == [(1, 0, 0)]
  expect corners([(100, 521)], has_posts: false) is none
}

test "what fits still fits without one of its pots, or without the posts" (
  footprints: List<(Side, Side)>,
) {
  kiln = Kiln.standard()
  var pots = pots_of(footprints.map(((width, depth)) => (Int(width), Int(depth))))
  while lay_out(kiln, pots, true) is none { _ = pots.pop() }
  expect lay_out(kiln, pots, false) is not none
  for gone in pots {
    expect lay_out(kiln, pots.filter(pot => pot != gone), true) is not none
  }
}
