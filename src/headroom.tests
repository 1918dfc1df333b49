import ./rows { Pot }
import ./samples { pots_of }

// Returns the number and the cost of each tall piece, on a shelf of pieces with these heights.
fn costs(heights: [Int], is_top: Bool = false) -> List<(Int, Int)> {
  pots = pots_of(heights.map(height => (50, 50, height)))
  groups: List<List<Pot>> = if is_top { [pots] } else { [pots, [pots[0]]] }
  shelves = stack.build(Kiln.standard(), groups)
  tall_pieces(Kiln.standard(), shelves[0]).map((id, cost) => (Int(id), Int(cost)))
}

test "a tall piece costs the difference between its posts and the others'" {
  expect costs([30, 50, 280, 40]) == [(3, 225)]
  expect costs([30, 280], is_top: true) == [(2, 250)]
  expect costs([30, 30, 280, 180, 30]) == [(3, 250), (4, 150)]
}

test "a piece isn't tall alone, among its like, or for the sake of a few centimeters" {
  expect costs([280]) == [] and costs([200, 280, 240, 30]) == []
  expect costs([30, 30, 60]) == [] and costs([30, 30, 61]) == [(3, 50)]
}
