// The standard kiln is 680 high, its shelves are 15 thick, and a pot needs 15 of headroom.

// Returns one pot for each shelf.
fn one_each(heights: [Int], side: Length = 100) -> List<List<Pot>> {
  heights.map(height => [Pot { id: PieceId(1), width: side, depth: side, height }])
}

fn posts(groups: [List<Pot>]) -> List<Length?> {
  build(Kiln.standard(), groups).map(shelf => shelf.post)
}

test "each shelf but the top one gets posts for its tallest pot" {
  expect posts(one_each([30, 90, 200])) == [50, 125, none]
  expect posts([one_each([30, 240, 60]).join([]), one_each([10])[0]]) == [300, none]
  expect posts([]) == []
}

test "the kiln can be filled to the last millimeter" {
  kiln = Kiln.standard()
  expect height(kiln, build(kiln, one_each([285, 335]))) == 680
  expect posts(one_each([285, 336])) fails Misfit.too_high(1)
}

test "a pot that no post clears can only go on top" {
  expect posts(one_each([10, 286])) == [50, none]
  expect posts(one_each([286, 10])) fails Misfit.no_post(0)
}

test "a pot that's too wide to go between the posts can only go on top" {
  expect posts(one_each([10]) + one_each([10], side: 455)) == [50, none]
  expect posts(one_each([10], side: 455) + one_each([10])) fails Misfit.crowded(0)
}

fn has_place_beside(
  heights: [Int],
  side: Length,
  new_height: Length,
  new_side: Length = 440,
) -> Bool {
  kiln = Kiln.standard()
  has_place_in_load(
    kiln,
    build(kiln, one_each(heights, side)),
    one_each([new_height], new_side)[0][0],
  )
}

test "a place is found to the last millimeter, on a shelf, above them or below" {
  expect has_place_beside([], 100, 650) and not has_place_beside([], 100, 651)
  expect has_place_beside([300], 100, 650, 100) and not has_place_beside([300], 100, 651, 100)
  expect has_place_beside([285], 440, 335) and not has_place_beside([285], 440, 336)
  expect has_place_beside([335], 440, 285) and not has_place_beside([336], 440, 285)
  expect not has_place_beside([30], 455, 300)
}

type Height = Int where 1 <= it <= 400

test "shelves are refused only when they really are too high" (heights: List<Height>) {
  var needed = 0
  for at, pot_height in heights {
    var room = pot_height + 15
    if at < heights.size - 1 {
      while room <= 680 and not Kiln.standard().posts.has(room) { room += 1 }
    }

    needed += 15 + room
  }

  fits = {
    _ = posts(one_each(heights.map(each => Int(each))))
    true
  } catch _ {
    false
  }

  expect fits == (needed <= 680)
}

test "the height that's needed is the height that's built" (shelves: List<(Height, Height)>) {
  kiln = Kiln { ..Kiln.standard(), height: 10_000 }
  groups = shelves.first_items(20).map(((a, b)) => one_each([a, b]).join([]))
  built: Int? = height(kiln, build(kiln, groups)) catch _ { none }
  expect height_needed(kiln, groups) == built
}
