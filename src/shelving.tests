import ./samples { pots_of }

type Side = Int where 20 <= it <= 530
type Height = Int where 10 <= it <= 400
data Shape { width: Side, depth: Side, height: Height }

fn shaped(shapes: [Shape]) -> List<Pot> {
  pots_of(shapes.map(shape => (Int(shape.width), Int(shape.depth), Int(shape.height))))
}

// Four of these fill a shelf.
fn quarter(height: Height) -> Shape { Shape { width: 220, depth: 220, height } }

fn heights(groups: [List<Pot>]) -> List<List<Int>> {
  groups.map(pots => pots.map(pot => Int(pot.height)).sorted())
}

fn ids(groups: [List<Pot>]) -> List<List<PieceId>> { groups.map(pots => pots.map(pot => pot.id)) }

test "tall pots end up together, in whatever order they came" {
  queue = shaped([300, 30, 300, 30, 30, 300, 30, 300].map(height => quarter(height)))
  expect heights(filled(Kiln.standard(), [], queue)) == [[30, 30, 30, 30], [300, 300, 300, 300]]
}

test "a wide platter goes on top, though it's short" {
  queue = shaped([Shape { width: 500, depth: 455, height: 20 }, quarter(200), quarter(200)])
  expect heights(filled(Kiln.standard(), [], queue)) == [[200, 200], [20]]
}

test "new shelves go under a top shelf that no post clears" {
  pots = shaped([Shape { width: 500, depth: 455, height: 400 }, quarter(30), quarter(30)])
  expect heights(filled(Kiln.standard(), [[pots[0]]], pots[1..])) == [[30, 30], [400]]
}

test "newer work never takes the place of older work" (shapes: List<Shape>, cut: u8) {
  queue = shaped(shapes.first_items(30))
  older = queue[..cut % (queue.size + 1)]
  alone = ids(filled(Kiln.standard(), [], older)).join([])
  with_newer = ids(filled(Kiln.standard(), [], queue)).join([])
  for pot in older {
    // It may gain the spot of a newer pot that's no smaller.
    may_gain = queue[older.size..].any(newer => pot.can_stand_in_for(newer))
    expect alone.has(pot.id) == with_newer.has(pot.id) or (may_gain and with_newer.has(pot.id))
  }
}

test "what's filled fits, keeps the first shelves together, and passes over only what has no place" (
  shapes: List<Shape>,
  cut: u8,
) {
  kiln = Kiln.standard()
  pots = shaped(shapes.first_items(30))
  first_count = cut % (pots.size + 1)
  kept = filled(kiln, [], pots[..first_count])
  groups = filled(kiln, kept, pots[first_count..])
  _ = stack.build(kiln, groups)
  expect ids(kept).all(shelf => ids(groups).any(group => shelf.all(id => group.has(id))))

  loaded = groups.join([]).map(pot => pot.unreserved())
  expect loaded.all(pot => loaded.count(other => other == pot) == 1)
  if pots[first_count..].last() is some(last) and not loaded.has(last) {
    for slot in slots(groups.size) { expect stack.build(kiln, placed(groups, last, slot)) fails _ }
  }
}
