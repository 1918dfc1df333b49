import random
import ./changes
import ./drawn
import ./kiln { Kiln }
import ./model { Model, written }
import ./rows { PieceId, Spot }
import ./samples { days_after, first_bisque, first_glaze, in_first_bisque, january, mug, new_year }
import ./work { Piece }

test "a loading sheet gives each shelf's posts, and each piece's place" {
  vase = Piece { ..mug(), name: "Vase", student: "Zoë", height: 280 }
  dish = Piece { ..mug(), name: "Dish", width: 200, depth: 400, height: 35 }
  plan = changes.move_piece(
    in_first_bisque([mug(), vase, dish, mug()]),
    PieceId(4),
    first_bisque,
    :new_top,
  )
  sheet = loading_sheet(plan, first_bisque, january(8)) else panic("it's unfired")
  expect sheet.file_name == "firing-1.txt"
  expect sheet.text == """
    FIRING 1: Bisque 1000°C on Mon 11 Jan 2027
    4 pieces on 2 shelves, taking 42.5 of 68 cm. Printed Fri 8 Jan 2027.

    Load from the bottom up. Sizes are cm: across x deep x high. Left and Back
    are from the shelf's edges to the piece. Posts go at the shelf's two sides.

    SHELF 1, with 30 cm posts
         Row  Piece    Student  Size           Left  Back
    [ ]    1  #3 Dish  Ana      40 x 20 x 3.5   3.5     0
    [ ]    2  #1 Mug   Ana      12 x 9 x 8      3.5    21
    [ ]    2  #2 Vase  Zoë      12 x 9 x 28    16.5    21  tall

    SHELF 2, on top
         Row  Piece   Student  Size        Left  Back
    [ ]    1  #4 Mug  Ana      12 x 9 x 8     0     0

    """
}

test "a firing that's fired, or unknown, has no sheet" {
  plan = changes.set_fired(in_first_bisque([mug()]), first_bisque, true, january(11))
  expect loading_sheet(plan, each(first_bisque, FiringId(9)), january(11)) is none
}

test "a glaze sheet warns until its pieces' bisque has been fired" {
  unfired = changes.fill(in_first_bisque([mug()]), first_glaze)
  fired = changes.set_fired(unfired, first_bisque, true, january(11))
  warning = "CHECK FIRST: some of this work is in bisque firing 1, not yet fired."
  expect loading_sheet(unfired, first_glaze, january(15)) is some(before)
    and before.text.contains(warning)
  expect loading_sheet(fired, first_glaze, january(15)) is some(after)
    and not after.text.contains("CHECK")
}

type Tenths = Decimal(1)

fn centimeters(millimeters: Int) -> Text {
  Tenths.units(millimeters).text().without_trailing_zeros()
}

// Columns are at least two spaces apart.
fn with_bars(line: Str) -> Text {
  line.split_text("  ").map(cell => cell.trim()).filter(cell => not cell.is_empty()).join("|")
}

fn expected_heading(plan: Plan, id: FiringId, today: Date) -> List<Text> {
  (kiln, firing, shelves) = (plan.records.kiln, plan.records.firings[id], plan.loads[id])
  count = plan.records.pieces.count((_, entry) => entry.booking(firing.kind)?.firing == id)
  height = shelves.sum(shelf => {
    tallest = shelf.spots.map(spot => spot.pot.height).max() else 0
    kiln.shelf_thickness + if shelf.post is some(post) { post } else { tallest + kiln.headroom }
  })

  kind = if firing.kind is :bisque { "Bisque" } else { "Glaze" }
  load = "{count.with_noun("piece", "pieces")} on {shelves.size.with_noun("shelf", "shelves")}"
  taking = "{centimeters(height)} of {centimeters(kiln.height)} cm"
  [
    "FIRING {id}: {kind} {firing.temperature}°C on {written(firing.date)} {firing.date.year}",
    "{load}, taking {taking}. Printed {written(today)} {today.year}.",
    "",
    "Load from the bottom up. Sizes are cm: across x deep x high. Left and Back",
    "are from the shelf's edges to the piece. Posts go at the shelf's two sides.",
  ]
}

fn expected_warnings(model: Model, id: FiringId) -> List<Text> {
  pieces = model.shelves[id].flat_map(shelf => shelf.keys())
  bisques = Set.of(pieces.filter_map(piece => model.firing_with(piece, :bisque)))
  var lines = List<Text>()
  for bisque in bisques.keys().sorted_by(bisque => model.firings[bisque].date) {
    if bisque != id and not model.firings[bisque].is_fired {
      lines.append([
        "",
        "CHECK FIRST: some of this work is in bisque firing {bisque}, not yet fired.",
      ])
    }
  }

  lines
}

fn expected_shelf(records: Records, number: Int, shelf: Shelf) -> List<Text> {
  posts = if shelf.post is some(post) { "with {centimeters(post)} cm posts" } else { "on top" }
  var lines: List<Text> = ["", "SHELF {number}, {posts}", "Row|Piece|Student|Size|Left|Back"]
  for spot in shelf.spots.sorted_by(spot => (spot.y, spot.x)) {
    piece = records.pieces[spot.pot.id].piece
    row = Set.of(shelf.spots.map(other => other.y)).count(back => back <= spot.y)
    size = "{centimeters(spot.across)} x {centimeters(spot.deep)} x {centimeters(piece.height)}"
    corner = "{centimeters(spot.x)}|{centimeters(spot.y)}"
    note = if is_tall(records.kiln, shelf, spot) { "|tall" } else { "" }
    lines.push("[ ]|{row}|#{spot.pot.id} {piece.name}|{piece.student}|{size}|{corner}{note}")
  }

  lines
}

fn is_tall(kiln: Kiln, shelf: Shelf, spot: Spot) -> Bool {
  heights = shelf.spots.map(other => Int(other.pot.height)).sorted()
  limit = heights[(heights.size - 1) / 2] * 3 / 2
  spot.pot.height > limit and heights.filter(height => height <= limit).all(height => {
    room_taken(kiln, shelf, spot.pot.height) >= room_taken(kiln, shelf, height) + 50
  })
}

fn room_taken(kiln: Kiln, shelf: Shelf, height: Int) -> Int {
  var room = height + kiln.headroom
  while shelf.post is not none and not kiln.posts.has(room) { room += 1 }
  room
}

test "every line of any sheet says what's in the plan" (seed: u64) {
  var rng = random.new(seed)
  for _ in 0..5 {
    plan = drawn.plan(edit rng)
    today = days_after(new_year, rng.between(-200, 200))
    for id, firing in plan.records.firings {
      printed = loading_sheet(plan, id, today)
      expect (printed is none) == firing.is_fired
      sheet = printed else continue

      var expected = expected_heading(plan, id, today) + expected_warnings(Model.of(plan), id)
      for at, shelf in plan.loads[id] {
        expected.append(expected_shelf(plan.records, at + 1, shelf))
      }

      expect sheet.text.lines().map(line => with_bars(line)) == expected
      expect sheet.file_name == "firing-{id}.txt"
    }
  }
}
