import ./rows { Pot }

fn pot(id: Int, side: Int, height: Int) -> Pot {
  Pot { id: PieceId(id), width: side, depth: side, height }
}

fn small_kiln() -> Kiln {
  Kiln {
    ..Kiln.standard(),
    height: 120,
    shelf_width: 100,
    shelf_depth: 80,
    shelf_thickness: 10,
    post_width: 10,
  }
}

fn lines(frame: Frame) -> List<Text> { frame.text().lines().map(line => Text(line.trim_end())) }

test "the kiln shows its shelves, posts and pots" {
  shelves = stack.build(small_kiln(), [[pot(1, 40, 30)], [pot(2, 20, 20)]])
  var frame = Frame.new((12, 7))
  draw_kiln(edit frame, small_kiln(), shelves, none)
  expect lines(frame) == [
    "█▀▀▀▀▀▀▀▀▀▀█",
    "█          █",
    "███        █",
    "██▀▀▀▀▀▀▀▀██",
    "██ ▄▄▄▄   ██",
    "██ ████   ██",
    "█▀▀▀▀▀▀▀▀▀▀█",
  ]
}

test "a shelf shows its pots' numbers" {
  shelves = stack.build(small_kiln(), [[pot(7, 40, 30), pot(12, 40, 30)]])
  var frame = Frame.new((12, 5))
  draw_shelf(edit frame, small_kiln(), shelves[0], none)
  expect lines(frame)[1] == "██7██ █12█ █"
}

test "any kiln can be drawn at any size" (
  kiln: Kiln,
  groups: List<List<Pot>>,
  columns: u8,
  rows: u8,
) {
  tiny = Pot { id: PieceId(1), width: 1, depth: 1, height: 1 }
  for load in [groups, [[tiny], [tiny]]] {
    shelves = stack.build(kiln, load.filter(pots => not pots.is_empty())) catch _ { continue }
    var frame = Frame.new((columns % 50, rows % 30))
    draw_kiln(edit frame, kiln, shelves, none)
    for shelf in shelves { draw_shelf(edit frame, kiln, shelf, none) }
  }
}
