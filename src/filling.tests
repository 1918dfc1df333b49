// Fills firings as the technician does, and checks who is left waiting.
import random
import time { Date }
import ./changes
import ./destinations
import ./drawn
import ./kiln { Kiln }
import ./model { is_no_larger }
import ./plan { Plan }
import ./queue
import ./records { Entry, FiringId, Records }
import ./rows { PieceId }
import ./samples { bisque_on, days_after, glaze_on, january, mug, new_year, numbers_in, opened }
import ./sheets
import ./shelving
import ./storage
import ./work { Kind, Piece }

const firing = FiringId(1)

// Sizes are in millimeters.
fn piece(width: Int, depth: Int, height: Int, waited: Int) -> Piece {
  Piece { ..mug(), width, depth, height, handed_in: days_after(january(8), -waited) }
}

// Returns a plan with one empty firing today, which these pieces are waiting for.
fn waiting_for(kind: Kind, pieces: [Piece]) -> Plan {
  var records = Records { kiln: Kiln.standard() }
  records.firings[firing] = if kind is :bisque { bisque_on(8) } else { glaze_on(8) }
  bisqued_on: Date? = if kind is :glaze { days_after(january(8), -30) } else { none }
  for at, each in pieces {
    records.pieces[PieceId(at + 1)] = Entry { piece: Piece { ..each, bisqued_on } }
  }

  Plan.of(records)
}

fn loaded_by_fill(plan: Plan) -> List<Int> {
  numbers_in(changes.fill(plan, firing), firing).join([]).sorted()
}

// A sculpture, two trays, a bowl, a casserole and an urn. The last two want the same room.
fn casserole_and_urn() -> List<Piece> {
  [
    piece(440, 200, 350, waited: 25),
    piece(300, 200, 30, waited: 24),
    piece(300, 200, 30, waited: 23),
    piece(300, 300, 130, waited: 22),
    piece(220, 200, 130, waited: 21),
    piece(300, 200, 350, waited: 0),
  ]
}

test "an old casserole goes in ahead of a new urn, in either kind of firing" {
  expect loaded_by_fill(waiting_for(each(Kind.all), casserole_and_urn())) == [1, 2, 3, 4, 5]
}

test "one fill finds the room that a second would" {
  pieces = [
    piece(300, 200, 350, waited: 5),
    piece(300, 300, 130, waited: 4),
    piece(300, 200, 30, waited: 3),
    piece(220, 220, 130, waited: 2),
    piece(260, 260, 280, waited: 1),
    piece(250, 250, 180, waited: 0),
  ]

  // The sixth may go in or wait.
  expect loaded_by_fill(waiting_for(:bisque, pieces)).filter(number => number != 6) == [1, 2, 3, 4]
}

test "a new tile takes room that older work can't use" {
  plan = waiting_for(:bisque, casserole_and_urn() + [piece(80, 80, 10, waited: 0)])
  expect loaded_by_fill(plan) == [1, 2, 3, 4, 5, 7]
}

test "an old slab that fits no shelf holds nothing up" {
  plan = waiting_for(:bisque, casserole_and_urn() + [piece(600, 600, 100, waited: 40)])
  expect loaded_by_fill(plan) == [1, 2, 3, 4, 5]
}

test "a new urn that was moved in by hand keeps its place" {
  plan = changes.move_piece(waiting_for(:bisque, casserole_and_urn()), PieceId(6), firing, :new_top)
  expect loaded_by_fill(plan) == [1, 2, 3, 4, 6]
}

// They're too tall for a second shelf.
fn crocks(footprints: [(Int, Int)]) -> List<Piece> {
  footprints.map(((width, depth)) => piece(width, depth, 600, waited: 0))
}

test "an older, smaller piece gets the spot that the rows find for a newer one" {
  plan = waiting_for(:bisque, crocks([(220, 220), (520, 210), (220, 200), (220, 220)]))
  expect loaded_by_fill(plan) == [1, 2, 3]

  filled = changes.fill(plan, firing)
  sheet = sheets.loading_sheet(each(filled, opened(storage.encode(filled))), firing, january(8))
  expect sheet is some(printed) and printed.text.ends_with("""
    [ ]    1  #1 Mug  Ana      22 x 22 x 60     0     0
    [ ]    1  #3 Mug  Ana      22 x 20 x 60    23     0
    [ ]    2  #2 Mug  Ana      52 x 21 x 60     0    23

    """)
}

test "an older, smaller piece gets a newer one's spot even if it would be turned the other way" {
  expect loaded_by_fill(waiting_for(:glaze, crocks([(500, 200), (460, 200), (470, 200)]))) == [1, 2]
}

test "a newer piece that gives up its spot goes in too if there's still room" {
  plan = waiting_for(:bisque, crocks([(500, 140), (460, 140), (470, 140)]))
  expect loaded_by_fill(plan) == [1, 2, 3]
}

// Fills the firing, and expects that no piece left waiting is offered a place in it once the newer
// pieces that the fill added are taken out, or is no larger than one of those. Returns the filled
// plan.
pub fn fill_fairly(plan: Plan, number: FiringId = firing) -> Plan {
  kind = plan.records.firings[number].kind
  filled = changes.fill(plan, number)
  var without_newer = copy filled, newer = List<Piece>()
  for _, id in reverse queue.waiting(plan.records, kind) {
    this = plan.records.pieces[id].piece
    if filled.records.pieces[id].booking(kind) is none {
      places = destinations.list(without_newer, id, kind, january(8))
      expect places.filter(place => place.firing == number and place.outcome is :fits(_)) == []
      if changes.joining_problem(plan, id, number) is none {
        expect newer.filter(added => is_no_larger(this, added)) == []
      }
    } else {
      newer.push(this)
      without_newer = changes.take_out(without_newer, id, kind)
    }
  }

  filled
}

// `share` is how many of every 19 pieces are of this form.
table Form | share: F64 | width: Int | depth: Int | height: Int {
  mug      | 6.0        | 120        | 90         | 95
  bowl     | 4.0        | 160        | 160        | 70
  cup      | 3.0        | 80         | 80         | 70
  plate    | 2.0        | 240        | 240        | 25
  vase     | 1.0        | 120        | 120        | 240
  teapot   | 1.0        | 200        | 140        | 150
  tile     | 1.0        | 100        | 100        | 10
  figure   | 1.0        | 180        | 150        | 300
}

// Up to 15% more or less, to the nearest 5 mm.
fn varied(edit rng: random.Rng, side: Int) -> Int {
  (side * rng.between(850, 1150) + 2500) / 5000 * 5
}

// Returns a class's work, with each piece handed in on a day of its own.
pub fn mixed_work(edit rng: random.Rng, count: Size) -> List<Piece> {
  var waits = List.filled_by(count, day => day)
  rng.shuffle(edit waits)
  waits.map(waited => {
    form = Form.all[rng.weighted(Form.all.map(each => each.share)) else panic("there are no forms")]
    piece(
      varied(edit rng, form.width),
      varied(edit rng, form.depth),
      varied(edit rng, form.height),
      waited,
    )
  })
}

test "400 lists of mixed work are filled fairly, with at least 35 pieces on average" {
  set_time_limit(120s)
  var rng = random.new(1), loaded = 0
  for round in 0..400 {
    filled = fill_fairly(waiting_for(:bisque, mixed_work(edit rng, 120)))
    shelves = numbers_in(filled, firing)
    numbers = shelves.join([])
    loaded += numbers.size

    // A loaded piece can then lose a centimeter each way.
    id = PieceId(numbers[round % numbers.size])
    was = filled.records.pieces[id].piece
    trimmed = Piece { ..was, width: was.width - 10, depth: was.depth - 10 }
    expect numbers_in(changes.put_piece(filled, id, trimmed), firing) == shelves
  }

  expect loaded >= 35 * 400
}

// Returns large pieces, some of which fit no shelf. Several are handed in on the same day.
fn bulky_work(edit rng: random.Rng, count: Size) -> List<Piece> {
  List.filled_by(count, _ => {
    piece(rng.between(80, 530), rng.between(80, 300), rng.between(10, 360), waited: rng.below(10))
  })
}

test "any firing is filled fairly and in one go, empty or partly loaded" (seed: u64, kind: Kind) {
  var rng = random.new(seed)
  for _ in 0..10 {
    var plan = waiting_for(kind, bulky_work(edit rng, 12) + mixed_work(edit rng, 12))
    plan = changes.set_kiln(plan, Kiln { ..Kiln.standard(), height: rng.between(400, 1200) })
    for _ in 0..rng.below(4) {
      slots = shelving.slots(plan.records.groups(firing).size)
      id = PieceId(rng.between(1, plan.records.pieces.size))
      plan = changes.move_piece(plan, id, firing, slots[rng.below(slots.size)]) catch _ { continue }
    }

    filled = fill_fairly(plan)
    expect changes.fill(filled, firing).records == filled.records
  }
}

test "a firing in any kiln is filled fairly and in one go, from work that may not suit it" (
  seed: u64,
  kind: Kind,
) {
  var rng = random.new(seed)
  for _ in 0..10 {
    var records = Records { kiln: drawn.kiln(edit rng) }
    records.firings[firing] = drawn.firing(edit rng, kind, days_after(new_year, -4))
    for number in 1..=30 {
      records.pieces[PieceId(number)] = Entry { piece: drawn.piece(edit rng) }
    }

    filled = fill_fairly(drawn.with_pieces_moved_in(edit rng, Plan.of(records), firing))
    expect changes.fill(filled, firing).records == filled.records
  }
}
