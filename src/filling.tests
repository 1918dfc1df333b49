// Fills firings as the technician does, and checks who is left waiting.
import time { Date }
import ./changes
import ./kiln { Kiln }
import ./plan { Plan }
import ./queue
import ./records { Entry, FiringId, Records }
import ./rows { PieceId }
import ./samples { bisque_on, glaze_on, january, mug, numbers_in }
import ./work { Kind, Piece }

const firing = FiringId(1)

fn days_ago(days: Int) -> Date {
  january(8).plus_days(-days) else panic("there is no such day")
}

// Sizes are in millimeters.
fn piece(width: Int, depth: Int, height: Int, waited: Int) -> Piece {
  Piece { ..mug(), width, depth, height, handed_in: days_ago(waited) }
}

// Returns a plan with one empty firing today, which these pieces are waiting for.
fn waiting_for(kind: Kind, pieces: [Piece]) -> Plan {
  var records = Records { kiln: Kiln.standard() }
  records.firings[firing] = if kind is :bisque { bisque_on(8) } else { glaze_on(8) }
  bisqued_on: Date? = if kind is :glaze { days_ago(30) } else { none }
  for at, each in pieces {
    records.pieces[PieceId(at + 1)] = Entry { piece: Piece { ..each, bisqued_on } }
  }

  Plan.of(records)
}

fn loaded_by_fill(plan: Plan) -> List<Int> {
  numbers_in(changes.fill(plan, firing), firing).join([]).sorted()
}

// A sculpture, two trays, a bowl, a casserole and an urn. The last two want the same room.
fn casserole_and_urn() -> List<Piece> {
  [
    piece(440, 200, 350, waited: 25),
    piece(300, 200, 30, waited: 24),
    piece(300, 200, 30, waited: 23),
    piece(300, 300, 130, waited: 22),
    piece(220, 200, 130, waited: 21),
    piece(300, 200, 350, waited: 0),
  ]
}

test "an old casserole goes in ahead of a new urn, in either kind of firing" {
  expect loaded_by_fill(waiting_for(each(Kind.all), casserole_and_urn())) == [1, 2, 3, 4, 5]
}

test "one fill finds the room that a second would" {
  pieces = [
    piece(300, 200, 350, waited: 5),
    piece(300, 300, 130, waited: 4),
    piece(300, 200, 30, waited: 3),
    piece(220, 220, 130, waited: 2),
    piece(260, 260, 280, waited: 1),
    piece(250, 250, 180, waited: 0),
  ]

  // The sixth may go in or wait.
  expect loaded_by_fill(waiting_for(:bisque, pieces)).filter(number => number != 6) == [1, 2, 3, 4]
}

test "a new tile takes room that older work can't use" {
  plan = waiting_for(:bisque, casserole_and_urn() + [piece(80, 80, 10, waited: 0)])
  expect loaded_by_fill(plan) == [1, 2, 3, 4, 5, 7]
}

test "an old slab that fits no shelf holds nothing up" {
  plan = waiting_for(:bisque, casserole_and_urn() + [piece(600, 600, 100, waited: 40)])
  expect loaded_by_fill(plan) == [1, 2, 3, 4, 5]
}

test "a new urn that was moved in by hand keeps its place" {
  plan = changes.move_piece(waiting_for(:bisque, casserole_and_urn()), PieceId(6), firing, :new_top)
  expect loaded_by_fill(plan) == [1, 2, 3, 4, 6]
}
