import ./records { Booking, Entry }
import ./samples { bisque_on, glaze_on, mug }
import ./work { Piece }

// One bisque firing, with a piece of each height on the shelf that's paired with it.
fn one_firing(pieces: [(Int, Int)]) -> Records {
  var records = Records { kiln: Kiln.standard() }
  records.firings[FiringId(1)] = bisque_on(11)
  for at, (height, shelf) in pieces {
    bisque = Booking { firing: FiringId(1), shelf }
    records.pieces[PieceId(at + 1)] = Entry { piece: Piece { ..mug(), height }, bisque }
  }

  records
}

fn verdict(records: Records) -> Text {
  _ = Plan.of(records) catch refusal { return "{refusal}" }
  "fine"
}

test "shelves are stacked in the order of their numbers, whatever gaps those have" {
  shelves = Plan.of(one_firing([(200, 9), (30, 2), (80, 2)])).loads[FiringId(1)]
  expect shelves.map(shelf => shelf.spots.map(spot => Int(spot.pot.id))) == [[2, 3], [1]]
  expect shelves.map(shelf => shelf.post) == [100, none]
}

test "records that break a rule are refused with the reason" {
  expect verdict(one_firing([(280, 0), (400, 1)]))
    == "firing 1: the shelves would be 6.5 cm too high"
  expect verdict(one_firing([(400, 0), (50, 1)])) == "firing 1: no post is tall enough for shelf 1"
  expect verdict(one_firing(List.filled(16, (50, 0)))) == "fine"
  expect verdict(one_firing(List.filled(17, (50, 0)))) == "firing 1: shelf 1 would run out of room"

  var records = one_firing([(50, 0)])
  records.firings[FiringId(2)] = glaze_on(12)
  expect verdict(records) == "firings 1 and 2 would need the kiln at the same time"

  records.firings[FiringId(2)] = glaze_on(13)
  records.pieces[PieceId(1)].glaze = Booking { firing: FiringId(2), shelf: 0 }
  expect verdict(records) == "piece #1: its glaze firing is 2 days too soon after its bisque"
}

test "a fired firing doesn't have to fit today's kiln" {
  var records = one_firing([(600, 0)])
  records.kiln.height = 400
  expect verdict(records) != "fine"
  records.firings[FiringId(1)] = bisque_on(11).marked(true, records.kiln)
  expect verdict(records) == "fine"
}
