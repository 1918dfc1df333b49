import ./samples {
  big_piece, bisqued, january, mug, no_firings, numbers_in, weekdays_only, with_glaze,
}
import ./work { Piece }

// Returns the heat and the pieces of the firing that's added on Friday the 8th.
fn added(pieces: [Piece]) -> Text {
  var chooser = Chooser()
  plan = chooser.with_new_firing(no_firings(weekdays_only, pieces), january(8), january(8))
    else return "none"
  id = FiringId(1)
  "{plan.records.firings[id].heat_label()} {numbers_in(plan, id).join([]).sorted()}"
}

fn glazed(low: Celsius, high: Celsius) -> Piece { with_glaze(bisqued(mug()), low, high) }

test "a firing takes the middle of the coolest run that suits the most" {
  expect added([mug()]) == "Bisque 1005°C [1]"
  expect added([glazed(1200, 1260), glazed(1240, 1260), glazed(1200, 1221)])
    == "Glaze 1210°C [1, 3]"
  expect added([glazed(1200, 1260), glazed(1250, 1270), glazed(1240, 1260), glazed(1200, 1220)])
    == "Glaze 1255°C [1, 2, 3]"
  expect added([Piece { ..glazed(1240, 1300), clay_limit: 1275 }]) == "Glaze 1257°C [1]"
}

test "a run is unbroken even where it suits different pieces" {
  expect added([glazed(1200, 1240), glazed(1200, 1210), glazed(1211, 1240)])
    == "Glaze 1220°C [1, 3]"
}

test "the longest wait proposes first, from either list" {
  (raw, cool) = (mug(), glazed(1040, 1100))
  expect added([raw, cool]) == "Bisque 1005°C [1]"
  expect added([raw, Piece { ..cool, handed_in: january(1) }]) == "Glaze 1070°C [2]"
}

const coming = Piece { ..mug(), handed_in: january(11) }

test "a firing waits for a piece that it has a place for" {
  expect added([mug(), coming]) == "none"
  expect added([bisqued(mug()), mug()]) == "Bisque 1005°C [2]"
}

test "a firing doesn't wait if it's full, or has left ready work out" {
  expect added([big_piece(), Piece { ..big_piece(), handed_in: january(11) }])
    == "Bisque 1005°C [1]"
  expect added([big_piece(), big_piece(), Piece { ..coming, width: 30, depth: 30 }])
    == "Bisque 1005°C [1]"
}

test "a firing doesn't wait if it holds work that's overdue, or due within 7 days" {
  piece = each(mug(), Piece { ..mug(), glaze: none })
  expect added([Piece { ..piece, due: january(each(5, 15)) }, coming]) == "Bisque 1005°C [1]"
  expect added([Piece { ..mug(), glaze: none, due: january(16) }, coming]) == "none"
}

test "a bisque doesn't wait if a piece's glaze firing would then be too late" {
  expect added([Piece { ..mug(), due: january(each(16, 17)) }, coming]) == "Bisque 1005°C [1]"
  expect added([Piece { ..mug(), due: january(18) }, coming]) == "none"
}

test "a piece that can't fire or is too big doesn't propose, vote or get waited for" {
  odd = each(Piece { ..mug(), clay_limit: 1100 }, Piece { ..mug(), width: 600, depth: 600 })
  expect added([odd]) == "none"
  expect added([Piece { ..odd, bisque: Heat { low: 950, high: 960 } }, mug()])
    == "Bisque 1005°C [2]"
  expect added([mug(), Piece { ..odd, handed_in: january(11) }]) == "Bisque 1005°C [1]"
}

test "a piece that can't fire doesn't hurry a bisque, but goes in it as it would with f" {
  terracotta = Piece { ..mug(), clay_limit: 1100, due: january(9) }
  expect added([terracotta, mug(), coming]) == "none"
  expect added([terracotta, mug()]) == "Bisque 1005°C [1, 2]"
}
