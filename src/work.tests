import ./samples { bisque_on, glaze_on, mug }

fn reason(firing: Firing, temperature: Celsius, piece: Piece) -> Text {
  if mismatch(Firing { ..firing, temperature }, piece) is some(found) { "{found}" } else { "suits" }
}

test "a range includes both of its ends" {
  expect reason(bisque_on(11), each(950, 1060), mug()) == "suits"
  expect reason(bisque_on(11), each(949, 1061), mug()) == "its bisque needs 950-1060°C"
  expect reason(glaze_on(15), each(1220, 1260), mug()) == "suits"
  expect reason(glaze_on(15), each(1000, 1219, 1261), mug()) == "its glaze needs 1220-1260°C"
}

test "a stoneware glaze doesn't get earthenware into a stoneware firing" {
  earthenware = Piece { ..mug(), clay_limit: 1150 }
  expect reason(glaze_on(15), 1240, earthenware) == "its clay takes 1150°C at most"
}

test "a piece with no glaze suits no glaze firing" {
  expect reason(glaze_on(15), 1000, Piece { ..mug(), glaze: none }) == "it has no glaze"
}

test "a name can't be blank, or move a printer's cursor" {
  expect Name.of("Zoë's jug") is not none
  expect Name.of(each("", "  ", "a\nb", "\x1b[2J")) is none
}
