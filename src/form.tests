import ./samples {
  bisque_on, january, mug, second_bisque, three_empty_firings, with_firing_days, with_firings,
}

fn mug_with(field: Field, text: Str) -> Piece {
  var form = for_piece(PieceId(1), mug())
  form.texts[field] = text
  form.piece(january(8))
}

test "a form that isn't touched gives back its piece, if that can be fired" (piece: Piece) {
  trimmed = Piece { ..piece, name: "Mug", student: "Ana" }
  today = max(january(8), piece.bisqued_on else january(8))
  bisque = if piece.bisqued_on is none { piece.bisque.low } else { 0 }
  if piece.clay_limit >= max(bisque, piece.glaze?.low else 0) {
    expect for_piece(PieceId(1), trimmed).piece(today) == trimmed
  } else {
    expect for_piece(PieceId(1), trimmed).piece(today) fails work.Clash { .. }
  }

  tough = Piece { ..trimmed, clay_limit: 2000 }
  expect for_piece(PieceId(1), tough).piece(today) == tough
}

test "a form that isn't touched gives back its kiln" (kiln: Kiln) {
  expect for_kiln(kiln).kiln() == kiln
}

fn calendar_with(field: Field, text: Str) -> Calendar {
  var form = for_kiln(Kiln.standard())
  form.texts[field] = text
  form.kiln().calendar
}

test "the kiln's form ends with its open days and closed dates" {
  expect for_kiln(Kiln.standard()).texts.values().last_items(2)
    == ["Mon Tue Wed Thu Fri Sat Sun", ""]
  calendar = calendar_with(:closed, "2027-03-26 2027-02-17..2027-02-19  2027-02-15..2027-02-17")
  expect for_kiln(Kiln { ..Kiln.standard(), calendar }).texts[:closed]
    == "2027-02-15..2027-02-19 2027-03-26"
}

test "open days are one or more weekdays, in any order or case" {
  expect calendar_with(:open_days, each("fri MON", "Mon Fri mon")).weekdays
    == Set.of([:monday, :friday])
  expect calendar_with(:open_days, each("", " ", "Mon Funday")) fails Invalid { field: :open_days }
}

test "closed dates cover 366 days at most, counting each once" {
  year = "2027-01-01..2028-01-01"
  expect calendar_with(:closed, each(Text(year), "{year} 2027-06-01")).closed.size == 366
  bad = each(
    Text("2027-01-01..2028-01-02"),
    "{year} 2030-01-01",
    "0001-01-01..9999-12-31",
    "2027-02-19..2027-02-15",
    "2027-02-15..",
    "2027-02-30",
  )
  expect calendar_with(:closed, bad) fails Invalid { field: :closed }
}

test "lengths are centimeters, and a blank depth makes a round piece" {
  expect mug_with(:height, " 12.5 ").height == 125
  expect mug_with(:depth, "").depth == 120
  bad = each("", "0", "-3", "12.55", "1000.1", "12,5", "tall", "99999999999999999999")
  expect mug_with(:height, bad) fails Invalid { field: :height }
}

test "a heat is one temperature or a rising range" {
  expect mug_with(:glaze, "1240").glaze == Heat { low: 1240, high: 1240 }
  expect mug_with(:glaze, "1200 - 1240").glaze == Heat { low: 1200, high: 1240 }
  expect mug_with(:glaze, " ").glaze is none
  expect mug_with(:bisque, each("", "1060-950", "950-", "-950", "2001")) fails Invalid {
    field: :bisque,
  }
}

fn with_limit(piece: Piece, clay_limit: Celsius) -> Piece {
  for_piece(PieceId(1), Piece { ..piece, clay_limit }).piece(january(8))
}

test "a clay has to take the low end of each range that the piece needs" {
  expect with_limit(mug(), each(1100, 1219)) fails work.Clash { kind: :glaze, .. }
  expect with_limit(mug(), 1220).clay_limit == 1220

  unglazed = Piece { ..mug(), glaze: none }
  expect with_limit(unglazed, 949) fails work.Clash { kind: :bisque, .. }
  expect with_limit(unglazed, 950).clay_limit == 950

  bisqued = Piece { ..mug(), bisqued_on: january(2), glaze: Heat { low: 750, high: 800 } }
  expect with_limit(bisqued, 900).clay_limit == 900
}

test "a date is written out, or counted from today" {
  expect mug_with(:due, each("2027-01-22", "+14")).due == january(22)
  expect mug_with(:handed_in, "-7").handed_in == january(1)
  bad = each("", "14", "2027-02-30", "+9223372036854775807", "-9223372036854775808")
  expect mug_with(:due, bad) fails Invalid { field: :due }
}

test "a piece can't have come bisque fired on a day that's still to come" {
  expect mug_with(:bisqued_on, "-3").bisqued_on == january(5)
  expect mug_with(:bisqued_on, "2027-01-08").bisqued_on == january(8)
  expect mug_with(:bisqued_on, each("+3", "2027-01-09")) fails Invalid { field: :bisqued_on }
}

fn period_of(from: Str, until: Str) -> Period {
  var form = for_period(january(8))
  (form.texts[:from], form.texts[:until]) = (from, until)
  form.period(january(8))
}

test "the days to plan start today or later, and end at most 366 days after that" {
  expect for_period(january(8)).period(january(8)) == period_of("2027-01-08", "2027-04-08")
  expect period_of("+1", "+1") == Period { from: january(9), until: january(9) }
  expect "{period_of("+1", "+367").until}" == "2028-01-10"
  expect period_of(each("-1", ""), "+90") fails Invalid { field: :from }
  expect period_of("+1", each("+0", "+368", "")) fails Invalid { field: :until }
}

test "a new piece starts from the last, and a new firing on a free day" {
  plan = three_empty_firings([Piece { ..mug(), student: "Ben", glaze: none }])
  piece = new_piece(plan, january(8)).texts
  expect piece[:piece_name] == "" and piece[:student] == "Ben" and piece[:glaze] == ""
  expect new_firing(plan, :glaze, january(8)).texts.values() == ["1240", "2027-01-20"]
  expect new_firing(plan, :bisque, january(25)).texts.values() == ["1000", "2027-01-25"]
}

test "b and g offer the day that the last firing is out, and the last heat of their own kind" {
  firing = Firing { ..bisque_on(11), temperature: 1020 }
  plan = with_firings(Plan.empty(Kiln.standard()), [firing])
  expect new_firing(plan, :bisque, january(8)).texts.values() == ["1020", "2027-01-13"]
  expect new_firing(plan, :glaze, january(8)).texts.values() == ["1240", "2027-01-13"]
}

test "the kiln is free when a fired firing came out, whatever the days to fire are now" {
  plan = with_firing_days(
    changes.set_fired(three_empty_firings([]), second_bisque, true, january(18)),
    each(1, 3),
  )
  expect new_firing(plan, :glaze, january(18)).texts[:date] == "2027-01-20"
}
