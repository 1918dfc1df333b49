// Today is Friday the 8th, and the studio is open on weekdays.
import ./measures { short_date }
import ./preview
import ./records { Booking }
import ./rows { PieceId }
import ./samples {
  big_piece, bisque_on, bisqued, closing, days_after, first_bisque, glaze_on, january, mug,
  no_firings, numbers_in, older_taller_mug, weekdays_only, with_calendar, with_glaze,
}
import ./work { Heat, Piece }

fn after_n(plan: Plan, from: Int = 8, until: Int = 31) -> Plan {
  plan_all(plan, Period { from: january(from), until: january(until) }, january(8))
}

// Lists the firings by date, each with its pieces.
fn listed(plan: Plan) -> List<Text> {
  plan.records.firings_by_date().map(id => {
    firing = plan.records.firings[id]
    pieces = numbers_in(plan, id).join([]).sorted()
    "{id}: {firing.heat_label()} {short_date(firing.date)} {pieces}"
  })
}

test "a mug gets a bisque today, and a glaze firing as soon as it can be glazed" {
  plan = after_n(no_firings(weekdays_only, [mug()]))
  expect listed(plan) == ["1: Bisque 1005°C Fri 8 Jan [1]", "2: Glaze 1240°C Wed 13 Jan [1]"]
  expect after_n(plan).records == plan.records
}

test "no firing starts before the first day, after the last, or on a closed one" {
  plan = no_firings(weekdays_only, [mug()])
  expect listed(after_n(plan, from: 9))
    == ["1: Bisque 1005°C Mon 11 Jan [1]", "2: Glaze 1240°C Fri 15 Jan [1]"]
  expect listed(after_n(with_calendar(plan, closing(11, 15))))
    == ["1: Bisque 1005°C Fri 8 Jan [1]", "2: Glaze 1240°C Wed 20 Jan [1]"]
  expect listed(after_n(plan, until: each(8, 12))) == ["1: Bisque 1005°C Fri 8 Jan [1]"]
  expect listed(after_n(plan, until: 13)).size == 2
}

test "glazes that share a temperature share a firing" {
  piece = bisqued(mug())
  plan = no_firings(weekdays_only, [
    with_glaze(piece, 1200, 1260),
    Piece { ..with_glaze(piece, 1240, 1300), clay_limit: 1275 },
    with_glaze(piece, 1040, 1100),
    with_glaze(piece, 1200, 1220),
  ])
  expect listed(after_n(plan)) == [
    "1: Glaze 1210°C Fri 8 Jan [1, 4]",
    "2: Glaze 1257°C Mon 11 Jan [2]",
    "3: Glaze 1070°C Wed 13 Jan [3]",
  ]
}

fn with_first_due(day: Int) -> List<Text> {
  listed(after_n(no_firings(weekdays_only, [Piece { ..bisqued(mug()), due: january(day) }, mug()])))
}

test "a glaze firing waits for the next bisque's work, until its own is due within a week" {
  bisque: Text = "1: Bisque 1005°C Fri 8 Jan [2]"
  expect with_first_due(29) == [bisque, "2: Glaze 1240°C Wed 13 Jan [1, 2]"]
  expect with_first_due(18)
    == [bisque, "2: Glaze 1240°C Mon 11 Jan [1]", "3: Glaze 1240°C Wed 13 Jan [2]"]
  expect with_first_due(19)
    == [bisque, "2: Glaze 1240°C Tue 12 Jan [1]", "3: Glaze 1240°C Thu 14 Jan [2]"]
}

fn bowl() -> Piece {
  due = days_after(january(8), 70)
  Piece { ..mug(), width: 160, depth: 160, height: 70, handed_in: january(8), due }
}

// Plans 90 days, in which nothing may be late.
fn listed_on_time(plan: Plan) -> List<Text> {
  until = days_after(january(8), 90)
  after = plan_all(plan, Period { from: january(8), until }, january(8))
  expect preview.lines(plan.records, after, until, january(8))[1]
    == "0 unfinished pieces will be late."
  listed(after)
}

fn before_a_holiday(due: Int) -> List<Text> {
  plan = no_firings(weekdays_only, [
    bisqued(older_taller_mug(due)),
    Piece { ..bowl(), bisqued_on: january(7) },
  ])
  listed_on_time(with_calendar(plan, closing(13, 22)))
}

test "n doesn't wait past the last day that gets work out around a holiday" {
  bowl_alone: Text = "2: Glaze 1240°C Mon 25 Jan [2]"
  expect before_a_holiday(due: 18) == ["1: Glaze 1240°C Fri 8 Jan [1]", bowl_alone]
  expect before_a_holiday(due: 25) == ["1: Glaze 1240°C Tue 12 Jan [1]", bowl_alone]
  expect before_a_holiday(due: 29) == ["1: Glaze 1240°C Mon 25 Jan [1, 2]"]
}

test "a bisque doesn't wait until there's no time for the glaze firing" {
  in_february = Piece { ..bowl(), handed_in: days_after(january(31), 15) }
  expect listed_on_time(no_firings(weekdays_only, [older_taller_mug(due: 28), in_february])) == [
    "1: Bisque 1005°C Wed 20 Jan [1]",
    "2: Glaze 1240°C Tue 26 Jan [1]",
    "3: Bisque 1005°C Mon 15 Feb [2]",
    "4: Glaze 1240°C Fri 19 Feb [2]",
  ]
}

test "n can wait where an unfired firing has a place for the piece in time" {
  plan = no_firings(weekdays_only, [
    bisqued(older_taller_mug(due: 18)),
    Piece { ..bowl(), bisqued_on: january(7) },
  ])
  closed = with_calendar(plan, closing(14, 22))
  expect listed_on_time(changes.put_firing(closed, FiringId(1), glaze_on(11)))
    == ["1: Glaze 1240°C Mon 11 Jan [1]", "2: Glaze 1240°C Wed 13 Jan [2]"]
}

test "n stops waiting once the piece that it waited for has another firing" {
  coming = Piece { ..mug(), glaze: none, handed_in: january(12) }
  plan = no_firings(weekdays_only, [
    Piece { ..coming, bisque: Heat { low: 1001, high: 1060 }, handed_in: january(4) },
    coming,
  ])
  expect listed(after_n(changes.put_firing(plan, first_bisque, bisque_on(12))))
    == ["1: Bisque 1000°C Tue 12 Jan [2]", "2: Bisque 1030°C Thu 14 Jan [1]"]
}

test "a firing that's already there is filled in its turn, and the others go around it" {
  older = Piece { ..big_piece(), handed_in: days_after(january(1), -12) }
  waiting =
    changes.put_firing(no_firings(weekdays_only, [big_piece(), older]), first_bisque, bisque_on(12))
  plan = after_n(waiting)
  expect listed(plan) == [
    "2: Bisque 1005°C Fri 8 Jan [2]",
    "1: Bisque 1000°C Tue 12 Jan [1]",
    "3: Glaze 1240°C Thu 14 Jan [2]",
    "4: Glaze 1240°C Mon 18 Jan [1]",
  ]
  expect listed(changes.delete_firings_from(plan, first_bisque))
    == ["2: Bisque 1005°C Fri 8 Jan [2]"]
}

test "n fills a firing that's on a closed day" {
  plan = changes.put_firing(no_firings(weekdays_only, [mug()]), first_bisque, bisque_on(9))
  expect listed(after_n(plan))
    == ["1: Bisque 1000°C Sat 9 Jan [1]", "2: Glaze 1240°C Wed 13 Jan [1]"]
}

test "a firing that gains nothing is left just as it was" {
  var records = copy after_n(no_firings(weekdays_only, [mug()])).records
  records.pieces[PieceId(1)].bisque = Booking { firing: first_bisque, shelf: 3 }
  expect after_n(Plan.of(records)).records == records
}

test "a missed firing has to be dealt with first, if it holds pieces" {
  empty = changes.put_firing(no_firings(weekdays_only, [mug()]), first_bisque, bisque_on(4))
  expect listed(after_n(empty)).size == 3

  missed = changes.fill(empty, first_bisque)
  expect after_n(missed) fails Refusal.missed(first_bisque)
  expect listed(after_n(changes.set_fired(missed, first_bisque, true, january(8))))
    == ["1: Bisque 1000°C Mon 4 Jan [1]", "2: Glaze 1240°C Fri 8 Jan [1]"]
}
