// Today is Friday the 8th, and the studio is open on weekdays.
import random
import ./changes
import ./drawn
import ./kiln { Kiln }
import ./model { Model }
import ./putting_off
import ./samples {
  bisque_on, closing, dates, days_after, first_bisque, glaze_on, january, mug, new_year, no_firings,
  weekday_bisques, weekdays_only, with_calendar, with_firings,
}
import ./work { Piece }

const second = FiringId(2)

fn put_off(plan: Plan, id: FiringId = first_bisque) -> Plan {
  changes.put_off(plan, id, january(8))
}

test "later firings make way, and those that needn't move keep their dates" {
  once = put_off(weekday_bisques([11, 13, 18, 25]))
  expect dates(once) == ["Tue 12 Jan", "Thu 14 Jan", "Mon 18 Jan", "Mon 25 Jan"]
  expect dates(put_off(once)) == ["Wed 13 Jan", "Fri 15 Jan", "Mon 18 Jan", "Mon 25 Jan"]
  expect dates(put_off(put_off(once))) == ["Thu 14 Jan", "Mon 18 Jan", "Wed 20 Jan", "Mon 25 Jan"]
}

test "closed dates are passed over, and an earlier firing stays" {
  plan = with_calendar(weekday_bisques([8, 11]), closing(12, 15))
  expect dates(put_off(plan)) == ["Mon 11 Jan", "Mon 18 Jan"]
  expect dates(put_off(plan, second)) == ["Fri 8 Jan", "Mon 18 Jan"]
}

test "a firing whose day has passed comes to today, and leaves an earlier one that's missed" {
  plan = weekday_bisques([4, 6, 11])
  expect dates(put_off(plan)) == ["Fri 8 Jan", "Mon 11 Jan", "Wed 13 Jan"]
  expect dates(put_off(plan, second)) == ["Mon 4 Jan", "Fri 8 Jan", "Mon 11 Jan"]
}

test "a fired firing is passed over, and can't be put off itself" {
  plan = changes.set_fired(weekday_bisques([4, 7, 11]), second, true, january(8))
  expect dates(put_off(plan)) == ["Mon 11 Jan", "Thu 7 Jan", "Wed 13 Jan"]
  expect put_off(plan, second) fails Refusal.fired(second)
}

test "a firing that makes way passes over a fired one" {
  // Only a clock that was put back leaves a fired firing in the future.
  plan = changes.set_fired(weekday_bisques([11, 13, 15]), FiringId(3), true, january(15))
  expect dates(put_off(plan)) == ["Tue 12 Jan", "Mon 18 Jan", "Fri 15 Jan"]
}

test "a glaze firing moves to leave its pieces time for glazing, and pushes the next one" {
  firings = [bisque_on(11), glaze_on(15), bisque_on(18)]
  expect dates(put_off(with_firings(no_firings(weekdays_only, [mug()]), firings)))
    == ["Tue 12 Jan", "Mon 18 Jan", "Wed 20 Jan"]
  expect dates(put_off(with_firings(no_firings(weekdays_only, []), firings)))
    == ["Tue 12 Jan", "Fri 15 Jan", "Mon 18 Jan"]
}

test "a glaze firing moves for its bisque even if the firing between them stays" {
  plan =
    with_firings(no_firings(weekdays_only, [mug()]), [bisque_on(11), bisque_on(14), glaze_on(18)])
  slow = changes.set_kiln(plan, Kiln { ..plan.records.kiln, glazing_days: 3 })
  expect dates(put_off(slow)) == ["Tue 12 Jan", "Thu 14 Jan", "Tue 19 Jan"]
}

test "a glaze firing moves for a bisque that only moved to make way" {
  plan = no_firings(weekdays_only, [Piece { ..mug(), handed_in: january(12) }])
  expect dates(put_off(with_firings(plan, [bisque_on(11), bisque_on(13), glaze_on(19)])))
    == ["Tue 12 Jan", "Thu 14 Jan", "Wed 20 Jan"]
}

fn in_last_december(days: [Int]) -> Plan {
  with_firings(
    no_firings(weekdays_only, []),
    days.map(day => {
      Firing { ..bisque_on(1), date: Date.of(9999, 12, day) else panic("December has no such day") }
    }),
  )
}

test "no firing is put off past the last date that there is" {
  expect dates(put_off(in_last_december([28, 30]))) == ["Wed 29 Dec", "Fri 31 Dec"]
  expect put_off(in_last_december([29, 31]), each(first_bisque, second)) fails Refusal.no_dates_left
}

test "on any day, putting firings off again and again does as the model does" (seed: u64) {
  var rng = random.new(seed), plan = drawn.plan(edit rng)
  plan = drawn.with_some_fired(edit rng, plan)
  today = days_after(new_year, rng.between(-10, 20))
  for _ in 0..8 {
    id = rng.choice(plan.loads.keys()) else return
    (was, before) = (plan, Model.of(plan))
    var expected = copy before
    expected.put_off(id, today)
    plan = changes.put_off(plan, id, today)
    expect Model.of(plan) == expected
    expect putting_off.report(was, plan, id, today).newly_late
      == before.pieces.count((number, piece) => {
        before.finish(number, today).out <= piece.due < expected.finish(number, today).out
      })
  }
}
