// How closed days move a plan's dates. Today is Friday the 8th.
import ./calendar { Calendar, always_open }
import ./changes
import ./form
import ./kiln { Kiln }
import ./lateness
import ./plan { Plan, Refusal }
import ./records { FiringId }
import ./rows { PieceId }
import ./samples {
  bisque_on, closing, days_after, first_bisque, first_glaze, glaze_on, january, mug, no_firings,
  opened, students_list, weekday_bisques, weekdays_only, with_calendar, with_firings,
}
import ./storage
import ./work { Piece }

const one = PieceId(1)

fn mug_in_bisque(day: Int) -> Plan { weekday_bisques([day], [mug()]) }

test "Friday's firing comes out on Monday, and has the kiln until then" {
  plan = mug_in_bisque(8)
  expect students_list(plan).contains("planned for Fri 8 Jan, out on Mon 11 Jan")
  expect students_list(plan, 11).contains("out on Mon 11 Jan")
    and students_list(plan, 12).contains("not yet fired")
  expect changes.put_firing(plan, FiringId(2), bisque_on(10)) fails Refusal.overlap(_, _)
}

test "a new firing is offered on the first open day that the kiln is free" {
  expect form.new_firing(mug_in_bisque(8), :bisque, january(8)).texts[:date] == "2027-01-11"
  expect form.new_firing(no_firings(weekdays_only, []), :glaze, january(9)).texts[:date]
    == "2027-01-11"
}

test "the days to glaze are open days, and a closure that takes one away is refused" {
  too_soon = with_firings(mug_in_bisque(8), [glaze_on(12)])
  expect changes.joining_problem(too_soon, one, first_glaze) == :no_time_to_glaze(1)

  plan = with_firings(mug_in_bisque(8), [glaze_on(13)])
  expect students_list(plan).contains("ready Fri 15 Jan")
  expect with_calendar(plan, closing(12, 12)) fails Refusal.piece(_, :no_time_to_glaze(1))
  expect students_list(with_calendar(plan, closing(15, 15))).contains("ready Mon 18 Jan")
}

test "a piece that came bisque fired has its open days to be glazed" {
  plan = with_firings(no_firings(weekdays_only, [Piece { ..mug(), bisqued_on: january(6) }]), [
    glaze_on(11),
  ])
  expect changes.joining_problem(plan, one, FiringId(1)) == :no_time_to_glaze(1)
}

test "a fired firing keeps its day of unloading when the open days change" {
  fired = changes.set_fired(mug_in_bisque(8), first_bisque, true, january(8))
  plan = with_calendar(fired, each(always_open, closing(11, 15)))
  expect students_list(each(plan, opened(storage.encode(plan)))).contains("out on Mon 11 Jan")
}

test "a fired firing keeps its day of unloading after the longest wait that there can be" {
  // It's cool on a Saturday, and the next 366 Fridays are closed.
  closed = Set.of(List.filled_by(366, week => days_after(january(8), 371 + 7 * week)))
  calendar = Calendar { weekdays: Set.of([:friday]), closed }
  plan = changes.set_kiln(mug_in_bisque(8), Kiln { ..Kiln.standard(), firing_days: 365, calendar })
  saved = storage.encode(changes.set_fired(plan, first_bisque, true, january(8)))
  expect opened(saved).records.firings[first_bisque].days_taken == 2933
}

test "a waiting piece is late if the open days leave it no time" {
  plan = no_firings(weekdays_only, [Piece { ..mug(), due: january(14) }])
  expect lateness.is_late(plan, one, january(8))
  expect not lateness.is_late(with_calendar(plan, always_open), one, january(8))
}

test "a firing on a closed day is allowed, and its work is ready when it comes out" {
  plan = with_firings(mug_in_bisque(12), [glaze_on(16)])
  expect students_list(plan).contains("ready Mon 18 Jan")
    and students_list(plan).contains("planned for Sat 16 Jan, out on Mon 18 Jan")
}
