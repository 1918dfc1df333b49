// Which work is marked late, and which has a ready date. Today is Friday the 8th, and the studio is
// open on weekdays.
import random
import time { Date }
import ./calendar { Calendar }
import ./changes
import ./drawn
import ./driver { Driver, clear_field }
import ./model { Finish, Model }
import ./plan { Plan }
import ./queue
import ./records { FiringId }
import ./rows { PieceId }
import ./samples {
  bisque_on, bisqued, days_after, first_bisque, first_glaze, glaze_on, in_first_bisque, january,
  mug, new_year, no_firings, older_taller_mug, students_list, three_empty_firings, unglazed,
  weekday_bisques, weekdays_only, with_calendar, with_firings,
}
import ./shelving
import ./students
import ./work { Firing, Kind, Piece }

fn is_first_late(plan: Plan, today: Int) -> Bool { is_late(plan, PieceId(1), january(today)) }

// The studio is open every day in this test and the next.
test "a piece is ready when its last firing is unloaded" {
  in_bisque = in_first_bisque([Piece { ..mug(), due: january(17) }])
  in_both = changes.fill(in_bisque, first_glaze)
  expect ready_on(in_bisque, PieceId(1), january(8)) is none
  expect ready_on(in_both, PieceId(1), january(8)) == january(17)
  expect not is_first_late(in_both, 13) and is_first_late(in_both, 30)
  bisqued = changes.set_fired(in_both, first_bisque, true, january(11))
  expect not is_first_late(bisqued, 17) and is_first_late(bisqued, 18)
  expect not is_first_late(changes.set_fired(bisqued, first_glaze, true, january(15)), 30)
  expect is_first_late(in_first_bisque([Piece { ..mug(), glaze: none, due: january(12) }]), 8)
}

test "a waiting piece is late as soon as there's no time for its firings" {
  waiting = three_empty_firings([mug()])
  expect not is_first_late(waiting, 23) and is_first_late(waiting, 24)
  bisqued = changes.set_fired(changes.fill(waiting, first_bisque), first_bisque, true, january(11))
  expect not is_first_late(bisqued, 27) and is_first_late(bisqued, 28)
}

fn with_waiting(plan: Plan, piece: Piece) -> Plan {
  changes.put_piece(plan, changes.next_piece_id(plan), piece)
}

// The outline and the students' list have to agree.
fn is_marked_late(plan: Plan, number: Int = 1) -> Bool {
  var driver = Driver(plan, (78, 40))
  is_late =
    driver.screen().lines().any(line => line.contains("#{number} ") and line.contains("late"))
  driver.press("s")
  is_listed_late =
    driver.screen().lines().any(line => line.contains("#{number} ") and line.contains("LATE"))
  expect is_listed_late == is_late
  is_late
}

test "waiting work is late if the kiln is cooling until it's too late" {
  cooling = changes.set_fired(weekday_bisques([8]), first_bisque, true, january(8))
  expect is_marked_late(with_waiting(cooling, unglazed(older_taller_mug(due: each(11, 12)))))
  expect not is_marked_late(with_waiting(cooling, unglazed(older_taller_mug(due: 13))))
}

fn is_late_beside(firing: Firing) -> Bool {
  is_marked_late(
    with_waiting(
      with_firings(no_firings(weekdays_only, []), [firing]),
      bisqued(older_taller_mug(due: 11)),
    )
  )
}

test "an unfired firing is a way out for work that it suits, and in the way of the rest" {
  expect not is_late_beside(glaze_on(8))
  expect is_late_beside(each(Firing { ..glaze_on(8), temperature: 1060 }, bisque_on(8)))
}

test "work that a short period leaves out is counted, unless a firing has a place for it" {
  urn = Piece { ..unglazed(older_taller_mug(due: 12)), width: 450, depth: 450, height: 600 }
  var driver = Driver(no_firings(weekdays_only, [urn, urn, urn, urn]), (78, 40))
  driver.press("n\t{clear_field}2027-01-12\r")
  some(:preview(preview)) = copy driver.app.dialog else panic("there's a preview")
  expect preview.lines[1..13] == [
    "3 unfinished pieces will be late.",
    "",
    "New firing 1: Bisque 1005°C, Fri 8 Jan, out on Mon 11 Jan, gains 1:",
    "  #1",
    "New firing 2: Bisque 1005°C, Mon 11 Jan, out on Wed 13 Jan, gains 1:",
    "  #2",
    "",
    "Late:",
    "  #2 Mug, Ana: due Tue 12 Jan",
    "  #3 Mug, Ana: due Tue 12 Jan",
    "  #4 Mug, Ana: due Tue 12 Jan",
    "",
  ]

  driver.press("\r")
  bead = Piece { ..unglazed(older_taller_mug(due: 12)), width: 40, depth: 40, height: 20 }
  plan = with_waiting(with_waiting(driver.app.plan, unglazed(older_taller_mug(due: 12))), bead)
  expect is_marked_late(plan, 5) and not is_marked_late(plan, 6)
}

// The mug's bisque on Monday was missed, and Thursday's firing has the kiln until the 11th.
fn behind_a_fired_one(due: Int, glaze_day: Int = 13) -> Plan {
  plan = with_firings(weekday_bisques([4, 7], [older_taller_mug(due)]), [glaze_on(glaze_day)])
  changes.set_fired(plan, FiringId(2), true, january(8))
}

fn mugs_line(plan: Plan) -> Text { students_list(plan).lines()[1] }

test "there's no ready date if a missed bisque can't have the kiln in time for the glazing" {
  expect mugs_line(behind_a_fired_one(due: 15)) == "  #1 Mug: due Fri 15 Jan (LATE)"
  expect is_marked_late(behind_a_fired_one(due: 15))
  expect mugs_line(behind_a_fired_one(due: 18)) == "  #1 Mug: due Mon 18 Jan"
  expect mugs_line(behind_a_fired_one(due: 18, glaze_day: 15))
    == "  #1 Mug: due Mon 18 Jan, ready Mon 18 Jan"
}

test "putting a missed bisque off gives a ready date again, and makes nothing more late" {
  var driver = Driver(behind_a_fired_one(due: 15))
  driver.press(">")
  expect driver.app.notice.text
    == "Now on Mon 11 Jan. 1 other firing moved. No more pieces are late."
  expect mugs_line(driver.app.plan) == "  #1 Mug: due Fri 15 Jan, ready Mon 18 Jan (LATE)"
}

test "work in a missed firing is judged as if no unfired firing were in its way, until >" {
  plan = with_firings(weekday_bisques([4, 8, 11], [older_taller_mug(due: 15)]), [glaze_on(13)])
  expect mugs_line(plan) == "  #1 Mug: due Fri 15 Jan, ready Fri 15 Jan"
    and not is_marked_late(plan)

  var driver = Driver(plan)
  expect driver.side_panel().contains("Its day has passed. Mark it fired, or edit its date.")
  driver.press(">")
  expect driver.app.notice.text == "Now on Fri 8 Jan. 3 other firings moved. 1 more piece is late."
  expect mugs_line(driver.app.plan) == "  #1 Mug: due Fri 15 Jan, ready Mon 18 Jan (LATE)"
  driver.press("d")
  expect driver.side_panel() == "Fri 8 Jan 2027 This firing has been fired."
}

test "a piece's last firing waits for the kiln, if it was missed" {
  (piece, firing) =
    each((unglazed(older_taller_mug()), bisque_on(4)), (bisqued(older_taller_mug(29)), glaze_on(4)))
  due = each(12, 13)
  plan = with_firings(no_firings(weekdays_only, [Piece { ..piece, due: january(due) }]), [
    firing,
    bisque_on(7),
  ])
  expect is_marked_late(changes.set_fired(plan, FiringId(2), true, january(8))) == (due == 12)
}

test "a missed firing that has no date left to go to is late" {
  last = Date { year: 9999, month: 12, day: 31 }
  plan = weekday_bisques([4], [Piece { ..unglazed(older_taller_mug()), due: last }])
  closed = with_calendar(plan, Calendar { ..weekdays_only, closed: Set.of([last]) })
  expect students.lines(closed, "", last)[1] == "  #1 Mug: due Fri 31 Dec (LATE)"
}

// Tries what the technician would on this day: m to any place in its firing, or in a new one.
fn booked_on(take plan: Plan, id: PieceId, kind: Kind, date: Date) -> Plan? {
  firings = copy plan.records.firings
  number = firings.keys()
      .first_where(each => firings[each].date == date and not firings[each].is_fired)
    else changes.next_firing_id(plan)
  if not firings.has(number) {
    if not Model.of(plan).is_open(date) { return none }
    temperature = (try work.suited_heat(plan.records.pieces[id].piece, kind)).low
    plan = changes.put_firing(plan, number, Firing { kind, temperature, date }) catch _ {
      return none
    }
  }

  if plan.records.firings[number].kind != kind { return none }
  for slot in shelving.slots(plan.records.groups(number).size) {
    return changes.move_piece(plan, id, number, slot) catch _ { continue }
  }

  none
}

// Books each firing that the piece lacks on the first day that's accepted, and returns its day out.
fn soonest_by_hand(take plan: Plan, id: PieceId, today: Date) -> Date {
  var date = today
  for kind in Kind.all {
    while queue.lacks(plan.records.pieces[id], kind) {
      if booked_on(plan, id, kind, date) is some(booked) { plan = booked }
      date = days_after(date, 1)
    }
  }

  ready_on(plan, id, today) else panic("it has its firings")
}

// The piece is on time if it's due on the day `out`, and late if it's due a day sooner.
fn expect_late_just_before(plan: Plan, id: PieceId, today: Date, out: Date) {
  for due in [days_after(out, -1), out] {
    edited = changes.put_piece(plan, id, Piece { ..plan.records.pieces[id].piece, due })
    expect is_late(edited, id, today) == (due < out)
  }
}

test "any waiting piece is late just if no firing or move by hand gets it out in time" (seed: u64) {
  set_time_limit(120s)
  var rng = random.new(seed)
  plan = drawn.plan(edit rng)
  (model, today) = (Model.of(plan), days_after(new_year, rng.between(-12, 8)))
  waiting = model.pieces.keys().filter(id => {
    entry = plan.records.pieces[id]
    bisque = plan.records.firing_for(entry, :bisque)
    is_missed = bisque is some(firing) and not firing.is_fired and model.out_on(firing) < today
    Kind.all.any(kind => queue.lacks(entry, kind))
      and not is_missed
      and model.can_fire(id)
      and model.fits_alone(id)
  })

  for id in rng.sample(waiting, min(waiting.size, 6)) {
    expect_late_just_before(plan, id, today, soonest_by_hand(plan, id, today))
  }
}

test "any piece's ready date and late mark allow for where > would put a missed firing" (
  seed: u64,
) {
  set_time_limit(120s)
  var rng = random.new(seed), plan = drawn.plan(edit rng)
  plan = drawn.with_some_fired(edit rng, plan)

  // The last firing that was fired may still be cooling.
  latest = plan.records.firings
    .filter_map((_, firing) => if firing.is_fired { firing.date } else { none })
    .max()
  (model, today) = (Model.of(plan), days_after(latest else january(8), rng.below(3)))
  for id in rng.sample(model.pieces.keys(), min(model.pieces.size, 20)) {
    Finish { out, has_ready_date } = model.finish(id, today)
    ready: Date? = if has_ready_date { out } else { none }
    expect ready_on(plan, id, today) == ready
    expect_late_just_before(plan, id, today, out)
  }
}
