// Today is Friday the 8th, and the studio is open on weekdays.
import random
import ./changes
import ./drawn
import ./model { Model, written }
import ./planning { Period }
import ./samples {
  bisque_on, bisqued, closing, days_after, first_bisque, glaze_on, january, mug, new_year,
  no_firings, weekdays_only, with_calendar,
}
import ./students
import ./work { Piece }

fn shown(plan: Plan, from: Date = january(8), until: Date = january(31)) -> Text {
  after = planning.plan_all(plan, Period { from, until }, january(8))
  lines(plan.records, after, until, january(8)).join("\n")
}

fn late_mug_and_slab() -> Plan {
  slab = Piece { ..mug(), name: "Slab", width: 600, depth: 600, height: 100 }
  no_firings(weekdays_only, [Piece { ..mug(), due: january(14) }, slab])
}

test "the firings come between the totals and the lists" {
  expect shown(late_mug_and_slab()) == """
    2 new firings. The last one listed comes out on Fri 15 Jan.
    1 unfinished piece will be late.

    New firing 1: Bisque 1005°C, Fri 8 Jan, out on Mon 11 Jan, gains 1:
      #1
    New firing 2: Glaze 1240°C, Wed 13 Jan, out on Fri 15 Jan, gains 1:
      #1

    Late:
      #1 Mug, Ana: due Thu 14 Jan

    Still without a firing:
      #2 Slab, Ana: too big
    """
}

test "a piece that the period is too short for is listed with its last day" {
  expect shown(late_mug_and_slab(), until: january(12)).ends_with("""
      #1 Mug, Ana: due Thu 14 Jan

    Still without a firing:
      #1 Mug, Ana: no firing by Tue 12 Jan
      #2 Slab, Ana: too big
    """)
}

test "the last day out counts closed days" {
  plan = no_firings(weekdays_only, [mug()])
  expect shown(plan, from: january(9)).contains("listed comes out on Mon 18 Jan.\n0 unfinished")
  expect shown(with_calendar(plan, closing(11, 15))).contains("listed comes out on Fri 22 Jan.")
  last = Date.of(9999, 12, 31) else panic("that's a date")
  expect shown(plan, last, last).contains("listed comes out after the year 9999.")
}

test "a firing that was there is listed with just what it gains, if it gains anything" {
  var plan =
    changes.put_firing(no_firings(weekdays_only, [bisqued(mug())]), FiringId(1), glaze_on(8))
  plan = changes.put_firing(changes.fill(plan, FiringId(1)), FiringId(2), bisque_on(20))
  expect shown(changes.put_piece(plan, PieceId(2), bisqued(mug()))) == """
    0 new firings. The last one listed comes out on Mon 11 Jan.
    0 unfinished pieces will be late.

    Firing 1: Glaze 1240°C, Fri 8 Jan, out on Mon 11 Jan, gains 1:
      #2
    """
}

test "with nothing to add there are still the lists, which leave out finished work" {
  finished = Piece { ..mug(), glaze: none, due: january(5) }
  var plan = changes.put_firing(no_firings(weekdays_only, [finished]), first_bisque, bisque_on(4))
  plan = changes.set_fired(changes.fill(plan, first_bisque), first_bisque, true, january(8))
  plan = changes.put_piece(plan, PieceId(2), Piece { ..mug(), clay_limit: 1100, due: january(9) })
  expect shown(plan) == """
    There's nothing to add.
    1 unfinished piece will be late.

    Late:
      #2 Mug, Ana: due Sat 9 Jan

    Still without a firing:
      #2 Mug, Ana: can't fire
    """
}

// Returns the lines from this heading to the next blank one.
fn section(all: [Text], heading: Str) -> List<Text> {
  below = all[(all.find(heading) else return []) + 1..]
  copy below[..below.find("") else below.size]
}

fn expected_reason(model: Model, id: PieceId, until: Date) -> Text? {
  piece = model.pieces[id]
  has_bisque = piece.bisqued_on is not none or model.firing_with(id, :bisque) is not none
  if has_bisque and (piece.glaze is none or model.firing_with(id, :glaze) is not none) {
    return none
  }

  model.obstacle(id) else "no firing by {written(until)}"
}

test "any preview has each new place, each late piece and each that lacks a firing" (seed: u64) {
  var rng = random.new(seed)
  (plan, today, until) =
    (drawn.plan(edit rng), days_after(new_year, -6), days_after(new_year, rng.between(-6, 30)))
  now = planning.plan_all(plan, Period { from: today, until }, today)
  (before, after) = (Model.of(plan), Model.of(now))
  all = lines(plan.records, now, until, today)
  listed = students.lines(now, "", today)

  var late = List<Text>(), lacking = List<Text>(), places = 0
  for id, piece in after.pieces {
    name = "  #{id} {piece.name}, {piece.student}"
    last = after.firing_with(id, if piece.glaze is none { :bisque } else { :glaze })
    is_finished = last is some(number) and after.firings[number].is_fired
    if not is_finished
        and listed.any(line => line.starts_with("  #{id} ") and line.ends_with("(LATE)")) {
      late.push("{name}: due {written(piece.due)}")
    }

    if expected_reason(after, id, until) is some(reason) { lacking.push("{name}: {reason}") }
    for kind in work.Kind.all {
      if before.firing_with(id, kind) is none and after.firing_with(id, kind) is some(number) {
        at = all.find_where(line => line.lower_ascii().contains("firing {number}: "))
          else panic("it isn't listed")
        below = all[at + 1..]
        numbers = below[..below.find_where(line => not line.starts_with("  #")) else below.size]
        expect numbers.any(line => line.words().has("#{id}"))
        places += 1
      }
    }
  }

  expect section(all, "Late:") == late and all[1].starts_with("{late.size} ")
  expect section(all, "Still without a firing:") == lacking
  expect all.filter(line => not line.contains(":")).sum(line => line.count("#")) == places
}
