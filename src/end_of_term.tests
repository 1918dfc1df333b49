// Plans drawn terms in one go, and compares them with a plain planner that's written from NOTES.md.
// The two share only the filling.
import random { Rng }
import time { Date }
import ./changes
import ./drawn { one_of }
import ./filling { fill_fairly, mixed_work }
import ./kiln { Kiln }
import ./model { Model, suits }
import ./plan { Plan, Refusal }
import ./planning { Period }
import ./records { Entry, Records }
import ./rows { PieceId }
import ./samples { days_after, january, new_year, no_firings, weekdays_only }
import ./work { Firing, Heat, Kind, Piece }

fn has_say(model: Model, id: PieceId) -> Bool { model.can_fire(id) and model.fits_alone(id) }

fn is_ready(model: Model, id: PieceId, kind: Kind, date: Date) -> Bool {
  piece = model.pieces[id]
  if not model.lacks(id, kind) or date < piece.handed_in { return false }
  if kind is :bisque { return true }
  out = if piece.bisqued_on is some(start) {
    model.out_after(start)
  } else {
    model.out_on(model.firings[model.firing_with(id, :bisque) else return false])
  }

  model.leaves_time_to_glaze(out, date)
}

fn temperature_for(piece: Piece, kind: Kind, ready: [Piece]) -> Int {
  suited = List.filled_by(2001, degree => degree).filter(degree => suits(piece, kind, degree))
  votes = suited.map(degree => ready.count(other => suits(other, kind, degree)))
  var run = List<Int>()
  for at, degree in suited {
    if votes[at] == votes.max() and (run.is_empty() or run.has(degree - 1)) { run.push(degree) }
  }

  run[(run.size - 1) / 2]
}

fn is_urgent(model: Model, id: PieceId, date: Date, today: Date) -> Bool {
  due = model.pieces[id].due
  due <= days_after(date, 7) or due < model.finish(id, today, not_before: days_after(date, 1)).out
}

fn with_proposal(plan: Plan, date: Date, today: Date) -> Plan {
  model = Model.of(plan)
  counted = model.pieces.keys()
    .filter(id => has_say(model, id))
    .sorted_by(id => { (model.pieces[id].handed_in, model.pieces[id].due, Int(id)) })

  var urgent = List<Plan>()
  for proposer in counted {
    kind = Kind.all.first_where(each => is_ready(model, proposer, each, date)) else continue
    ready = counted.filter(id => is_ready(model, id, kind, date))
    temperature = temperature_for(model.pieces[proposer], kind, ready.map(id => model.pieces[id]))
    number = changes.next_firing_id(plan)
    empty = changes.put_firing(plan, number, Firing { kind, temperature, date })
    proposal = changes.fill(empty, number)
    after = Model.of(proposal)
    held = counted.filter(id => after.firing_with(id, kind) == number)
    suited = counted.filter(id => suits(model.pieces[id], kind, temperature))
    is_early = suited.all(id => held.has(id) or not ready.has(id))
      and suited.any(
        id => model.lacks(id, kind) and not ready.has(id) and after.has_place(number, id)
      )
    if not is_early { return proposal }
    if held.any(id => is_urgent(model, id, date, today)) { urgent.push(proposal) }
  }

  urgent.first() else plan
}

fn planned_plainly(take plan: Plan, period: Period, today: Date) -> Plan {
  for date in period.from.through(period.until) {
    model = Model.of(plan)
    unfired = model.firings.keys().filter(id => not model.firings[id].is_fired)
    if unfired.first_where(id => model.firings[id].date == date) is some(id) {
      plan = changes.fill(plan, id)
    } else if model.is_free(date) {
      plan = with_proposal(plan, date, today)
    }
  }

  plan
}

// Each old firing is as it was, with its shelves in their order, and each new one holds work.
fn expect_only_additions(before: Model, after: Model) {
  expect after.pieces == before.pieces and after.kiln == before.kiln
  for id, firing in before.firings {
    had = Set.of(before.shelves[id].flat_map(shelf => shelf.keys()))
    kept = after.shelves[id].map(shelf => shelf.intersection(had))
    expect after.firings[id] == firing
    expect kept.filter(shelf => not shelf.is_empty()) == before.shelves[id]
  }

  for id, firing in after.firings {
    expect before.firings.has(id) or (after.is_open(firing.date) and after.shelves[id].size > 0)
  }
}

test "any term is planned as the plain planner would, and only gains" (seed: u64) {
  set_time_limit(120s)
  var rng = random.new(seed)
  plan = drawn.plan(edit rng)
  (before, today) = (Model.of(plan), days_after(new_year, rng.between(-12, 4)))
  from = days_after(today, one_of(edit rng, [0, 0, 1, 6]))
  period = Period { from, until: days_after(from, rng.between(0, 40)) }
  missed = before.firings.keys().filter(id => {
    firing = before.firings[id]
    not firing.is_fired and before.out_on(firing) < today and before.shelves[id].size > 0
  })

  if missed.min_by(id => before.firings[id].date) is some(first) {
    _ = planning.plan_all(plan, period, today) catch refusal {
      expect refusal == Refusal.missed(first)
      return
    }

    panic("it wasn't refused")
  }

  after = Model.of(planning.plan_all(plan, period, today))
  expect after == Model.of(planned_plainly(plan, period, today))
  expect after.keeps_the_rules()
  expect_only_additions(before, after)
}

// A few pieces come in over some weeks, so that there's often a fuller load to wait for. Some
// firings were planned by hand.
fn quiet_term(edit rng: Rng) -> Plan {
  kiln = Kiln {
    ..Kiln.standard(),
    glazing_days: rng.between(1, 6),
    calendar: drawn.calendar(edit rng),
  }

  var records = Records { kiln }
  for number in 1..=rng.between(2, 6) {
    handed_in = days_after(new_year, rng.between(-20, 30))
    due = days_after(handed_in, rng.between(5, 40))
    records.pieces[PieceId(number)] = Entry {
      piece: Piece { ..drawn.piece(edit rng), handed_in, due },
    }
  }

  var plan = Plan.of(records)
  for _ in 0..rng.below(8) {
    firing =
      drawn.firing(edit rng, one_of(edit rng, Kind.all), days_after(new_year, rng.between(0, 40)))
    plan = changes.put_firing(plan, changes.next_firing_id(plan), firing) catch _ { continue }
  }

  plan
}

const quiet_period = Period { from: new_year, until: days_after(new_year, 50) }

test "the kiln is never idle on the last day that would get a ready piece out on time" (seed: u64) {
  set_time_limit(120s)
  var rng = random.new(seed)
  (plan, today) = (quiet_term(edit rng), quiet_period.from)
  after = Model.of(planning.plan_all(plan, quiet_period, today))
  var so_far = Model { ..Model.of(plan), reserved: after.reserved }
  for date in today.through(quiet_period.until) {
    for id, firing in after.firings {
      if firing.date == date {
        (so_far.firings[id], so_far.shelves[id]) = (firing, after.shelves[id])
      }
    }

    if not so_far.is_free(date) { continue }
    for id, piece in so_far.pieces {
      if has_say(so_far, id) and Kind.all.any(kind => is_ready(so_far, id, kind, date)) {
        (if_fired, if_left) =
          (so_far.finish(id, today, date), so_far.finish(id, today, days_after(date, 1)))
        expect not if_fired.out <= piece.due < if_left.out
      }
    }
  }
}

test "a quiet term is hurried no more than the plain planner would" (seed: u64) {
  set_time_limit(120s)
  var rng = random.new(seed)
  (plan, today) = (quiet_term(edit rng), quiet_period.from)
  expect Model.of(planning.plan_all(plan, quiet_period, today))
    == Model.of(planned_plainly(plan, quiet_period, today))
}

fn end_of_term(edit rng: Rng) -> List<Piece> {
  mixed_work(edit rng, 200).map(piece => {
    glaze: Heat? = match rng.below(100) {
      0..=74 => Heat { low: 1220, high: 1260 }
      75..=86 => Heat { low: 1040, high: 1100 }
      87..=94 => Heat { low: 1270, high: 1280 }
      else => none
    }

    handed_in = days_after(january(8), -rng.between(0, 21))
    Piece { ..piece, glaze, handed_in, due: days_after(january(8), one_of(edit rng, [21, 28, 35])) }
  })
}

test "200 pieces get all their firings, filled fairly, in at most 17 on average" {
  set_time_limit(120s)
  var rng = random.new(1), firing_count = 0
  period = Period { from: january(8), until: days_after(january(8), 90) }
  for _ in 0..40 {
    var plan = no_firings(weekdays_only, end_of_term(edit rng))
    records = planning.plan_all(plan, period, january(8)).records
    firing_count += records.firings.size
    expect records.pieces.all((_, entry) => {
      entry.bisque is not none and (entry.glaze is none) == (entry.piece.glaze is none)
    })

    // Filling the same firings one at a time comes to the same plan.
    for id in records.firings_by_date() {
      plan = fill_fairly(changes.put_firing(plan, id, records.firings[id]), id)
    }

    expect plan.records == records
  }

  expect firing_count <= 17 * 40
}
