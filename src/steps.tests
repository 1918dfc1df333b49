// Takes drawn steps of every kind, in the planner and in a plain model of it.
import json
import random { Rng }
import time { Date }
import ./changes
import ./drawn { one_of }
import ./kiln { Kiln }
import ./model { Model, is_no_larger }
import ./outline
import ./plan { Plan }
import ./records { FiringId, Records }
import ./rows { PieceId }
import ./samples { days_after, first_bisque, january, mug, new_year, three_empty_firings }
import ./shelving { Slot }
import ./storage
import ./work { DaysTaken, Firing, Kind, Piece }

type Step =
  | set_kiln(Kiln)
  | put_piece(PieceId, Piece)
  | delete_piece(PieceId)
  | put_firing(FiringId, Firing)
  | put_off(FiringId)
  | delete_firing(FiringId)
  | delete_from(FiringId)
  | set_fired(FiringId, Bool)
  | move(PieceId, FiringId, Slot)
  | take_out(PieceId, Kind)
  | swap(FiringId, Size, Size)
  | fill(FiringId)

fn draw_step(edit rng: Rng, plan: Plan) -> Step {
  kind = one_of(edit rng, Kind.all)
  date = days_after(new_year, rng.between(-8, 24))
  height = rng.between(10, 400)
  add_piece = Step.put_piece(changes.next_piece_id(plan), drawn.piece(edit rng))
  add_firing = Step.put_firing(changes.next_firing_id(plan), drawn.firing(edit rng, kind, date))
  id = rng.choice(plan.records.firings.keys()) else return add_firing
  (firing, shelves) = (plan.records.firings[id], plan.records.groups(id).size)

  // Most pieces don't suit a given firing, so favor those that do.
  pieces = plan.records.pieces.keys()
  suited = pieces.filter(each => changes.joining_problem(plan, each, id) is none)
  piece = rng.choice(if rng.chance(0.7) { suited } else { pieces }) else return add_piece
  match rng.below(35) {
    0..=1 => add_piece
    2..=3 if shelves > 1 => :swap(id, rng.below(shelves - 1), shelves - 1)
    4..=5 => add_firing
    6 => :set_kiln(drawn.kiln(edit rng))
    7 => :put_piece(piece, drawn.piece(edit rng))
    8 => :put_firing(id, drawn.firing(edit rng, firing.kind, date))
    9 => :delete_piece(piece)
    10 => :delete_firing(id)
    11..=12 => :set_fired(id, not firing.is_fired)
    13..=14 => :take_out(piece, kind)
    15..=16 => :fill(id)
    17..=18 if shelves > 0 => :swap(id, rng.below(shelves), rng.below(shelves))
    19 => :set_kiln(Kiln { ..plan.records.kiln, firing_days: rng.between(1, 4) })
    20..=22 => :put_piece(piece, drawn.smaller(edit rng, plan.records.pieces[piece].piece))
    23 => :set_kiln(Kiln { ..plan.records.kiln, calendar: drawn.calendar(edit rng) })
    24 if rng.chance(0.3) => :delete_from(id)
    30..=32 => :put_off(id)
    33 => :put_piece(piece, Piece { ..plan.records.pieces[piece].piece, height })
    34 if not firing.is_fired => :put_firing(id, Firing { ..firing, date })
    else => :move(piece, id, one_of(edit rng, shelving.slots(shelves)))
  }
}

fn carried_out(plan: Plan, step: Step, today: Date) -> Plan {
  match step {
    :set_kiln(kiln) => changes.set_kiln(plan, kiln)
    :put_piece(id, piece) => changes.put_piece(plan, id, piece)
    :delete_piece(id) => changes.delete_piece(plan, id)
    :put_firing(id, firing) => changes.put_firing(plan, id, firing)
    :put_off(id) => changes.put_off(plan, id, today)
    :delete_firing(id) => changes.delete_firing(plan, id)
    :delete_from(id) => changes.delete_firings_from(plan, id)
    :set_fired(id, is_fired) => changes.set_fired(plan, id, is_fired, today)
    :move(id, firing, slot) => changes.move_piece(plan, id, firing, slot)
    :take_out(id, kind) => changes.take_out(plan, id, kind)
    :swap(firing, a, b) => changes.swap_shelves(plan, firing, a, b)
    :fill(firing) => changes.fill(plan, firing)
  }
}

// Returns none if the step should be refused.
fn modeled(take model: Model, step: Step, today: Date) -> Model? {
  if firings_opened(model, step)
      .any(id => id is some(it) and model.firings.get(it)?.is_fired == true) {
    return none
  }

  match step {
    :set_kiln(kiln) => model.kiln = kiln
    // A piece that's no larger is judged as if it still had its old size.
    :put_piece(id, piece) if model.pieces.get(id) is some(was) and is_no_larger(piece, was) => {
      model.pieces[id] = Piece { ..piece, width: was.width, depth: was.depth, height: was.height }
      if not model.keeps_the_rules() { return none }
      model.pieces[id] = piece
      return model
    }
    :put_piece(id, piece) => model.pieces[id] = piece
    :delete_piece(id) => {
      for kind in Kind.all { model.take_out(id, kind) }
      _ = model.pieces.swap_remove(id)
    }
    :put_firing(id, firing) => {
      model.firings[id] = firing
      if not model.shelves.has(id) { model.shelves[id] = [] }
    }
    // There's always a day to go to, so this is never refused for breaking a rule.
    :put_off(id) => {
      model.put_off(id, today)
      return model
    }
    :delete_firing(id) => model.delete_firing(id)
    :delete_from(first) => {
      from = model.firings[first].date
      for id, firing in copy model.firings {
        if not firing.is_fired and firing.date >= from { model.delete_firing(id) }
      }
    }
    :set_fired(id, is_fired) => {
      if is_fired and model.firings[id].date > today { return none }
      date = model.firings[id].date
      days = time.days_between(date, model.out_after(date))
      days_taken: DaysTaken? = if is_fired { days } else { none }
      model.firings[id] = Firing { ..model.firings[id], is_fired, days_taken }
    }
    :move(id, firing, slot) => model.move_piece(id, firing, slot)
    :take_out(id, kind) => model.take_out(id, kind)
    :swap(firing, a, b) => model.shelves[firing].swap(a, b)
    :fill(_) => {}
  }

  if model.keeps_the_rules() { model } else { none }
}

fn firings_opened(model: Model, step: Step) -> List<FiringId?> {
  match step {
    :set_kiln(_) | :put_piece(_, _) | :delete_piece(_) | :set_fired(_, _) => []
    :put_firing(id, _) | :delete_firing(id) | :delete_from(id) | :swap(id, _, _) | :fill(id) => [id]
    :put_off(id) => [id]
    :move(piece, id, _) => [id, model.firing_with(piece, model.firings[id].kind)]
    :take_out(piece, kind) => [model.firing_with(piece, kind)]
  }
}

// The model doesn't choose what a fill adds, but taking that out has to leave things as they were.
fn without_added(take filled: Model, before: Model, firing: FiringId) -> Model {
  kind = before.firings[firing].kind
  for id, _ in before.pieces {
    if before.firing_with(id, kind) is none and filled.firing_with(id, kind) == firing {
      filled.take_out(id, kind)
    }
  }

  filled
}

// The outline has one row for a piece's bisque, and one for its glaze once that can be planned.
fn expect_every_piece_shown(plan: Plan, model: Model) {
  rows = outline.visible_rows(plan, Set())
  for id, piece in model.pieces {
    var places = List<FiringId?>()
    bisque = model.firing_with(id, :bisque)
    if piece.bisqued_on is none { places.push(bisque) }
    if piece.glaze is not none and (piece.bisqued_on is not none or bisque is not none) {
      places.push(model.firing_with(id, :glaze))
    }

    expect rows.filter(row => row.piece_id() == id).map(row => row.firing_id()) == places
  }
}

// Each step does what the model does, and is refused just when the model refuses it.
fn walk(edit rng: Rng, take plan: Plan, today: Date) {
  for _ in 0..60 {
    (was, before, step) = (plan.records, Model.of(plan), draw_step(edit rng, plan))
    plan = carried_out(plan, step, today) catch refusal {
      expect modeled(before, step, today) is none
      if step is :take_out(_, _) | :fill(_) { expect refusal is :fired(_) }
      continue
    }

    after = Model.of(plan)
    expect after.keeps_the_rules()
    expect plan.records.looks_like(was) == (Model { ..after, reserved: before.reserved } == before)
    var compared = if step is :fill(id) { without_added(after, before, id) } else { copy after }

    // The model doesn't choose what's reserved, so long as the shelves fit.
    if step is :put_piece(_, _) | :fill(_) { compared.reserved = before.reserved }
    expect modeled(before, step, today) == compared
    expect_every_piece_shown(plan, after)
  }
}

test "every step in a drawn term is done or refused as the model's is" (seed: u64) {
  set_time_limit(120s)
  var rng = random.new(seed)
  plan = drawn.plan(edit rng)
  walk(edit rng, plan, january(10))
}

test "every step in a small plan whose days have all come is done or refused as the model's is" (
  seed: u64,
) {
  var rng = random.new(seed)
  urn = Piece { ..mug(), width: 400, depth: 400, height: 500 }
  walk(edit rng, changes.fill(three_empty_firings([mug(), mug(), urn]), first_bisque), january(31))
}

test "any plan reads back as it was saved" (seed: u64) {
  var rng = random.new(seed)
  plan = drawn.plan(edit rng)
  loaded = Plan.of(json.decode_saved<Records>(storage.encode(plan)))
  expect loaded.records == plan.records and loaded.loads == plan.loads
}
