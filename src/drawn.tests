// Kilns, pieces and whole plans that are drawn at random, with every setting varied.
import random { Rng }
import time { Date }
import ./calendar { Calendar, Weekday, always_open }
import ./changes
import ./kiln { Kiln }
import ./measures { Length }
import ./plan { Plan }
import ./records { Entry, FiringId, Records }
import ./rows { PieceId }
import ./samples { days_after, new_year, with_firing_days }
import ./shelving
import ./work { Firing, Heat, Kind, Name, Piece }

pub const piece_names: List<Name> = [
  "Mug",
  "Tall vase",
  "茶碗",
  "Jug #2",
  "A very long serving dish",
]

pub const student_names: List<Name> = ["Ana", "ANA", "Anabel", "ben Li", "Émile", "émile", "Zoë"]

pub fn one_of<T: Copy>(edit rng: Rng, items: [T]) -> T {
  rng.choice(items) else panic("there's nothing to choose from")
}

// Half of these are whole centimeters, so that there are ties and exact fits.
fn length(edit rng: Rng, low: Int, high: Int) -> Length {
  exact = rng.between(low, high)
  if rng.chance(0.5) { exact.round_up(10) } else { exact }
}

// Some are open every day. The others have a few closed weekdays, and may have a closed spell.
pub fn calendar(edit rng: Rng) -> Calendar {
  if rng.chance(0.3) { return always_open }
  first = rng.between(-10, 25)
  Calendar {
    weekdays: Set.of(rng.sample(Weekday.all, one_of(edit rng, [1, 3, 5, 5, 6, 7]))),
    closed: Set.of(
      days_after(new_year, first).through(days_after(new_year, first + rng.between(-3, 8)))
    ),
  }
}

// Its posts are in no order, may repeat, and may be missing altogether.
pub fn kiln(edit rng: Rng) -> Kiln {
  Kiln {
    height: length(edit rng, 200, 1800),
    shelf_width: length(edit rng, 200, 800),
    shelf_depth: length(edit rng, 200, 800),
    shelf_thickness: length(edit rng, 1, 40),
    posts: List.filled_by(rng.below(12), _ => length(edit rng, 20, 450)),
    post_width: length(edit rng, 1, 70),
    headroom: one_of(edit rng, [0, 1, 10, 15, 40]),
    gap: one_of(edit rng, [0, 1, 10, 15, 40]),
    firing_days: rng.between(1, 3),
    glazing_days: rng.between(1, 5),
    calendar: calendar(edit rng),
  }
}

pub fn piece(edit rng: Rng) -> Piece {
  largest = one_of(edit rng, [120, 250, 400, 550])
  tallest = one_of(edit rng, [60, 120, 250, 550])
  is_glazed = rng.chance(0.8)
  glaze = Heat { low: one_of(edit rng, [1000, 1220]), high: one_of(edit rng, [1240, 1260]) }
  Piece {
    name: one_of(edit rng, piece_names),
    student: one_of(edit rng, student_names),
    width: length(edit rng, 1, largest),
    depth: length(edit rng, 1, largest),
    height: length(edit rng, 1, tallest),
    bisque: Heat { low: one_of(edit rng, [950, 1000]), high: one_of(edit rng, [1000, 1060]) },
    clay_limit: one_of(edit rng, [1000, 1240, 1280, 1280]),
    glaze: if is_glazed { glaze } else { none },
    handed_in: days_after(new_year, rng.between(-12, -3)),
    due: days_after(new_year, rng.between(0, 20)),
    bisqued_on: if is_glazed and rng.chance(0.25) {
      days_after(new_year, rng.between(-15, 0))
    } else {
      none
    },
  }
}

// Returns the piece with each side the same or shorter, and perhaps measured the other way round.
pub fn smaller(edit rng: Rng, was: Piece) -> Piece {
  (a, b) = (shorter(edit rng, was.width), shorter(edit rng, was.depth))
  (width, depth) = if rng.chance(0.5) { (a, b) } else { (b, a) }
  Piece { ..was, width, depth, height: shorter(edit rng, was.height) }
}

fn shorter(edit rng: Rng, side: Length) -> Length {
  side - rng.below(min(side, one_of(edit rng, [1, 20, 60, 500])))
}

pub fn firing(edit rng: Rng, kind: Kind, date: Date) -> Firing {
  temperature = match kind {
    :bisque => one_of(edit rng, [950, 1000, 1000, 1060])
    :glaze => one_of(edit rng, [1000, 1220, 1240, 1260])
  }

  Firing { kind, temperature, date }
}

// Returns a term that's under way. Its pieces and firings aren't numbered in order, some pieces
// were placed by hand, and the first firings may be fired, having taken other days than now.
pub fn plan(edit rng: Rng) -> Plan {
  var records = Records { kiln: kiln(edit rng) }
  for number in rng.sample(List.filled_by(120, at => at + 1), rng.between(1, 80)) {
    records.pieces[PieceId(number)] = Entry { piece: piece(edit rng) }
  }

  // The turns are three days apart, or more where closed days keep a firing in the kiln.
  var starts: List<Int> = [days_after(new_year, -6).day_number()]
  for at in 0..6 {
    starts.push(max(starts[at] + 3, records.kiln.unloading_day(starts[at])))
  }

  for at, turn in rng.sample([-2, -1, 0, 1, 2, 3, 4], 5) {
    kind: Kind = if rng.between(-3, 6) > turn { :bisque } else { :glaze }
    date = Date.from_day_number(starts[turn + 2])
    records.firings[FiringId(at + 1)] = firing(edit rng, kind, date)
  }

  var term = Plan.of(records)
  by_date = term.records.firings_by_date()
  for id in by_date {
    term = with_pieces_moved_in(edit rng, term, id)
    if rng.chance(0.7) { term = changes.fill(term, id) }
  }

  fired_count = one_of(edit rng, [0, 0, 0, 1, 1, 2, 3, 4])
  for id in by_date[..fired_count] {
    term = changes.set_fired(term, id, true, days_after(new_year, 90))
  }

  with_firing_days(term, rng.between(1, 3)) catch _ { term }
}

// Tries a few moves by hand, some of which are refused.
pub fn with_pieces_moved_in(edit rng: Rng, take term: Plan, id: FiringId) -> Plan {
  for _ in 0..rng.below(6) {
    slot = one_of(edit rng, shelving.slots(term.records.groups(id).size))
    moved = one_of(edit rng, term.records.pieces.keys())
    term = changes.move_piece(term, moved, id, slot) catch _ { continue }
  }

  term
}

// Marks up to two more firings as fired, which are then in the way of any earlier ones that aren't.
pub fn with_some_fired(edit rng: Rng, take term: Plan) -> Plan {
  for id in rng.sample(term.records.firings.keys(), 2) {
    term = changes.set_fired(term, id, true, days_after(new_year, 90)) catch _ { continue }
  }

  term
}
