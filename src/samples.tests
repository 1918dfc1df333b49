// Pieces and firings for the tests to start from.
import json
import time { Date }
import ./calendar { Calendar }
import ./changes
import ./kiln { Kiln }
import ./measures { Celsius, Days, short_date }
import ./plan { Plan }
import ./records { Entry, FiringId, Records }
import ./rows { PieceId, Pot }
import ./students
import ./work { Firing, Heat, Piece }

pub fn january(day: Int) -> Date { Date.of(2027, 1, day) else panic("January has no such day") }

pub const new_year = january(1)

pub fn days_after(date: Date, days: Int) -> Date {
  date.plus_days(days) else panic("there is no such day")
}

pub const weekdays_only = Calendar {
  weekdays: Set.of([:monday, :tuesday, :wednesday, :thursday, :friday]),
}

// Open on weekdays, apart from these days of January.
pub fn closing(first: Int, last: Int) -> Calendar {
  Calendar { ..weekdays_only, closed: Set.of(january(first).through(january(last))) }
}

pub fn mug() -> Piece {
  Piece {
    name: "Mug",
    student: "Ana",
    width: 120,
    depth: 90,
    height: 80,
    bisque: Heat { low: 950, high: 1060 },
    clay_limit: 1280,
    glaze: Heat { low: 1220, high: 1260 },
    handed_in: january(4),
    due: january(29),
  }
}

// It was handed in on the 1st, and is due on this day of January.
pub fn older_taller_mug(due: Int = 29) -> Piece {
  Piece { ..mug(), height: 95, handed_in: january(1), due: january(due) }
}

// Only one of these fits in a firing.
pub fn big_piece() -> Piece { Piece { ..mug(), width: 400, depth: 400, height: 600 } }

pub fn unglazed(piece: Piece) -> Piece { Piece { ..piece, glaze: none } }

pub fn bisqued(piece: Piece) -> Piece { Piece { ..piece, bisqued_on: Date.of(2026, 12, 1) } }

pub fn with_glaze(piece: Piece, low: Celsius, high: Celsius) -> Piece {
  Piece { ..piece, glaze: Heat { low, high } }
}

// Returns pots of these widths, depths and heights, numbered from 1.
pub fn pots_of(sizes: [(Int, Int, Int)]) -> List<Pot> {
  var pots = List<Pot>()
  for at, (width, depth, height) in sizes {
    pots.push(Pot { id: PieceId(at + 1), width, depth, height })
  }

  pots
}

pub fn bisque_on(day: Int) -> Firing {
  Firing { kind: :bisque, temperature: 1000, date: january(day) }
}

pub fn glaze_on(day: Int) -> Firing {
  Firing { kind: :glaze, temperature: 1240, date: january(day) }
}

// Returns a plan with these pieces waiting. It hasn't kept its last numbers, as one that's written
// by hand may not.
pub fn no_firings(calendar: Calendar, pieces: [Piece]) -> Plan {
  var records = Records { kiln: Kiln { ..Kiln.standard(), calendar } }
  for at, piece in pieces { records.pieces[PieceId(at + 1)] = Entry { piece } }
  Plan.of(records)
}

pub const first_bisque = FiringId(1)
pub const first_glaze = FiringId(2)
pub const second_bisque = FiringId(3)

// Returns a plan with those three firings, on the 11th, 15th and 18th, and these pieces waiting.
// The studio is open every day, as in a new plan.
pub fn three_empty_firings(pieces: [Piece]) -> Plan {
  var plan = Plan.empty(Kiln.standard())
  for firing in [bisque_on(11), glaze_on(15), bisque_on(18)] {
    plan = changes.put_firing(plan, changes.next_firing_id(plan), firing)
  }

  for piece in pieces {
    plan = changes.put_piece(plan, changes.next_piece_id(plan), piece)
  }

  plan
}

// Returns the same, with all of the pieces on one shelf of the first bisque firing.
pub fn in_first_bisque(pieces: [Piece]) -> Plan {
  var plan = three_empty_firings(pieces)
  for at in 0..pieces.size {
    plan = changes.move_piece(
      plan,
      PieceId(at + 1),
      first_bisque,
      if at == 0 { :new_top } else { :on(0) },
    )
  }

  plan
}

// Adds these firings, and fills each in turn.
pub fn with_firings(take plan: Plan, firings: [Firing]) -> Plan {
  for firing in firings {
    id = changes.next_firing_id(plan)
    plan = changes.fill(changes.put_firing(plan, id, firing), id)
  }

  plan
}

// Returns a plan with a bisque firing on each of these days, in a studio that's open on weekdays.
pub fn weekday_bisques(days: [Int], pieces: [Piece] = []) -> Plan {
  with_firings(no_firings(weekdays_only, pieces), days.map(day => bisque_on(day)))
}

// Lists the firings' dates, in the order that the firings were added.
pub fn dates(plan: Plan) -> List<Text> {
  plan.records.firings.map((_, firing) => short_date(firing.date))
}

// Returns everyone's lines of the students' list, on this day of January.
pub fn students_list(plan: Plan, today: Int = 8) -> Text {
  students.lines(plan, "", january(today)).join("\n")
}

pub fn with_calendar(plan: Plan, calendar: Calendar) -> Plan {
  changes.set_kiln(plan, Kiln { ..plan.records.kiln, calendar })
}

pub fn with_firing_days(plan: Plan, firing_days: Days) -> Plan {
  changes.set_kiln(plan, Kiln { ..plan.records.kiln, firing_days })
}

// Returns the numbers of the pieces on each shelf, from the bottom up.
pub fn numbers_in(plan: Plan, firing: FiringId) -> List<List<Int>> {
  plan.records.groups(firing).map(pots => pots.map(pot => Int(pot.id)))
}

// Reads a plan.json. Those in old_plans/ were saved on the 8th of January, weekend.json by the
// second version and the others by the first.
pub fn opened(saved: [u8]) -> Plan { Plan.of(json.decode_saved<Records>(saved)) }
