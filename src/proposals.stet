// Chooses the firing to add on a day that the kiln is free. Each ready piece proposes one.
part proofs/proposals

import time { Date }
import ./changes
import ./lateness
import ./measures { Celsius }
import ./obstacles
import ./plan { Plan, keep_the_rules }
import ./queue
import ./records { Entry, FiringId, Records }
import ./rows { PieceId }
import ./schedule
import ./stack
import ./work { Firing, Heat, Kind }

// Work that's due within this many days doesn't wait for a fuller firing.
const urgent_days = 7

// Returns the plan with a new, filled firing on this day, or none if it's better to wait.
pub fn with_new_firing(plan: Plan, date: Date, today: Date) -> Plan? {
  claim if succeeds and result is some(next) { adds_a_firing_on(plan.records, next.records, date) }

  var urgent: Plan? = none
  for firing in proposed(plan.records, date) {
    id = changes.next_firing_id(plan)
    filled = with_filled(plan, id, firing)
    if not is_early(filled, id) { return filled }
    if urgent is none and holds_urgent_work(plan, filled.records, id, today) { urgent = filled }
  }

  urgent
}

fn with_filled(plan: Plan, id: FiringId, firing: Firing) -> Plan {
  proved require not plan.records.firings.has(id), has_a_proposer(plan.records, firing)
  claim if succeeds { adds_a_firing_on(plan.records, result.records, firing.date) }

  empty = changes.put_firing(plan, id, firing)
  proof the_proposer_could_go_alone(plan.records, empty.records, id, firing)
  changes.fill(empty, id)
}

// A firing that a piece lacks.
pub data Need { id: PieceId, kind: Kind, is_ready: Bool, is_urgent: Bool }

// Returns all that `with_new_firing` reads from the date and the bookings. So if it waited on one
// day, it would on any other that has the same needs.
pub fn needs(plan: Plan, date: Date, today: Date) -> List<Need> {
  var all = List<Need>()
  for id, entry in plan.records.pieces {
    for kind in Kind.all {
      if not queue.lacks(entry, kind) { continue }
      is_now = is_ready(plan.records, entry, kind, date)
      all.push(Need {
        id,
        kind,
        is_ready: is_now,
        is_urgent: is_now and is_urgent(plan, id, date, today),
      })
    }
  }

  all
}

// Returns the ready pieces' firings in their order. Pieces that agree have one between them.
fn proposed(records: Records, date: Date) -> List<Firing> {
  claim every firing in result { firing.date == date and has_a_proposer(records, firing) }

  (bisque, glaze) = (ready(records, :bisque, date), ready(records, :glaze, date))
  (bisque_votes, glaze_votes) = (votes(bisque), votes(glaze))
  var firings = List<Firing>()
  for each in (bisque + glaze).sorted_by(each => queue.rank(records, each.id)) {
    prove can_propose(records, each, date)
    counts = if each.kind is :bisque { bisque_votes } else { glaze_votes }
    firings.push_unique(Firing { kind: each.kind, temperature: best_in(each.heat, counts), date })
  }

  firings
}

// `heat` has the temperatures that suit the piece, in the kind of firing that it waits for.
data Ready { id: PieceId, kind: Kind, heat: Heat }

fn ready(records: Records, kind: Kind, date: Date) -> List<Ready> {
  claim every each in result { can_propose(records, each, date) }

  records.pieces.filter_map((id, entry) => {
    if not is_ready(records, entry, kind, date) or not counts(records, id) { return none }
    Ready { id, kind, heat: work.suited_heat(entry.piece, kind) else panic("it can be fired") }
  })
}

fn is_ready(records: Records, entry: Entry, kind: Kind, date: Date) -> Bool {
  queue.is_waiting(entry, kind) and schedule.dates_allow(records, entry, kind, date)
}

// A piece that can never be finished has no say, though a fill may still load it.
fn counts(records: Records, id: PieceId) -> Bool {
  obstacles.first(records.kiln, id, records.pieces[id]) is none
}

// Returns how many of these pieces each temperature suits, for those that suit any.
fn votes(pieces: [Ready]) -> Map<Int, Int> {
  var all = Map<Int, Int>()
  for piece in pieces {
    for temperature in piece.heat.low..=piece.heat.high { all.increment(temperature) }
  }

  all
}

// Returns the middle of the coolest unbroken run of the temperatures that have the most votes.
fn best_in(heat: Heat, counts: Map<Int, Int>) -> Celsius {
  claim heat.low <= result <= heat.high

  var first = heat.low
  for temperature in heat.low..=heat.high {
    if counts[temperature] > counts[first] { first = temperature }
  }

  var last = first
  while last < heat.high and counts[last + 1] == counts[first] { last += 1 }
  (first + last) / 2
}

// It took all the ready work that suits it, and has a place for a piece that will be ready later.
fn is_early(plan: Plan, id: FiringId) -> Bool {
  records = plan.records
  firing = records.firings[id]
  left_out = records.pieces.keys().filter(piece => {
    entry = records.pieces[piece]
    queue.lacks(entry, firing.kind)
      and work.mismatch(firing, entry.piece) is none
      and counts(records, piece)
  })

  if left_out.any(piece => is_ready(records, records.pieces[piece], firing.kind, firing.date)) {
    return false
  }

  left_out.any(piece => {
    stack.has_place_in_load(records.kiln, plan.loads[id], records.pieces[piece].pot(piece))
  })
}

// `proposal` is the plan with this firing added.
fn holds_urgent_work(plan: Plan, proposal: Records, id: FiringId, today: Date) -> Bool {
  date = proposal.firings[id].date
  proposal.pieces.any((piece, entry) => {
    entry.shelf_in(id) is not none
      and is_urgent(plan, piece, date, today)
      and counts(proposal, piece)
  })
}

// The piece is due soon, or would be late if it had no firing on this day.
fn is_urgent(plan: Plan, id: PieceId, date: Date, today: Date) -> Bool {
  time.days_between(date, plan.records.pieces[id].piece.due) <= urgent_days
    or lateness.is_late_from(plan, id, today, date.day_number() + 1)
}
