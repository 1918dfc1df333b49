// Chooses the firing to add on a day that the kiln is free. Each ready piece proposes one.
part proofs/proposals

import time { Date }
import ./changes
import ./lateness
import ./measures { Celsius }
import ./obstacles
import ./plan { Plan, keep_the_rules }
import ./queue
import ./records { Entry, FiringId, Records }
import ./rows { PieceId }
import ./schedule
import ./stack
import ./work { Firing, Heat, Kind }

// Work that's due within this many days doesn't wait for a fuller firing.
const urgent_days = 7

// One of these serves one run of `n`. `last_needs` is from the last day that it was asked about.
pub type Chooser { last_needs: List<Need> = [] }

pub fn Chooser.new() -> Chooser { Chooser {} }

// Returns the plan with a new, filled firing on this day, or none if it's better to wait.
pub fn Chooser.with_new_firing(edit self, plan: Plan, date: Date, today: Date) -> Plan? {
  claim if succeeds and result is some(next) { adds_a_firing_on(plan.records, next.records, date) }

  // Work can wait for months, and filling the same proposals again each day would be slow. A firing
  // meets some needs, so if they're the same, the choice was to wait and would be again.
  needs = needs_on(plan, date, today)
  if needs == @last_needs { return none }
  @last_needs = needs
  chosen(plan, needs, date)
}

// A firing that a piece lacks, and how things stand with it on one day.
data Need { id: PieceId, kind: Kind, stage: Stage }

// Urgent work is ready too.
type Stage = not_ready | ready | urgent

fn needs_on(plan: Plan, date: Date, today: Date) -> List<Need> {
  claim are_needs_on(plan.records, result, date)

  var all = List<Need>()
  for id, entry in plan.records.pieces {
    for kind in Kind.all {
      if not queue.lacks(entry, kind) { continue }
      stage: Stage = if not is_ready(plan.records, entry, kind, date) {
        :not_ready
      } else if is_urgent(plan, id, date, today) {
        :urgent
      } else {
        :ready
      }

      all.push(Need { id, kind, stage })
    }
  }

  all
}

fn is_ready(records: Records, entry: Entry, kind: Kind, date: Date) -> Bool {
  queue.is_waiting(entry, kind) and schedule.dates_allow(records, entry, kind, date)
}

// The piece is due soon, or would be late if it had no firing on this day.
fn is_urgent(plan: Plan, id: PieceId, date: Date, today: Date) -> Bool {
  time.days_between(date, plan.records.pieces[id].piece.due) <= urgent_days
    or lateness.is_late_from(plan, id, today, date.day_number() + 1)
}

// From here on, all that's known of the day comes from the needs. `date` is only given to the new
// firing, which a fill then loads from just the pieces that are ready.
fn chosen(plan: Plan, needs: [Need], date: Date) -> Plan? {
  proved require are_needs_on(plan.records, needs, date)
  claim if succeeds and result is some(next) { adds_a_firing_on(plan.records, next.records, date) }

  var urgent: Plan? = none
  for firing in proposed(plan.records, needs, date) {
    id = changes.next_firing_id(plan)
    filled = with_filled(plan, id, firing)
    if not is_early(filled, id, needs) { return filled }
    if urgent is none and holds_urgent_work(filled.records, id, needs) { urgent = filled }
  }

  urgent
}

fn with_filled(plan: Plan, id: FiringId, firing: Firing) -> Plan {
  proved require not plan.records.firings.has(id), has_a_proposer(plan.records, firing)
  claim if succeeds { adds_a_firing_on(plan.records, result.records, firing.date) }

  empty = changes.put_firing(plan, id, firing)
  proof the_proposer_could_go_alone(plan.records, empty.records, id, firing)
  changes.fill(empty, id)
}

// Returns the ready pieces' firings in their order. Pieces that agree have one between them.
fn proposed(records: Records, needs: [Need], date: Date) -> List<Firing> {
  proved require are_needs_on(records, needs, date)
  claim every firing in result { firing.date == date and has_a_proposer(records, firing) }

  (bisque, glaze) = (voters(records, needs, :bisque), voters(records, needs, :glaze))
  (bisque_votes, glaze_votes) = (tally(bisque), tally(glaze))
  var firings = List<Firing>()
  for each in (bisque + glaze).sorted_by(each => queue.rank(records, each.id)) {
    prove can_propose(records, each, date)
    votes = if each.kind is :bisque { bisque_votes } else { glaze_votes }
    firings.push_unique(Firing { kind: each.kind, temperature: best_in(each.heat, votes), date })
  }

  firings
}

// A ready piece that has a say. `heat` has the temperatures that suit it, in the kind of firing
// that it waits for.
data Voter { id: PieceId, kind: Kind, heat: Heat }

fn voters(records: Records, needs: [Need], kind: Kind) -> List<Voter> {
  claim every date: Date {
    if are_needs_on(records, needs, date) {
      every each in result { can_propose(records, each, date) }
    }
  }

  needs.filter_map(need => {
    if need.kind != kind or need.stage is :not_ready or not has_say(records, need.id) {
      return none
    }

    heat = work.suited_heat(records.pieces[need.id].piece, kind) else panic("it can be fired")
    Voter { id: need.id, kind, heat }
  })
}

// A piece that can never be finished has no say, though a fill may still load it.
fn has_say(records: Records, id: PieceId) -> Bool {
  obstacles.first(records.kiln, id, records.pieces[id]) is none
}

// Returns how many of these pieces each temperature suits, for those that suit any.
fn tally(pieces: [Voter]) -> Map<Int, Int> {
  var votes = Map<Int, Int>()
  for piece in pieces {
    for temperature in piece.heat.low..=piece.heat.high { votes.increment(temperature) }
  }

  votes
}

// Returns the middle of the coolest unbroken run of the temperatures that have the most votes.
fn best_in(heat: Heat, votes: Map<Int, Int>) -> Celsius {
  claim heat.low <= result <= heat.high

  var first = heat.low
  for temperature in heat.low..=heat.high {
    if votes[temperature] > votes[first] { first = temperature }
  }

  var last = first
  while last < heat.high and votes[last + 1] == votes[first] { last += 1 }
  (first + last) / 2
}

// It took all the ready work that suits it, and has a place for a piece that will be ready later.
fn is_early(proposal: Plan, id: FiringId, needs: [Need]) -> Bool {
  (records, firing) = (proposal.records, proposal.records.firings[id])
  left_out = needs.filter(need => {
    need.kind == firing.kind
      and records.pieces[need.id].shelf_in(id) is none
      and work.mismatch(firing, records.pieces[need.id].piece) is none
      and has_say(records, need.id)
  })

  left_out.all(need => need.stage is :not_ready) and left_out.any(need => {
    stack.has_place_in_load(records.kiln, proposal.loads[id], records.pieces[need.id].pot(need.id))
  })
}

fn holds_urgent_work(proposal: Records, id: FiringId, needs: [Need]) -> Bool {
  needs.any(need => {
    need.stage is :urgent
      and proposal.pieces[need.id].shelf_in(id) is not none
      and has_say(proposal, need.id)
  })
}
