// Says what planning the waiting work would add, and what would still be late or without a firing.
import time { Date }
import ./lateness
import ./measures { short_date }
import ./obstacles { Obstacle }
import ./plan { Plan }
import ./queue
import ./records { Entry, FiringId, Records }
import ./rows { PieceId }
import ./stack
import ./work

const numbers_per_line = 10

pub fn lines(was: Records, proposed: Plan, until: Date, today: Date) -> List<Text> {
  now = proposed.records
  firings = gaining_firings(was, now)
  late = now.pieces.keys().filter(id => {
    not lateness.is_finished(now, now.pieces[id]) and lateness.is_late(proposed, id, today)
  })

  var all: List<Text> = [
    summary(was, now, firings),
    "{late.size.with_noun("unfinished piece", "unfinished pieces")} will be late.",
  ]
  if not firings.is_empty() { all.push("") }
  for id in firings { all.append(firing_lines(was, now, id)) }

  if not late.is_empty() { all.append(["", "Late:"]) }
  for id in late {
    all.push("  {title(now, id)}: due {short_date(now.pieces[id].piece.due)}")
  }

  unplaced = left_without(now, until)
  if not unplaced.is_empty() { all.append(["", "Still without a firing:"]) }
  for (id, reason) in unplaced { all.push("  {title(now, id)}: {reason}") }
  all
}

// Lists them by date. A new firing is never empty, so it's one of them.
pub fn gaining_firings(was: Records, now: Records) -> List<FiringId> {
  now.firings_by_date().filter(id => not gained(was, now, id).is_empty())
}

fn gained(was: Records, now: Records, firing: FiringId) -> List<PieceId> {
  now.pieces.filter_map((id, entry) => {
    is_new = entry.shelf_in(firing) is not none and was.pieces[id].shelf_in(firing) is none
    if is_new { id } else { none }
  })
}

fn summary(was: Records, now: Records, firings: [FiringId]) -> Text {
  last = firings.last() else return "There's nothing to add."
  count = firings.count(id => not was.firings.has(id)).with_noun("new firing", "new firings")
  "{count}. The last one listed comes {out(now, last)}."
}

fn firing_lines(was: Records, now: Records, id: FiringId) -> List<Text> {
  (firing, pieces) = (now.firings[id], gained(was, now, id))
  name = if was.firings.has(id) { "Firing" } else { "New firing" }
  dates = "{short_date(firing.date)}, {out(now, id)}"
  var all: List<Text> = ["{name} {id}: {firing.heat_label()}, {dates}, gains {pieces.size}:"]
  for some_pieces in pieces.chunks(numbers_per_line) {
    all.push("  " + some_pieces.map(piece => "#{piece}").join(" "))
  }

  all
}

fn out(records: Records, id: FiringId) -> Text {
  date = records.firings[id].out_on(records.kiln) else return "out after the year 9999"
  "out on {short_date(date)}"
}

fn title(records: Records, id: PieceId) -> Text {
  piece = records.pieces[id].piece
  "#{id} {piece.name}, {piece.student}"
}

type Reason = obstacle(Obstacle) | no_firing_by(Date)

Reason is Shown {
  fn text(self) -> Text {
    match self {
      :obstacle(obstacle) => "{obstacle}"
      :no_firing_by(date) => "no firing by {short_date(date)}"
    }
  }
}

spec fn has_all_firings(entry: Entry) -> Bool {
  (entry.bisque is not none or entry.piece.bisqued_on is not none)
    and (entry.glaze is not none or entry.piece.glaze is none)
}

// Returns each piece that lacks a firing, and why.
fn left_without(records: Records, until: Date) -> List<(PieceId, Reason)> {
  claim every id, entry in records.pieces {
    has_all_firings(entry) != result.any(each => each.0 == id)
  }

  claim every each in result {
    records.pieces.get(each.0) is some(entry) and match each.1 {
      :obstacle(:cannot_fire) => not work.can_be_fired(entry.piece)
      :obstacle(:too_big) => not stack.fits(records.kiln, [[entry.pot(each.0)]])
      :no_firing_by(date) => date == until
        and work.can_be_fired(entry.piece)
        and stack.fits(records.kiln, [[entry.pot(each.0)]])
    }
  }

  records.pieces.filter_map((id, entry) => {
    if not queue.lacks_any(entry) { return none }
    obstacle = obstacles.first(records.kiln, id, entry) else return (id, Reason.no_firing_by(until))
    (id, Reason.obstacle(obstacle))
  })
}
