// Says what came of putting a firing off with >.
import time { Date }
import ./lateness
import ./measures { short_date }
import ./plan { Plan }
import ./records { FiringId }

pub data Report { date: Date, others_moved: Size, newly_late: Size }

// This has to fit in 80 columns, so it leaves the firing's number to the selected row.
pub Report is Shown {
  fn text(self) -> Text {
    others = @others_moved.with_noun("other firing", "other firings")
    late = @newly_late.with_noun("more piece is", "more pieces are")
    "Now on {short_date(@date)}. "
      + "{if @others_moved == 0 { "No other firing" } else { others }} moved. "
      + "{if @newly_late == 0 { "No more pieces are" } else { late }} late."
  }
}

pub fn report(was: Plan, now: Plan, first: FiringId, today: Date) -> Report {
  (before, after) = (was.records.firings, now.records.firings)
  Report {
    date: after[first].date,
    others_moved: after.count((id, firing) => id != first and firing != before[id]),
    newly_late: now.records.pieces.count((id, _) => {
      lateness.is_late(now, id, today) and not lateness.is_late(was, id, today)
    }),
  }
}
