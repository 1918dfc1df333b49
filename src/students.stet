// Tells each student which firings have their work.
import time { Date }
import unicode
import ./lateness
import ./measures { long_date, short_date }
import ./obstacles
import ./plan { Plan }
import ./records { Records }
import ./rows { PieceId }
import ./sheets { Sheet }
import ./work { Kind }

pub fn sheet(plan: Plan, today: Date) -> Sheet {
  text = "WHERE IS MY WORK? As planned on {long_date(today)}\n\n{lines(plan, "", today).join("\n")}"
  Sheet { file_name: "students.txt", text }
}

// Lists the work of the students whose names contain `search`, with a blank line after each.
// Names that differ only in case are one student.
pub fn lines(plan: Plan, search: Str, today: Date) -> List<Text> {
  wanted = unicode.name_key(search)
  var by_student = Map<Text, List<PieceId>>()
  for id, entry in plan.records.pieces {
    key = unicode.name_key(entry.piece.student)
    if key.contains(wanted) { by_student.get_or_insert(key, []).push(id) }
  }

  var all = List<Text>()

  // Decomposing puts Émile among the E's.
  for key in by_student.keys().sorted_by(key => unicode.nfd(key)) {
    ids = by_student[key]
    all.push(plan.records.pieces[ids[0]].piece.student)
    for id in ids { all.append(piece_lines(plan, id, today)) }
    all.push("")
  }

  all
}

fn piece_lines(plan: Plan, id: PieceId, today: Date) -> List<Text> {
  (records, entry) = (plan.records, plan.records.pieces[id])
  ready = if lateness.ready_on(plan, id, today) is some(date) {
    ", ready {short_date(date)}"
  } else {
    ""
  }

  late = if lateness.is_late(plan, id, today) { " (LATE)" } else { "" }
  var all: List<Text> = [
    "  #{id} {entry.piece.name}: due {short_date(entry.piece.due)}{ready}{late}",
    "      Bisque: {whereabouts(records, id, :bisque, today)}",
  ]
  if entry.piece.glaze is not none {
    all.push("      Glaze:  {whereabouts(records, id, :glaze, today)}")
  }

  all
}

fn whereabouts(records: Records, id: PieceId, kind: Kind, today: Date) -> Text {
  entry = records.pieces[id]
  if kind is :bisque and entry.piece.bisqued_on is some(date) {
    return "fired on {short_date(date)}"
  }

  booking = entry.booking(kind) else {
    obstacle = obstacles.first(records.kiln, id, entry) else return "waiting for a place"
    return "{obstacle}"
  }

  firing = records.firings[booking.firing]
  state = if firing.is_fired { "fired on" } else { "planned for" }
  out = if firing.is_missed(records.kiln, today) {
    ", not yet fired"
  } else if firing.out_on(records.kiln) is some(date) {
    ", out on {short_date(date)}"
  } else {
    ""
  }

  "firing {booking.firing}, {state} {short_date(firing.date)}{out}"
}
