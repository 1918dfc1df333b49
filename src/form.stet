// The forms for a piece, a firing, the kiln and the days to plan: what they start with, and how
// their text is read.
import time { Date }
import unicode
import ./calendar { Calendar, ClosedDates, Weekday, Weekdays, max_closed_days }
import ./changes
import ./kiln { Kiln }
import ./measures { Celsius, Clearance, Days, Length, cm }
import ./plan { Plan }
import ./planning { Period }
import ./records { FiringId }
import ./rows { PieceId }
import ./work { Firing, Heat, Kind, Name, Piece }

pub table Field   | label: Str         | hint: Str {
  piece_name      | "Piece"            | "A name, such as Tall vase"
  student         | "Student"          | "Whose it is"
  width           | "Width"            | "0.1 to 1000 cm, with any handle or spout"
  depth           | "Depth"            | "0.1 to 1000 cm, or blank if it's round"
  height          | "Height"           | "0.1 to 1000 cm, with any stilt under it"
  bisque          | "Bisque"           | "°C for its first firing, as 1000 or 950-1060"
  clay_limit      | "Clay limit"       | "The most °C that its clay can take"
  glaze           | "Glaze"            | "°C as 1240 or 1220-1260, or blank for no glaze"
  due             | "Due"              | "A date as 2027-03-19, or +14 for days from now"
  handed_in       | "Handed in"        | "A date as 2027-03-19, or -7 for days ago"
  bisqued_on      | "Bisqued on"       | "A date up to today if it came bisque fired, or blank"
  temperature     | "Temperature"      | "Whole °C, up to 2000"
  date            | "Date"             | "A date as 2027-03-19, or +3 for days from now"
  kiln_height     | "Height"           | "cm from under the bottom shelf to the lid"
  shelf_width     | "Shelf width"      | "0.1 to 1000 cm, from left to right"
  shelf_depth     | "Shelf depth"      | "0.1 to 1000 cm, from back to front"
  shelf_thickness | "Shelf thickness"  | "0.1 to 1000 cm"
  posts           | "Post heights"     | "cm with spaces between, as 5 7.5 10"
  post_width      | "Post width"       | "0.1 to 1000 cm"
  headroom        | "Clearance above"  | "0 to 1000 cm over each piece"
  gap             | "Clearance beside" | "0 to 1000 cm from other pieces and posts"
  firing_days     | "Days to fire"     | "1 to 365, from starting to unloading"
  glazing_days    | "Days to glaze"    | "1 to 365 open days, from unloading to the glaze firing"
  open_days       | "Open days"        | "One or more weekdays, as Mon Tue Fri"
  closed          | "Closed"           | "Up to 366 days, as 2027-02-15..2027-02-19 2027-03-26, or blank"
  from            | "From"             | "Today or later, as 2027-03-19, or +3 for days from now"
  until           | "Until"            | "Up to 366 days after From, as 2027-03-19, or +90 for days from now"
}

const max_days_to_plan = 366

pub type Subject = piece(PieceId) | firing(FiringId, Kind) | kiln | period

// `texts` is in the order that the fields are shown.
pub data Form { subject: Subject, title: Text, texts: Map<Field, Text> }

pub data Invalid { field: Field }

// Pieces come in batches, so a new one starts with the student, heats and due date of the last.
pub fn new_piece(plan: Plan, today: Date) -> Form {
  last = plan.records.pieces.keys().last().map(id => plan.records.pieces[id].piece)
  texts = Map<Field, Text>.of_pairs([
    (:piece_name, ""),
    (:student, last?.student else ""),
    (:width, ""),
    (:depth, ""),
    (:height, ""),
    (:bisque, if last is some(piece) { "{piece.bisque}" } else { "950-1060" }),
    (:clay_limit, "{last?.clay_limit else 1280}"),
    (:glaze, if last is some(piece) { text_or_blank(piece.glaze) } else { "1220-1260" }),
    (:due, if last is some(piece) { "{piece.due}" } else { "+21" }),
    (:handed_in, "{today}"),
    (:bisqued_on, ""),
  ])
  id = changes.next_piece_id(plan)
  Form { subject: :piece(id), title: "New piece #{id}", texts }
}

pub fn for_piece(id: PieceId, piece: Piece) -> Form {
  texts = Map<Field, Text>.of_pairs([
    (:piece_name, piece.name),
    (:student, piece.student),
    (:width, cm(piece.width)),
    (:depth, cm(piece.depth)),
    (:height, cm(piece.height)),
    (:bisque, "{piece.bisque}"),
    (:clay_limit, "{piece.clay_limit}"),
    (:glaze, text_or_blank(piece.glaze)),
    (:due, "{piece.due}"),
    (:handed_in, "{piece.handed_in}"),
    (:bisqued_on, text_or_blank(piece.bisqued_on)),
  ])
  Form { subject: :piece(id), title: "Piece #{id}", texts }
}

fn text_or_blank<T: Shown>(value: T?) -> Text {
  if value is some(given) { "{given}" } else { "" }
}

// It starts on the first open day after every firing is out, and not in a gap between them that
// `timetable.first_free` might find. It has the temperature of the last firing of its kind.
pub fn new_firing(plan: Plan, kind: Kind, today: Date) -> Form {
  firings = plan.records.firings.values().sorted_by(firing => firing.date)
  kiln = plan.records.kiln
  free = max(today, firings.filter_map(firing => firing.out_on(kiln)).max() else today)
  date = calendar.date_of(kiln.calendar.first_open(free.day_number())) else free
  temperature =
    firings.last_where(firing => firing.kind == kind)?.temperature else kind.usual_temperature
  for_firing(changes.next_firing_id(plan), Firing { kind, temperature, date })
}

pub fn for_firing(id: FiringId, firing: Firing) -> Form {
  texts =
    Map<Field, Text>.of_pairs([(:temperature, "{firing.temperature}"), (:date, "{firing.date}")])
  Form { subject: :firing(id, firing.kind), title: "{firing.kind.title} firing {id}", texts }
}

pub fn for_kiln(kiln: Kiln) -> Form {
  texts = Map<Field, Text>.of_pairs([
    (:kiln_height, cm(kiln.height)),
    (:shelf_width, cm(kiln.shelf_width)),
    (:shelf_depth, cm(kiln.shelf_depth)),
    (:shelf_thickness, cm(kiln.shelf_thickness)),
    (:posts, kiln.posts.map(post => cm(post)).join(" ")),
    (:post_width, cm(kiln.post_width)),
    (:headroom, cm(kiln.headroom)),
    (:gap, cm(kiln.gap)),
    (:firing_days, "{kiln.firing_days}"),
    (:glazing_days, "{kiln.glazing_days}"),
    (:open_days, weekdays_text(kiln.calendar.weekdays)),
    (:closed, closed_text(kiln.calendar.closed)),
  ])
  Form { subject: :kiln, title: "The kiln", texts }
}

fn weekdays_text(open: Weekdays) -> Text {
  Weekday.all.filter(day => open.has(day)).map(day => day.title).join(" ")
}

// Days that follow each other are written as a range.
fn closed_text(closed: ClosedDates) -> Text {
  var ranges = List<(Date, Date)>()
  for date in closed.keys().sorted() {
    if ranges.last() is some((_, last)) and last.plus_days(1) == date {
      ranges[ranges.size - 1].1 = date
    } else {
      ranges.push((date, date))
    }
  }

  ranges.map(((first, last)) => if first == last { "{first}" } else { "{first}..{last}" }).join(" ")
}

pub fn for_period(today: Date) -> Form {
  texts = Map<Field, Text>.of_pairs([(:from, "{today}"), (:until, "+90")])
  Form { subject: :period, title: "Plan the waiting work", texts }
}

// Returns the plan with the form's contents in it. Fails with the first Invalid field, a Clash or
// a Refusal.
pub fn Form.applied(self, plan: Plan, today: Date) -> Plan {
  match @subject {
    :piece(id) => changes.put_piece(plan, id, @piece(today))
    :firing(id, kind) => {
      temperature = @read(:temperature, celsius)
      changes.put_firing(plan, id, Firing { kind, temperature, date: @date(:date, today) })
    }
    :kiln => changes.set_kiln(plan, @kiln())
    :period => planning.plan_all(plan, @period(today), today)
  }
}

fn Form.piece(self, today: Date) -> Piece {
  // Only a bisque firing that has happened lets a piece skip the one here.
  claim if succeeds and result.bisqued_on is some(date) { date <= today }
  claim if succeeds { work.can_be_fired(result) }

  piece = Piece {
    name: @read(:piece_name, text => Name.of(text)),
    student: @read(:student, text => Name.of(text)),
    width: @read(:width, length),
    depth: @read(if @is_blank(:depth) { :width } else { :depth }, length),
    height: @read(:height, length),
    bisque: @read(:bisque, heat),
    clay_limit: @read(:clay_limit, celsius),
    glaze: if @is_blank(:glaze) { none } else { @read(:glaze, heat) },
    due: @date(:due, today),
    handed_in: @date(:handed_in, today),
    bisqued_on: if @is_blank(:bisqued_on) { none } else { @past_date(:bisqued_on, today) },
  }

  if work.clash(piece) is some(clash) { fail clash }
  piece
}

fn Form.kiln(self) -> Kiln {
  Kiln {
    height: @read(:kiln_height, length),
    shelf_width: @read(:shelf_width, length),
    shelf_depth: @read(:shelf_depth, length),
    shelf_thickness: @read(:shelf_thickness, length),
    posts: @read(:posts, lengths),
    post_width: @read(:post_width, length),
    headroom: @read(:headroom, clearance),
    gap: @read(:gap, clearance),
    firing_days: @read(:firing_days, days),
    glazing_days: @read(:glazing_days, days),
    calendar: Calendar {
      weekdays: @read(:open_days, weekdays),
      closed: @read(:closed, closed_dates),
    },
  }
}

pub fn Form.period(self, today: Date) -> Period {
  claim if succeeds {
    today <= result.from <= result.until and time.days_between(result.from, result.until) <= 366
  }

  from = @date(:from, today)
  if from < today { fail Invalid { field: :from } }
  until = @date(:until, today)
  if not 0 <= time.days_between(from, until) <= max_days_to_plan { fail Invalid { field: :until } }
  Period { from, until }
}

fn Form.read<T: Owned>(self, field: Field, parse: fn(Str) -> T?) -> T {
  parse(unicode.trim(@texts[field])) else fail Invalid { field }
}

fn Form.is_blank(self, field: Field) -> Bool { unicode.trim(@texts[field]).is_empty() }

fn Form.date(self, field: Field, today: Date) -> Date {
  @read(field, text => {
    is_relative = text.starts_with("+") or text.starts_with("-")
    if is_relative { today.plus_days(try text.to_int()) } else { Date.parse(text) }
  })
}

fn Form.past_date(self, field: Field, today: Date) -> Date {
  date = @date(field, today)
  if date > today { fail Invalid { field } }
  date
}

type Centimeters = Decimal(1)

fn clearance(text: Str) -> Clearance? { Clearance.of((try Centimeters.read(text)).units) }

fn length(text: Str) -> Length? { Length.of(try clearance(text)) }

fn lengths(text: Str) -> List<Length>? {
  var all = List<Length>()
  for word in text.words() { all.push(try length(word)) }
  all
}

fn celsius(text: Str) -> Celsius? { Celsius.of(try text.trim().to_int()) }

fn days(text: Str) -> Days? { Days.of(try text.to_int()) }

fn weekdays(text: Str) -> Weekdays? {
  var all = Set<Weekday>()
  for word in text.words() {
    all.add(try Weekday.all.first_where(day => day.title.equals_no_case_ascii(word)))
  }

  Weekdays.of(all)
}

fn closed_dates(text: Str) -> ClosedDates? {
  var all = Set<Date>()
  for word in text.words() {
    (start, end) = word.cut_text("..")
    (first, last) = (try Date.parse(start), try Date.parse(end else start))
    if not 0 <= time.days_between(first, last) < max_closed_days { return none }
    all.extend(first.through(last))
  }

  ClosedDates.of(all)
}

fn heat(text: Str) -> Heat? {
  (first, second) = text.cut('-')
  (low, high) = (try celsius(first), try celsius(second else first))
  if low <= high { Heat { low, high } } else { none }
}
