// Pieces and firings, and which of them suit each other.
import json { Json }
import time { Date }
import ./calendar { date_of, max_closed_days }
import ./kiln { Kiln }
import ./measures { Celsius, Length }

// Names go on printed sheets, so they hold no control characters.
pub type Name = Text where not it.is_blank() and not it.chars.any(char => char.is_unsafe_to_print())

// A range of temperatures, including both ends.
pub data Heat { low: Celsius, high: Celsius } where low <= high

pub Heat is Json

pub Heat is Shown {
  fn text(self) -> Text {
    if @low == @high { "{@low}" } else { "{@low}-{@high}" }
  }
}

pub data Piece {
  name: Name,
  student: Name,
  width: Length,
  depth: Length,
  height: Length,
  bisque: Heat,
  // The clay slumps or melts above this.
  clay_limit: Celsius,
  // A piece with no glaze is fired only once.
  glaze: Heat?,
  handed_in: Date,
  due: Date,
  // For a piece whose bisque firing isn't in this plan, the day that firing started.
  bisqued_on: Date? = none,
}

pub table Kind | title: Str | usual_temperature: Celsius {
  bisque       | "Bisque"   | 1000
  glaze        | "Glaze"    | 1240
}

// A firing can take a year to cool. If just one weekday is open, it may then wait six days for
// that, and a week more for each closed date.
pub type DaysTaken = Int where 1 <= it <= 365 + 6 + 7 * max_closed_days

pub data Firing {
  kind: Kind,
  temperature: Celsius,
  date: Date,
  is_fired: Bool = false,
  // The days from its start until it came out, as they were when it was marked as fired.
  days_taken: DaysTaken? = none,
} where is_fired == (days_taken is not none)

pub fn Firing.marked(self, is_fired: Bool, kiln: Kiln) -> Firing {
  claim result.is_fired == is_fired
  claim (result.kind, result.temperature, result.date) == (@kind, @temperature, @date)
  claim if is_fired { result.unloading_day(kiln) == @unloading_day(kiln) }

  days = @unloading_day(kiln) - @date.day_number()
  Firing { ..self, is_fired, days_taken: if is_fired { days } else { none } }
}

// The first day that it could be unloaded, if the studio were open.
pub spec fn Firing.cooling_day(self, kiln: Kiln) -> Int {
  @date.day_number() + (@days_taken else kiln.firing_days)
}

// Returns a day's number, since it may be after the last date that there is.
pub fn Firing.unloading_day(self, kiln: Kiln) -> Int {
  claim @is_fired or kiln.calendar.is_open(result)

  start = @date.day_number()
  if @days_taken is some(days) { start + days } else { kiln.unloading_day(start) }
}

pub fn Firing.out_on(self, kiln: Kiln) -> Date? { date_of(@unloading_day(kiln)) }

// A firing that isn't marked as fired may be in the kiln until its day to be unloaded. After that,
// it counts as still to come.
pub fn Firing.is_missed(self, kiln: Kiln, today: Date) -> Bool {
  not @is_fired and today.day_number() > @unloading_day(kiln)
}

pub fn Firing.heat_label(self) -> Text { "{@kind.title} {@temperature}°C" }

pub type Mismatch = unglazed | melts_clay(limit: Celsius) | out_of_range(Kind, Heat)

pub Mismatch is Shown {
  fn text(self) -> Text {
    match self {
      :unglazed => "it has no glaze"
      :melts_clay(limit) => "its clay takes {limit}°C at most"
      :out_of_range(kind, heat) => "its {kind.name} needs {heat}°C"
    }
  }
}

pub spec fn suits(firing: Firing, piece: Piece) -> Bool {
  heat = firing.temperature
  heat <= piece.clay_limit and match firing.kind {
    :bisque => piece.bisque.low <= heat <= piece.bisque.high
    :glaze => piece.glaze is some(glaze) and glaze.low <= heat <= glaze.high
  }
}

pub fn mismatch(firing: Firing, piece: Piece) -> Mismatch? {
  claim (result is none) == suits(firing, piece)

  wanted = match firing.kind {
    :bisque => piece.bisque
    :glaze => piece.glaze else return :unglazed
  }

  if firing.temperature > piece.clay_limit { return :melts_clay(piece.clay_limit) }
  if not wanted.low <= firing.temperature <= wanted.high {
    return :out_of_range(firing.kind, wanted)
  }

  none
}

// Returns the temperatures that suit the piece in this kind of firing, or none if none does.
pub fn suited_heat(piece: Piece, kind: Kind) -> Heat? {
  claim every firing: Firing {
    if firing.kind == kind {
      suits(firing, piece) == (result is some(heat) and heat.low <= firing.temperature <= heat.high)
    }
  }

  wanted = if kind is :bisque { piece.bisque } else { try piece.glaze }
  if piece.clay_limit < wanted.low { return none }
  Heat { low: wanted.low, high: min(wanted.high, piece.clay_limit) }
}

// Each firing that the piece needs could be planned so as to suit it.
pub spec fn can_be_fired(piece: Piece) -> Bool {
  (piece.bisqued_on is not none or can_be_suited(:bisque, piece))
    and (piece.glaze is none or can_be_suited(:glaze, piece))
}

spec fn can_be_suited(kind: Kind, piece: Piece) -> Bool {
  any firing: Firing { firing.kind == kind and suits(firing, piece) }
}

// The clay can't take even the coolest firing of a range that the piece needs.
pub data Clash { clay_limit: Celsius, kind: Kind, heat: Heat }

pub Clash is Shown {
  fn text(self) -> Text { "{@clay_limit}°C is too low for its {@kind.name}, {@heat}°C" }
}

pub fn clash(piece: Piece) -> Clash? {
  claim (result is none) == can_be_fired(piece)

  clay_limit = piece.clay_limit
  if piece.glaze is some(heat) and clay_limit < heat.low {
    return Clash { clay_limit, kind: :glaze, heat }
  }

  if piece.bisqued_on is none and clay_limit < piece.bisque.low {
    return Clash { clay_limit, kind: :bisque, heat: piece.bisque }
  }

  proof the_coolest_firing_suits(piece, :bisque, piece.bisque)
  proof if piece.glaze is some(heat) { the_coolest_firing_suits(piece, :glaze, heat) }
  none
}

proof fn the_coolest_firing_suits(piece: Piece, kind: Kind, heat: Heat) {
  require if kind is :bisque { piece.bisque == heat } else { piece.glaze == heat }
  claim if heat.low <= piece.clay_limit { can_be_suited(kind, piece) } by {
    prove suits(Firing { kind, temperature: heat.low, date: piece.due }, piece)
  }
}
