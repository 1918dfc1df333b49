// The days that the studio is open. Days go by their numbers, since a firing may come out after
// the last date that there is.
import time { Date, DayNumber }
import ./measures { Days }

pub table Weekday | title: Str {
  monday          | "Mon"
  tuesday         | "Tue"
  wednesday       | "Wed"
  thursday        | "Thu"
  friday          | "Fri"
  saturday        | "Sat"
  sunday          | "Sun"
}

pub const max_closed_days = 366

pub type Weekdays = Set<Weekday> where not it.is_empty()
pub type ClosedDates = Set<Date> where it.size <= max_closed_days

// `closed` has dates on which the studio is shut, whatever their weekday.
pub data Calendar { weekdays: Weekdays, closed: ClosedDates = Set() }

pub const always_open = Calendar { weekdays: Set.of(Weekday.all) }

pub const last_day = Int(Date { year: 9999, month: 12, day: 31 }.day_number())

// Returns none for a day that's outside the years 0 to 9999.
pub fn date_of(day: Int) -> Date? { Date.from_day_number(try DayNumber.of(day)) }

// Day 0 was a Thursday.
table weekday_of(day_in_week: Int) -> Weekday {
  0    => :thursday
  1    => :friday
  2    => :saturday
  3    => :sunday
  4    => :monday
  5    => :tuesday
  else => :wednesday
}

pub fn Calendar.is_open(self, day: Int) -> Bool {
  @weekdays.has(weekday_of(day.floor_mod(7)))
    and (@closed.is_empty() or not (date_of(day) is some(date) and @closed.has(date)))
}

// Counts the open days from `first`, up to but not including `end`.
pub spec fn Calendar.open_days(self, first: Int, end: Int) -> Int {
  claim result >= 0
  decreases max(end - first, 0)

  if end <= first { return 0 }
  @open_days(first, end - 1) + if @is_open(end - 1) { 1 } else { 0 }
}

// Returns this day if it's open, and otherwise the next one that is.
pub fn Calendar.first_open(self, from: Int) -> Int {
  claim result >= from and @is_open(result)
  claim every day in from..result { not @is_open(day) }
  claim every end: Int {
    @open_days(from, end) == if end <= result { 0 } else { 1 + @open_days(result + 1, end) }
  }

  var day = from
  while not @is_open(day) { day += 1 }
  day
}

// Returns the first day that has `count` open days before it, from `first` on. It may be closed.
pub fn Calendar.after_open_days(self, first: Int, count: Days) -> Int {
  claim result > first
  claim every end: Int { (@open_days(first, end) >= count) == (end >= result) }

  var day = first
  for counted in 0..count {
    invariant every end: Int {
      if end >= day {
        @open_days(first, end) == counted + @open_days(day, end)
      } else {
        counted == 0 or @open_days(first, end) < counted
      }
    }

    day = @first_open(day) + 1
  }

  day
}
