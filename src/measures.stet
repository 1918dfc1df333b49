// The quantities that a plan is made of, and how they're written for people.
import time { Date }
import zone

// Lengths are whole millimeters, so they add up exactly. People read and type centimeters.
pub type Length = Int where 1 <= it <= 10_000
pub type Clearance = Int where 0 <= it <= 10_000

pub type Celsius = Int where 1 <= it <= 2000
pub type Days = Int where 1 <= it <= 365

pub fn cm(millimeters: Int) -> Text {
  require millimeters >= 0

  (whole, tenths) = (millimeters / 10, millimeters % 10)
  if tenths == 0 { "{whole}" } else { "{whole}.{tenths}" }
}

expect cm(0) == "0" and cm(5) == "0.5" and cm(120) == "12" and cm(125) == "12.5"

pub fn short_date(date: Date) -> Text { zone.format("%a %-d %b", date.start_of_day()) }

pub fn long_date(date: Date) -> Text { "{short_date(date)} {date.year}" }
