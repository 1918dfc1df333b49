import ./samples { closing, january, weekdays_only }

fn number(day: Int) -> Int { january(day).day_number() }

test "a date is open if its weekday is, and it isn't closed" (calendar: Calendar, date: Date) {
  has_weekday = calendar.weekdays.has(Weekday.all[date.weekday() - 1])
  expect calendar.is_open(date.day_number()) == (has_weekday and not calendar.closed.has(date))
  expect not Calendar { ..calendar, closed: Set.of([date]) }.is_open(date.day_number())
}

test "the first open day skips weekends and closed dates" {
  expect weekdays_only.first_open(number(8)) == number(8)
  expect weekdays_only.first_open(number(each(9, 10, 11))) == number(11)
  expect closing(11, 15).first_open(number(9)) == number(18)
}

test "open days are counted from the first, and may end on a closed one" {
  expect weekdays_only.after_open_days(number(each(9, 11)), 2) == number(13)
  expect weekdays_only.after_open_days(number(14), 2) == number(16)
  expect closing(11, 15).after_open_days(number(8), 2) == number(19)
}

test "the weeks go on after the last date that there is" {
  friday = Date.of(9999, 12, 31) else panic("that's a date")
  expect weekdays_only.first_open(friday.day_number() + 1) == friday.day_number() + 3
  expect date_of(friday.day_number()) == friday and date_of(friday.day_number() + 1) is none
}
