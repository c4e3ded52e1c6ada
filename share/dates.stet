// Dates are always written with the month's name, since the parties come from many countries.
import time
import time { Date }

pub const weekday_names: List<Text> = ["Mon", "Tue", "Wed", "Thu", "Fri", "Sat", "Sun"]

pub fn weekday(day: Date) -> Text { weekday_names[time.days_between(day.monday(), day)] }

pub fn short(day: Date) -> Text { "{day.day} {time.month_names[day.month - 1].first_bytes(3)}" }

pub fn long(day: Date) -> Text { "{weekday(day)} {short(day)} {day.year}" }

pub fn month_name(month: time.YearMonth) -> Text {
  "{time.month_names[month.month - 1]} {month.year}"
}

// The server refuses a start date that's years away, so this can't run off the calendar.
pub fn after(day: Date, days: Int) -> Date {
  claim time.days_between(day, result) == days

  day.plus_days(days) else panic("that's past 9999")
}

// The year is only written once if they share it.
pub fn span(first: Date, last: Date, joined_by: Str = "–") -> Text {
  first_year = if first.year == last.year { "" } else { " {first.year}" }
  "{short(first)}{first_year} {joined_by} {short(last)} {last.year}"
}
