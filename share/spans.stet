// A run of days for which a yacht is taken, by a pairing or by an entry on her calendar.
import time { YearMonth }
import ./schedules { Schedule }

// Both ends are included. They're day numbers, which can't run off the calendar.
pub data Span { first: Int, last: Int }

pub fn Span.of_month(month: YearMonth) -> Span {
  Span { first: month.first_day().day_number(), last: month.last_day().day_number() }
}

pub fn Span.overlaps(self, other: Span) -> Bool { @first <= other.last and other.first <= @last }

// The longest that a pairing could hold the same yacht, if it began on `start`.
pub fn Span.room_from(self, start: Int) -> Int {
  claim every other: Schedule {
    if other.span().first == start { @overlaps(other.span()) == (result < other.days_held()) }
  }

  if @last < start { Int.max_value() } else { @first - start }
}
