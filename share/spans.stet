// A run of days for which a yacht is taken, by a pairing or by an entry on her calendar.

// Both ends are included. They're day numbers, which can't run off the calendar.
pub data Span { first: Int, last: Int }

pub fn Span.overlaps(self, other: Span) -> Bool { @first <= other.last and other.first <= @last }
