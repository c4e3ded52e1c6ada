import ./dates { date, june }
import ./schedules { weeks_from }

pub fn charter(yacht_id: Str, first: Date, last: Date, note: EntryNote = "") -> Entry {
  Entry { yacht_id, kind: :charter, first, last, note }
}

pub fn yard(yacht_id: Str, first: Date, last: Date) -> Entry {
  Entry { yacht_id, kind: :yard, first, last }
}

// Entries at either end of a pairing that needs its yacht from 5 through 22 June, and whether each
// clashes with it.
pub fn at_the_edges(yacht_id: Str) -> List<(Entry, Bool)> {
  [
    (charter(yacht_id, date("2027-05-29"), june(3)), false),
    (charter(yacht_id, date("2027-05-29"), june(4)), true),
    (yard(yacht_id, june(1), june(4)), false),
    (yard(yacht_id, june(1), june(5)), true),
    (charter(yacht_id, june(22), june(26)), true),
    (yard(yacht_id, june(22), june(26)), true),
    (charter(yacht_id, june(23), june(26)), false),
    (yard(yacht_id, june(23), june(26)), false),
  ]
}

test "a charter and a pairing each take a day for cleaning, and yard time doesn't" {
  for (entry, clashes) in at_the_edges("kyma") {
    expect entry.clashes_with(weeks_from(5, 14)) == clashes
  }
}

test "an entry clashes with a pairing that it surrounds, or whose yacht is waiting in port" {
  expect yard("kyma", june(1), june(30)).clashes_with(weeks_from(5, 14))
  expect yard("kyma", june(16), june(16)).clashes_with(weeks_from(5, 19))
}
