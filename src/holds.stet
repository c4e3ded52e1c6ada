// Which live pairings hold a trip or a yacht, and what clashes with her calendar.
import time { Date }
import ../share/entries { Entry }
import ../share/yachts { Yacht }
import ./pairing { Offer, Pairing }
import ./state { State }

pub fn on_trip(db: State, trip_id: Str) -> (Text, Pairing)? {
  claim (result is none) == is_unpaired(db, trip_id)

  db.pairings.find(it => it.held_trip, trip_id)
}

pub spec fn is_unpaired(db: State, trip_id: Str) -> Bool {
  every id: Text {
    if db.pairings.row(id) is some(other) and other.is_live() {
      other.pair.outbound.trip_id != trip_id and other.pair.homeward.trip_id != trip_id
    }
  }
}

// Whether the trip is either in a firm pairing or in none.
pub spec fn has_no_open_offer(db: State, trip_id: Str) -> Bool {
  every id: Text {
    if db.pairings.row(id) is some(other) and other.is_live() and not other.is_agreed() {
      other.pair.outbound.trip_id != trip_id and other.pair.homeward.trip_id != trip_id
    }
  }
}

pub fn on_yacht(db: State, yacht_id: Str) -> List<(Text, Pairing)> {
  claim every (id, held) in result {
    db.pairings.row(id) is some(saved) and identical(saved, held) and holds_yacht(held, yacht_id)
  }

  db.pairings.all_with_key(it => it.held_yacht, yacht_id).to_list()
}

spec fn holds_yacht(saved: Pairing, yacht_id: Str) -> Bool {
  saved.ending is none and saved.offer.yacht_id == yacht_id
}

// Whether no pairing but `pairing_id` needs the offer's yacht on its dates.
pub fn is_free(db: State, offer: Offer, pairing_id: Str) -> Bool {
  claim result == every id: Text {
    if id != pairing_id
        and db.pairings.row(id) is some(other)
        and holds_yacht(other, offer.yacht_id) {
      not other.offer.schedule.clashes_with(offer.schedule)
    }
  }

  on_yacht(db, offer.yacht_id).all(((id, other)) => {
    id == pairing_id or not other.offer.schedule.clashes_with(offer.schedule)
  })
}

// Whether a yacht like this would do for each of its pairings that isn't over.
pub fn would_suit(db: State, yacht_id: Str, yacht: Yacht, today: Date) -> Bool {
  claim result == every id: Text {
    if db.pairings.row(id) is some(other) and holds_yacht(other, yacht_id) {
      other.offer.schedule.is_over(today) or other.pair.can_sail(yacht)
    }
  }

  on_yacht(db, yacht_id)
    .all(((_, held)) => held.offer.schedule.is_over(today) or held.pair.can_sail(yacht))
}

// Whether no party has accepted the yacht, other than for pairings that are over.
pub fn nobody_counts_on(db: State, yacht_id: Str, today: Date) -> Bool {
  claim result == every id: Text {
    if db.pairings.row(id) is some(other) and holds_yacht(other, yacht_id) {
      other.offer.schedule.is_over(today)
        or not (other.has_accepted(:outbound) or other.has_accepted(:homeward))
    }
  }

  on_yacht(db, yacht_id).all(((_, held)) => {
    held.offer.schedule.is_over(today)
      or not (held.answer(:outbound) is :accepted or held.answer(:homeward) is :accepted)
  })
}

// Whether no entry takes the offer's yacht on a day that it needs her.
pub fn is_calendar_clear(db: State, offer: Offer) -> Bool {
  claim result == every id: Text {
    if db.entries.row(id) is some(entry) and entry.yacht_id == offer.yacht_id {
      not entry.clashes_with(offer.schedule)
    }
  }

  db.entries
    .all_with_key(it => it.yacht, offer.yacht_id)
    .to_list()
    .all(((_, entry)) => not entry.clashes_with(offer.schedule))
}

// The pairings that need the entry's yacht on a day that it takes her.
pub fn clashing_with(db: State, entry: Entry) -> List<(Text, Pairing)> {
  claim every (id, held) in result {
    db.pairings.row(id) is some(saved) and identical(saved, held) and is_in_way(held, entry)
  }

  claim every id: Text {
    if db.pairings.row(id) is some(saved) and is_in_way(saved, entry) {
      result.any(it => it.0 == id)
    }
  }

  claim result.is_empty() == nothing_is_in_way(db, entry)

  on_yacht(db, entry.yacht_id).filter(((_, held)) => entry.clashes_with(held.offer.schedule))
}

pub spec fn is_in_way(saved: Pairing, entry: Entry) -> Bool {
  holds_yacht(saved, entry.yacht_id) and entry.clashes_with(saved.offer.schedule)
}

pub spec fn nothing_is_in_way(db: State, entry: Entry) -> Bool {
  every id: Text {
    if db.pairings.row(id) is some(saved) { not is_in_way(saved, entry) }
  }
}

// The entries that take `day` or a later one, with their ids. The key is the yacht's id.
pub fn entries_from(db: State, day: Date) -> Map<Text, List<(Text, Entry)>> {
  var found = Map<Text, List<(Text, Entry)>>()
  for row in db.entries.all_by(it => it.taken_until).from(day.day_number()) {
    entry = row.value()
    found.get_or_insert(entry.yacht_id, []).push((row.key(), entry))
  }

  found
}
