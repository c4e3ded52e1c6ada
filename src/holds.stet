// Which live pairings hold a trip or a yacht.
import time { Date }
import ../share/yachts { Yacht }
import ./pairing { Offer, Pairing }
import ./state { State }

pub fn on_trip(db: State, trip_id: Str) -> (Text, Pairing)? {
  db.pairings.find(it => it.held_trip, trip_id)
}

pub fn on_yacht(db: State, yacht_id: Str) -> List<(Text, Pairing)> {
  db.pairings.all_with_key(it => it.held_yacht, yacht_id).to_list()
}

// Whether no pairing but `pairing_id` needs the offer's yacht on its dates.
pub fn is_free(db: State, offer: Offer, pairing_id: Str) -> Bool {
  on_yacht(db, offer.yacht_id).all(((id, other)) => {
    id == pairing_id or not other.offer.schedule.clashes_with(offer.schedule)
  })
}

// Whether a yacht like this would do for each of its pairings that isn't over.
pub fn would_suit(db: State, yacht_id: Str, yacht: Yacht, today: Date) -> Bool {
  on_yacht(db, yacht_id)
    .all(((_, held)) => held.offer.schedule.is_over(today) or held.pair.can_sail(yacht))
}
