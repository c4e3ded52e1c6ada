// What becomes of a disabled account's trips. Its party can't sign in to answer an offer, so none
// of them may wait on one, or be matched again.
// - Its offers are called off at once, and the trips that are then in no pairing are withdrawn.
// - A firm pairing stays, since the other party counts on it. If that ends later, the trip that it
//   frees is withdrawn then.
import server/backend { Tx }
import server/members { Members }
import ./access
import ./holds
import ./pairing { Pair, Pairing }
import ./proposals
import ./state { State, Trip }

// ## As the account is disabled

pub fn release_trips(edit db: State, edit tx: Tx, owner_id: Str) {
  claim every id: Text {
    identical(db.pairings.row(id), (old db).pairings.row(id))
      or proposals.is_offer_called_off((old db).pairings.row(id), db.pairings.row(id))
  }

  claim every id: Text {
    if (old db).trips.row(id)?.owner_id == owner_id { holds.has_no_open_offer(db, id) }
  }

  offers = open_offers(db, owner_id)
  proposals.call_off_offers(edit db, edit tx, offers)
  withdraw_unpaired_trips(edit db, owner_id)
}

// These include the offers that have lapsed. None comes twice, as nobody is paired with themselves.
fn open_offers(db: State, owner_id: Str) -> List<(Text, Pairing)> {
  claim every trip_id: Text {
    if db.trips.row(trip_id)?.owner_id == owner_id
        and holds.on_trip(db, trip_id) is some((id, held))
        and not held.is_agreed() {
      result.any(it => it.0 == id)
    }
  }

  db.trips
    .all_with_key(it => it.owner, owner_id)
    .keys()
    .filter_map(trip_id => holds.on_trip(db, trip_id))
    .filter(((_, held)) => not held.is_firm())
}

fn withdraw_unpaired_trips(edit db: State, owner_id: Str) {
  for id in db.trips.all_with_key(it => it.owner, owner_id).keys() {
    invariant every other: Text {
      holds.is_unpaired(old db, other) or identical(db.trips.row(other), (old db).trips.row(other))
    }

    invariant every other: Text {
      is_same_or_withdrawn((old db).trips.row(other), db.trips.row(other))
    }

    if holds.on_trip(db, id) is none {
      _ = db.trips.update(id, trip => { trip.is_withdrawn = true })
    }
  }
}

pub spec fn is_same_or_withdrawn(before: Trip?, after: Trip?) -> Bool {
  identical(after, before)
    or (before is some(was) and identical(after, some(Trip { ..was, is_withdrawn: true })))
}

// ## When a pairing ends later

// Whatever declines or calls off a pairing calls this, once that's saved. It leaves alone the trip
// of a party that can still sign in.
pub fn withdraw_freed_trips(edit db: State, freed: Pair, accounts: Members) {
  withdraw_if_disabled(edit db, freed.outbound.trip_id, accounts)
  withdraw_if_disabled(edit db, freed.homeward.trip_id, accounts)
}

fn withdraw_if_disabled(edit db: State, id: Str, accounts: Members) {
  if holds.on_trip(db, id) is not none { panic("no trip is in two pairings at once") }
  trip = db.trips.get(id) else panic("a trip is never removed")
  if access.is_disabled(accounts, trip.owner_id) {
    db.trips.put(id, Trip { ..trip, is_withdrawn: true })
  }
}
