// Reads from the store what matching needs.
import time { Date }
import ../share/spans { Span }
import ./holds
import ./matching { Boat, Seeker }
import ./state { State, Trip }

pub fn seeker(id: Str, trip: Trip) -> Seeker {
  Seeker { id, owner_id: trip.owner_id, plan: trip.plan }
}

// The trips that could still start, and aren't in a pairing.
pub fn seekers(db: State, today: Date) -> List<Seeker> {
  open = db.trips.all_by(it => it.last_start).from(today).map(row => seeker(row.key(), row.value()))
  open.filter(it => holds.on_trip(db, it.id) is none)
}

// A pairing that's being changed isn't in its own way, so `except` leaves out its booking.
pub fn boats(db: State, today: Date, except: Str = "") -> List<Boat> {
  entries = holds.entries_from(db, today)
  var in_service = List<Boat>()
  for row in db.yachts.all() {
    (id, yacht) = (row.key(), row.value())
    if yacht.is_laid_up { continue }
    others = holds.on_yacht(db, id).filter(((pairing_id, _)) => pairing_id != except)
    var taken = others.map(((_, held)) => held.offer.schedule.span())
    if entries.get(id) is some(hers) { taken.append(hers.map(((_, entry)) => entry.span())) }
    in_service.push(Boat { id, yacht, taken })
  }

  in_service
}
