// Who may see and do what. An export that's only for brokers takes `Staff`, and the others get
// their rows from these functions.
import calls
import server/backend { User }
import server/members { Members }
import server/private_rows
import ../share/schedules { Side }
import ./pairing { Pair, Pairing }
import ./roles { Role }
import ./state { Contact, State, Trip }

pub fn is_broker(user: User) -> Bool { user.role >= Role.broker.rank() }

// Someone who's only invited isn't an admin yet.
pub fn is_admin(accounts: Members, id: Str) -> Bool {
  accounts.get(id) is some(member) and member.role >= Role.admin.rank() and not member.invited
}

pub fn is_disabled(accounts: Members, id: Str) -> Bool { accounts.get(id)?.disabled == true }

pub fn is_either_disabled(accounts: Members, pair: Pair) -> Bool {
  is_disabled(accounts, pair.outbound.owner_id) or is_disabled(accounts, pair.homeward.owner_id)
}

pub type TripAction = see | change | withdraw

// The first row that matches wins.
table is_allowed(action: TripAction, by_owner: Bool, by_broker: Bool) -> Bool {
  _                 | true | _    => true
  :see or :withdraw | _    | true => true
  _                 | _    | _    => false
}

pub fn may(user: User, saved: Trip, action: TripAction) -> Bool {
  is_allowed(action, saved.owner_id == user.id, is_broker(user))
}

// Returns the trip if `user` may do `action` to it. A stranger can't tell that it exists.
pub fn trip(db: State, user: User, id: Str, action: TripAction) -> Trip {
  claim if succeeds {
    result.owner_id == user.id or user.role >= Role.broker.rank()
  }

  saved = db.trips.get(id) else fail no_such_trip()
  if not may(user, saved, :see) { fail no_such_trip() }
  if not may(user, saved, action) { fail calls.forbidden("Only the party itself can do that.") }
  saved
}

// This is the only way to look inside a saved contact.
pub fn contact(db: State, user: User, trip_id: Str) -> Contact {
  claim if succeeds {
    db.contacts.row(trip_id)?.owner == user.id or user.role >= Role.broker.rank()
  }

  stored = db.contacts.get(trip_id) else fail no_such_trip()
  reader = private_rows.read_as(if is_broker(user) { stored.owner } else { user.id })
  stored.read(reader) else fail no_such_trip()
}

// Returns the pairing if `user` speaks for the party on that side of it.
pub fn own_pairing(db: State, user: User, id: Str, side: Side) -> Pairing {
  if db.pairings.get(id) is some(saved) and saved.pair.leg(side).owner_id == user.id {
    return saved
  }

  fail calls.not_found("You have no such offer.")
}

pub fn no_such_trip() -> calls.CallError { calls.not_found("There's no such trip.") }
