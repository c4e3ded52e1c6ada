// The rules about trips, and who is on them. `State.rules` applies them to every change.
import server/members { Members }
import server/saved_state { Tx }
import ./access
import ./state { State, Trip, max_trips_ever }

pub fn enforce(before: State, after: State, edit tx: Tx, is_broker: Bool) {
  trips_by_party = tx.keeps_rule(
    "only its party can add or edit a trip",
    trips_are_by(before, after, tx.user_id, is_broker, tx.members),
  )
  proved require trips_by_party

  within_limit = tx.keeps_rule("an account's trips are limited", trips_are_limited(before, after))
  proved require within_limit

  contacts_by_party = tx.keeps_rule(
    "only its party can say who is on a trip",
    contacts_are_by(before, after, tx.user_id),
  )
  proved require contacts_by_party
}

// All that anyone but its party may do to a trip is withdraw it.
fn trips_are_by(
  before: State,
  after: State,
  user_id: Str,
  is_broker: Bool,
  accounts: Members,
) -> Bool {
  after.trips.all_changes(before.trips, (id, old_trip, new_trip) => {
    trip = new_trip else return false
    previous = old_trip else return trip.owner_id == user_id

    // The exception is for an offer that an earlier release left open with a disabled account.
    may_withdraw = is_broker
      or (access.is_disabled(accounts, trip.owner_id)
        and is_freed_by_decline(before, after, id, user_id))
    trip.owner_id == previous.owner_id
      and (trip.owner_id == user_id
        or (may_withdraw and trip == Trip { ..previous, is_withdrawn: true }))
  })
}

// Whether this change is `user_id` declining the pairing that held the trip.
fn is_freed_by_decline(before: State, after: State, trip_id: Str, user_id: Str) -> Bool {
  before.pairings.all_with_key(it => it.held_trip, trip_id).keys().any(id => {
    after.pairings.get(id) is some(now)
      and now.ending is some(:declined(side, _))
      and now.pair.leg(side).owner_id == user_id
  })
}

fn trips_are_limited(before: State, after: State) -> Bool {
  after.trips.all_new_values(
    before.trips,
    it => it.owner_id,
    owner_id => after.trips.count_by(it => it.owner, owner_id) <= max_trips_ever,
  )
}

fn contacts_are_by(before: State, after: State, user_id: Str) -> Bool {
  after.contacts.all_changes(before.contacts, (id, _, contact) => {
    contact?.owner == user_id and after.trips.get(id)?.owner_id == user_id
  })
}
