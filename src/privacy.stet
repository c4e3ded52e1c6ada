// Proves that what a sailor is sent doesn't depend on another party's saved name, phone number,
// notes or email address, or on the yachts' calendars. Nothing calls this code. Add a proof for
// each new export that sailors may use.
import calls { Edit, Seen }
import server/backend { Now, Tx, User }
import server/private_rows { Private }
import server/store
import ../share/entries { Entry }
import ../share/plans { Note }
import ./matches
import ./offers
import ./offers { ShownOffer, Terms }
import ./roles { Role }
import ./state { Contact, EntryIndexes, State }
import ./trips
import ./trips { Details, Request, ShownTrip }

// The saved data, other details that the party on one trip might have given, and other entries that
// the brokers might have made.
pub data Worlds {
  real: State,
  trip_id: Text,
  other_contact: Contact,
  other_entries: store.Table<Text, Entry, store.InMemory, EntryIndexes>,
}

// Leaves the details alone if `user` may see them. This doesn't ask access.stet, or a mistake there
// would change the rule along with the code.
fn Worlds.disguised_from(self, user: User) -> State {
  var db = copy @real
  if user.role < Role.broker.rank() { db.entries = copy @other_entries }
  stored = db.contacts.get(@trip_id) else return db
  if stored.owner != user.id and user.role < Role.broker.rank() {
    db.contacts.put(@trip_id, Private(stored.owner, @other_contact))
  }

  db
}

// A refusal could give a secret away too.
type Outcome<T, E> = replied(T) | refused(E)

fn outcome<T, E>(take db: State, call: fn(edit State) -> T fails E) -> Outcome<T, E> {
  // allow(lost-edit): Only the reply is compared.
  :replied(call(edit db) catch refusal { return :refused(refusal) })
}

pub type Proved = ProofOnly<Bool>

fn Worlds.agree<T, E>(self, user: User, call: fn(edit State) -> T fails E) -> Proved {
  first = outcome(copy @real, call)
  second = outcome(@disguised_from(user), call)
  proof_only(identical(first, second))
}

// ## Queries

pub fn own_trips(worlds: Worlds, user: User, now: Now) -> Proved fails nothing {
  claim result

  worlds.agree(user, db => trips.mine(user, db, now))
}

pub fn one_trip(worlds: Worlds, user: User, now: Now, id: Text) -> Proved fails nothing {
  claim result

  worlds.agree(user, db => trips.one(user, db, now, id))
}

pub fn latest_offer(worlds: Worlds, user: User, now: Now, id: Text) -> Proved fails nothing {
  claim result

  worlds.agree(user, db => offers.latest(user, db, now, id))
}

pub fn match_count(worlds: Worlds, user: User, now: Now, id: Text) -> Proved fails nothing {
  // The count is meant to avoid clashes, so it does depend on the calendars.
  proved require identical(worlds.other_entries, worlds.real.entries)
  claim result

  worlds.agree(user, db => matches.count_for(user, db, now, id))
}

// ## Mutations

pub fn editing(worlds: Worlds, user: User, now: Now, id: Text, change: Edit<Details>) -> Proved
    fails nothing {
  claim result

  worlds.agree(user, db => trips.update(user, edit db, now, id, change))
}

pub fn withdrawing(
  worlds: Worlds,
  user: User,
  edit tx: Tx,
  edit same_tx: Tx,
  seen: Seen<Request>,
) -> Proved fails nothing {
  proved require identical(tx, same_tx)
  claim result

  first = outcome(copy worlds.real, db => trips.withdraw(user, edit db, edit tx, seen))
  second =
    outcome(worlds.disguised_from(user), db => trips.withdraw(user, edit db, edit same_tx, seen))
  proof_only(identical(first, second))
}

pub fn adding(worlds: Worlds, user: User, edit tx: Tx, edit same_tx: Tx, details: Details) -> Proved
    fails nothing {
  proved require identical(tx, same_tx)
  claim result

  first = outcome(copy worlds.real, db => trips.add(user, edit db, edit tx, details))
  second =
    outcome(worlds.disguised_from(user), db => trips.add(user, edit db, edit same_tx, details))
  proof_only(identical(first, second))
}

pub fn accepting(
  worlds: Worlds,
  user: User,
  edit tx: Tx,
  edit same_tx: Tx,
  seen: Seen<Terms>,
) -> Proved fails nothing {
  proved require identical(tx, same_tx)
  claim result

  first = outcome(copy worlds.real, db => offers.accept(user, edit db, edit tx, seen))
  second =
    outcome(worlds.disguised_from(user), db => offers.accept(user, edit db, edit same_tx, seen))
  proof_only(identical(first, second))
}

pub fn declining(
  worlds: Worlds,
  user: User,
  edit tx: Tx,
  edit same_tx: Tx,
  seen: Seen<Terms>,
  reason: Note,
) -> Proved fails nothing {
  proved require identical(tx, same_tx)
  claim result

  first = outcome(copy worlds.real, db => offers.decline(user, edit db, edit tx, seen, reason))
  second = outcome(
    worlds.disguised_from(user),
    db => offers.decline(user, edit db, edit same_tx, seen, reason),
  )
  proof_only(identical(first, second))
}
