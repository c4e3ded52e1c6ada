// What the server saves, and the rules that it follows. Rows are held in memory, and each change is
// synced to a log on disk before the reply is sent.
import time { Date }
import server/members
import server/private_rows { Private }
import server/saved_state
import server/store
import ../share/entries { Entry }
import ../share/fees { Tariff }
import ../share/plans { Party, Plan }
import ../share/schedules { Side }
import ../share/yachts { Yacht }
import ./calendar_rules
import ./greek_time
import ./pairing { Offer, Pairing }
import ./pairing_rules
import ./roles { Role }
import ./trip_rules

// A form shows the message that follows each `where`.
pub type UserName = Text
  where not it.is_blank() and it.char_count() <= 100, "Enter a name of up to 100 characters."

pub data Trip { owner_id: Text, plan: Plan, is_withdrawn: Bool = false }

// Whether the party still wants this trip, and could still start it.
pub fn Trip.is_open(self, day: Date) -> Bool {
  not @is_withdrawn and @plan.starts.any(start => start >= day)
}

// Trips are never removed, so this is all that keeps one account from filling the server's memory.
// It's ten a year for twenty years.
pub const max_trips_ever = 200

pub data TripIndexes { owner: store.Index<Text>, last_start: store.Index<Date> }

pub TripIndexes is store.Indexes<Text, Trip> {
  fn add_keys(edit self, _id: Text, trip: Trip) {
    @owner.add(trip.owner_id)
    if not trip.is_withdrawn and trip.plan.starts.max() is some(last) { @last_start.add(last) }
  }
}

// Who is on a trip. This is kept apart, so that matching never has to read it.
pub data Contact { party: Party, email: Text }

pub data PairingIndexes {
  trip: store.Index<Text>,
  held_trip: store.Index<Text>,
  held_yacht: store.Index<Text>,
}

pub PairingIndexes is store.Indexes<Text, Pairing> {
  fn add_keys(edit self, _id: Text, saved: Pairing) {
    @trip.add(saved.pair.outbound.trip_id)
    @trip.add(saved.pair.homeward.trip_id)
    if not saved.is_live() { return }

    // The store refuses a change that would put a trip in two live pairings.
    @held_trip.add_unique(saved.pair.outbound.trip_id)
    @held_trip.add_unique(saved.pair.homeward.trip_id)
    @held_yacht.add(saved.offer.yacht_id)
  }
}

// `taken_until` is the number of the last day that an entry takes, so the past can be passed over.
pub data EntryIndexes { yacht: store.Index<Text>, taken_until: store.Index<Int> }

pub EntryIndexes is store.Indexes<Text, Entry> {
  fn add_keys(edit self, _id: Text, entry: Entry) {
    @yacht.add(entry.yacht_id)
    @taken_until.add(entry.span().last)
  }
}

pub type State {
  // By user id. Show these to others, and not email addresses.
  pub names: store.Table<Text, UserName> = store.Table(),
  pub yachts: store.Table<Text, Yacht> = store.Table(),                             // by id
  pub trips: store.Table<Text, Trip, store.InMemory, TripIndexes> = store.Table(),  // by id
  pub contacts: store.Table<Text, Private<Contact>> = store.Table(),                // by trip id
  pub pairings: store.Table<Text, Pairing, store.InMemory, PairingIndexes> = store.Table(),
  pub entries: store.Table<Text, Entry, store.InMemory, EntryIndexes> = store.Table(),
  pub tariff: Tariff = Tariff {},
}

pub State is store.Tables

pub fn State.yacht_of(self, offer: Offer) -> Yacht {
  @yachts.get(offer.yacht_id) else panic("a yacht is never removed")
}

// The name of the pairing's yacht, if she's laid up while this party still has a use for her.
pub fn State.unavailable_yacht(self, saved: Pairing, side: Side, day: Date) -> Text? {
  if not saved.is_live() or saved.offer.schedule.sailing(side).end() < day { return none }
  yacht = @yacht_of(saved.offer)
  if yacht.is_laid_up { some(yacht.name) } else { none }
}

pub const database = saved_state.Database<State>.new()

// Users sign in with an email address that they've shown is theirs. Their session is in a cookie.
pub const store_options: saved_state.Options = saved_state.Options {
  members: members.Options {
    token_transport: :cookie,
    names: :confirmed_emails,
    // So that an admin who leaves can be removed by another. Any admin can then demote or disable
    // the rest.
    top_role: Role.admin.rank(),
  },
}

pub State is saved_state.Stored {
  keeps_members = true
  keeps_jobs = true
  staff_role = Role.broker.rank()  // The lowest rank for an export that takes `Staff`.

  // This runs after every change, whichever mutation, job or sign-up made it. If a rule is broken,
  // nothing is saved. A new rule goes in the `enforce` function for its subject, with a test beside
  // that file which breaks it on purpose. Its `proved require` has it proved of every route.
  fn rules(before: State, after: State, edit tx: saved_state.Tx) {
    State { names, yachts, trips: _, contacts: _, pairings: _, entries: _, tariff } = after
    is_broker = tx.role >= Role.broker.rank()
    today = greek_time.today(tx.now)

    only_own_name = names.all_changes(before.names, (member_id, _, _) => member_id == tx.user_id)
    tx.guard_rule("only a broker can set someone else's name", only_own_name or is_broker)

    same_fleet = yachts.all_changes(before.yachts, (_, _, _) => false)
    fleet_by_broker = tx.keeps_rule("only a broker keeps the fleet", same_fleet or is_broker)
    proved require fleet_by_broker

    fee_by_broker =
      tx.keeps_rule("only a broker sets the fee", tariff == before.tariff or is_broker)
    proved require fee_by_broker

    trip_rules.enforce(before, after, edit tx, is_broker)
    pairing_rules.enforce_changes(before, after, edit tx, is_broker)
    pairing_rules.enforce_head_counts(before, after, edit tx, today)
    pairing_rules.enforce_yachts(before, after, edit tx, today)
    pairing_rules.enforce_deadlines(before, after, edit tx, today)
    pairing_rules.enforce_disabled_accounts(before, after, edit tx)
    calendar_rules.enforce(before, after, edit tx, is_broker)
  }

  // A rule goes here if it has to be true of the rows whoever saved them, and whenever. These are
  // also tested on all the saved rows when a new release starts.
  fn invariants(before: State, after: State, edit checks: saved_state.Checks) {
    plans_followed = checks.keeps_rule(
      "each party is offered what it asked for",
      pairing_rules.plans_are_followed(before, after),
    )
    proved require plans_followed

    yachts_held_once =
      checks.keeps_rule("no yacht is promised twice", pairing_rules.yachts_are_free(before, after))
    proved require yachts_held_once

    no_clashes = checks.keeps_rule(
      "no pairing clashes with its yacht's calendar",
      calendar_rules.nothing_clashes(before, after),
    )
    proved require no_clashes

    trips_held_once = checks.keeps_rule(
      "no trip is in two pairings at once",
      pairing_rules.trips_are_free(before, after),
    )
    proved require trips_held_once
  }
}
