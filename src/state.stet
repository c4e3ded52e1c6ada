// What the server saves, and the rules that it follows. Rows are held in memory, and each change is
// synced to a log on disk before the reply is sent.
import time { Date }
import server/members
import server/private_rows { Private }
import server/saved_state
import server/store
import ../share/entries { Entry }
import ../share/fees { Tariff }
import ../share/plans { Party, Plan }
import ../share/schedules { Side }
import ../share/yachts { Yacht }
import ./access
import ./calendar_rules
import ./greek_time
import ./pairing { Offer, Pairing }
import ./pairing_rules
import ./roles { Role }

// A form shows the message that follows each `where`.
pub type UserName = Text
  where not it.is_blank() and it.char_count() <= 100, "Enter a name of up to 100 characters."

pub data Trip { owner_id: Text, plan: Plan, is_withdrawn: Bool = false }

// Whether the party still wants this trip, and could still start it.
pub fn Trip.is_open(self, day: Date) -> Bool {
  not @is_withdrawn and @plan.starts.any(start => start >= day)
}

// Trips are never removed, so this is all that keeps one account from filling the server's memory.
// It's ten a year for twenty years.
pub const max_trips_ever = 200

pub data TripIndexes { owner: store.Index<Text>, last_start: store.Index<Date> }

pub TripIndexes is store.Indexes<Text, Trip> {
  fn add_keys(edit self, _id: Text, trip: Trip) {
    @owner.add(trip.owner_id)
    if not trip.is_withdrawn and trip.plan.starts.max() is some(last) { @last_start.add(last) }
  }
}

// Who is on a trip. This is kept apart, so that matching never has to read it.
pub data Contact { party: Party, email: Text }

pub data PairingIndexes {
  trip: store.Index<Text>,
  held_trip: store.Index<Text>,
  held_yacht: store.Index<Text>,
}

pub PairingIndexes is store.Indexes<Text, Pairing> {
  fn add_keys(edit self, _id: Text, saved: Pairing) {
    @trip.add(saved.pair.outbound.trip_id)
    @trip.add(saved.pair.homeward.trip_id)
    if not saved.is_live() { return }

    // The store refuses a change that would put a trip in two live pairings.
    @held_trip.add_unique(saved.pair.outbound.trip_id)
    @held_trip.add_unique(saved.pair.homeward.trip_id)
    @held_yacht.add(saved.offer.yacht_id)
  }
}

// `taken_until` is the number of the last day that an entry takes, so the past can be passed over.
pub data EntryIndexes { yacht: store.Index<Text>, taken_until: store.Index<Int> }

pub EntryIndexes is store.Indexes<Text, Entry> {
  fn add_keys(edit self, _id: Text, entry: Entry) {
    @yacht.add(entry.yacht_id)
    @taken_until.add(entry.span().last)
  }
}

pub type State {
  // By user id. Show these to others, and not email addresses.
  pub names: store.Table<Text, UserName> = store.Table(),
  pub yachts: store.Table<Text, Yacht> = store.Table(),                             // by id
  pub trips: store.Table<Text, Trip, store.InMemory, TripIndexes> = store.Table(),  // by id
  pub contacts: store.Table<Text, Private<Contact>> = store.Table(),                // by trip id
  pub pairings: store.Table<Text, Pairing, store.InMemory, PairingIndexes> = store.Table(),
  pub entries: store.Table<Text, Entry, store.InMemory, EntryIndexes> = store.Table(),
  pub tariff: Tariff = Tariff {},
}

pub State is store.Tables

pub fn State.yacht_of(self, offer: Offer) -> Yacht {
  @yachts.get(offer.yacht_id) else panic("a yacht is never removed")
}

// Whether the pairing's yacht is laid up while this party still has a use for her.
pub fn State.is_yacht_unavailable(self, saved: Pairing, side: Side, day: Date) -> Bool {
  needs_yacht = saved.is_live() and day <= saved.offer.schedule.sailing(side).end()
  needs_yacht and @yacht_of(saved.offer).is_laid_up
}

pub const database = saved_state.Database<State>.new()

// Users sign in with an email address that they've shown is theirs. Their session is in a cookie.
pub const store_options: saved_state.Options = saved_state.Options {
  members: members.Options {
    token_transport: :cookie,
    names: :confirmed_emails,
    // So that an admin who leaves can be removed by another. Any admin can then demote or disable
    // the rest.
    top_role: Role.admin.rank(),
  },
}

pub State is saved_state.Stored {
  keeps_members = true
  keeps_jobs = true
  staff_role = Role.broker.rank()  // The lowest rank for an export that takes `Staff`.

  // This runs after every change, whichever mutation, job or sign-up made it. If a rule is broken,
  // nothing is saved. state.tests and the two *_rules.tests break each rule on purpose.
  fn rules(before: State, after: State, edit tx: saved_state.Tx) {
    State { names, yachts, trips, contacts, pairings: _, entries: _, tariff } = after
    is_broker = tx.role >= Role.broker.rank()
    today = greek_time.today(tx.now)

    only_own_name = names.all_changes(before.names, (member_id, _, _) => member_id == tx.user_id)
    tx.guard_rule("only a broker can set someone else's name", only_own_name or is_broker)

    same_fleet = yachts.all_changes(before.yachts, (_, _, _) => false)
    kept_fleet = tx.keeps_rule("only a broker keeps the fleet", same_fleet or is_broker)
    proved require kept_fleet

    kept_fee = tx.keeps_rule("only a broker sets the fee", tariff == before.tariff or is_broker)
    proved require kept_fee

    only_own_trips = trips.all_changes(before.trips, (id, old_trip, new_trip) => {
      trip = new_trip else return false
      previous = old_trip else return trip.owner_id == tx.user_id

      // The exception is for an offer that an earlier release left open with a disabled account.
      may_withdraw = is_broker
        or (access.is_disabled(tx.members, trip.owner_id)
          and pairing_rules.is_freed_by_decline(before, after, id, tx.user_id))
      trip.owner_id == previous.owner_id
        and (trip.owner_id == tx.user_id
          or (may_withdraw and trip == Trip { ..previous, is_withdrawn: true }))
    })

    kept_trips = tx.keeps_rule("only its party can add or edit a trip", only_own_trips)
    proved require kept_trips

    within_limit = trips.all_new_values(
      before.trips,
      it => it.owner_id,
      owner_id => trips.count_by(it => it.owner, owner_id) <= max_trips_ever,
    )

    kept_limit = tx.keeps_rule("an account's trips are limited", within_limit)
    proved require kept_limit

    only_own_contacts = contacts.all_changes(before.contacts, (id, _, contact) => {
      contact?.owner == tx.user_id and trips.get(id)?.owner_id == tx.user_id
    })

    kept_contacts = tx.keeps_rule("only its party can say who is on a trip", only_own_contacts)
    proved require kept_contacts

    kept_offers = tx.keeps_rule(
      "only a broker makes or changes an offer",
      is_broker or pairing_rules.offers_are_unchanged(before, after),
    )
    proved require kept_offers

    kept_clearing = tx.keeps_rule(
      "a change of dates or yacht clears both acceptances",
      pairing_rules.new_offers_are_unanswered(before, after),
    )
    proved require kept_clearing

    kept_parties =
      tx.keeps_rule("nobody is paired with themselves", pairing_rules.parties_differ(before, after))
    proved require kept_parties

    kept_answers = tx.keeps_rule(
      "nobody answers for another party",
      pairing_rules.answers_are_by(before, after, tx.user_id),
    )
    proved require kept_answers

    kept_firm = tx.keeps_rule(
      "only a broker calls a pairing off, or undoes a firm one",
      is_broker or pairing_rules.nothing_is_called_off(before, after),
    )
    proved require kept_firm

    kept_settled = tx.keeps_rule(
      "a pairing keeps its parties and its fee, and stays ended",
      pairing_rules.settled_facts_stay(before, after),
    )
    proved require kept_settled

    kept_own_counts = tx.keeps_rule(
      "only a party changes its own head count",
      pairing_rules.head_counts_are_by(before, after, tx.user_id),
    )
    proved require kept_own_counts

    kept_standing = tx.keeps_rule(
      "a new head count leaves the offer and its answers alone",
      pairing_rules.head_counts_leave_the_rest(before, after),
    )
    proved require kept_standing

    kept_counts = tx.keeps_rule(
      "a head count can't be changed after its pairing's first day",
      pairing_rules.head_counts_are_in_time(before, after, today),
    )
    proved require kept_counts

    kept_berths = tx.keeps_rule(
      "the yacht starts from home, with berths for either party",
      pairing_rules.yachts_suit(before, after, today),
    )
    proved require kept_berths

    kept_boats = tx.keeps_rule(
      "a yacht that has been accepted stays the same boat",
      pairing_rules.accepted_yachts_stay(before, after, today),
    )
    proved require kept_boats

    kept_service = tx.keeps_rule(
      "a laid-up yacht isn't offered",
      pairing_rules.offered_yachts_are_in_service(before, after),
    )
    proved require kept_service

    kept_seaworthy = tx.keeps_rule(
      "no pairing becomes firm while its yacht is laid up",
      pairing_rules.newly_firm_yachts_are_in_service(before, after),
    )
    proved require kept_seaworthy

    kept_starts = tx.keeps_rule(
      "a day that has passed isn't offered",
      pairing_rules.offers_are_in_time(before, after, today),
    )
    proved require kept_starts

    kept_lapsing = tx.keeps_rule(
      "a lapsed offer can't be accepted",
      pairing_rules.acceptances_are_in_time(before, after, today),
    )
    proved require kept_lapsing

    kept_sailed = tx.keeps_rule(
      "a firm pairing can't be changed after its first day",
      pairing_rules.sailed_pairings_stay(before, after, today),
    )
    proved require kept_sailed

    kept_dates = tx.keeps_rule(
      "no start date is added to a trip whose pairing is under way or sailed",
      pairing_rules.sailed_trips_gain_no_starts(before, after, today),
    )
    proved require kept_dates

    kept_answerable = tx.keeps_rule(
      "a disabled account gets no offer",
      pairing_rules.offers_can_be_answered(before, after, tx.members),
    )
    proved require kept_answerable

    kept_enabled = tx.keeps_rule(
      "no pairing becomes firm while either account is disabled",
      pairing_rules.newly_firm_parties_are_enabled(before, after, tx.members),
    )
    proved require kept_enabled

    kept_wanted = tx.keeps_rule(
      "a disabled account's trip is withdrawn when its pairing ends",
      pairing_rules.freed_trips_are_wanted(before, after, tx.members),
    )
    proved require kept_wanted

    same_calendars = calendar_rules.entries_are_unchanged(before, after)
    kept_calendars = tx.keeps_rule("only a broker keeps a calendar", same_calendars or is_broker)
    proved require kept_calendars

    kept_promises = tx.keeps_rule(
      "no change to a calendar alters a firm pairing",
      same_calendars or calendar_rules.firm_pairings_are_unchanged(before, after),
    )
    proved require kept_promises
  }

  // These are also tested on all the saved rows when a new release starts.
  fn invariants(before: State, after: State, edit checks: saved_state.Checks) {
    kept_plans = checks.keeps_rule(
      "each party is offered what it asked for",
      pairing_rules.plans_are_followed(before, after),
    )
    proved require kept_plans

    kept_yachts =
      checks.keeps_rule("no yacht is promised twice", pairing_rules.yachts_are_free(before, after))
    proved require kept_yachts

    kept_clear = checks.keeps_rule(
      "no pairing clashes with its yacht's calendar",
      calendar_rules.nothing_clashes(before, after),
    )
    proved require kept_clear

    kept_trips = checks.keeps_rule(
      "no trip is in two pairings at once",
      pairing_rules.trips_are_free(before, after),
    )
    proved require kept_trips
  }
}
