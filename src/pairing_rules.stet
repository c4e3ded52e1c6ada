// The rules about pairings, by subject. A section begins with the list of its rules, which
// `State.rules` applies to every change, and goes on with what each of them tests.
import time { Date }
import server/members { Members }
import server/saved_state { Tx }
import ../share/schedules { Side }
import ./access
import ./holds
import ./pairing { Leg, Offer, Pair, Pairing }
import ./state { State }

// ## Who may change a pairing, and how

pub fn enforce_changes(before: State, after: State, edit tx: Tx, is_broker: Bool) {
  offers_by_broker = tx.keeps_rule(
    "only a broker makes or changes an offer",
    is_broker or offers_are_unchanged(before, after),
  )
  proved require offers_by_broker

  answers_cleared = tx.keeps_rule(
    "a change of dates or yacht clears both acceptances",
    new_offers_are_unanswered(before, after),
  )
  proved require answers_cleared

  two_parties = tx.keeps_rule("nobody is paired with themselves", parties_differ(before, after))
  proved require two_parties

  answers_by_party =
    tx.keeps_rule("nobody answers for another party", answers_are_by(before, after, tx.user_id))
  proved require answers_by_party

  call_offs_by_broker = tx.keeps_rule(
    "only a broker calls a pairing off, or undoes a firm one",
    is_broker or nothing_is_called_off(before, after),
  )
  proved require call_offs_by_broker

  settled_stays = tx.keeps_rule(
    "a pairing keeps its parties and its fee, and stays ended",
    settled_facts_stay(before, after),
  )
  proved require settled_stays
}

fn offers_are_unchanged(before: State, after: State) -> Bool {
  after.pairings.all_new_values(before.pairings, it => it.offer, _ => false)
}

fn new_offers_are_unanswered(before: State, after: State) -> Bool {
  after.pairings.all_changes(before.pairings, (_, was, changed) => {
    now = changed else return true
    was?.offer == now.offer or (now.outbound_accepted is none and now.homeward_accepted is none)
  })
}

// `Pair` only compares the owners that it names. This asks the trips themselves.
fn parties_differ(before: State, after: State) -> Bool {
  after.pairings.all_changes(before.pairings, (_, was, changed) => {
    pair = changed?.pair else return true
    is_same_pair(was, pair)
      or after.trips.get(pair.outbound.trip_id)?.owner_id
        != after.trips.get(pair.homeward.trip_id)?.owner_id
  })
}

fn answers_are_by(before: State, after: State, user_id: Str) -> Bool {
  names_the_owners = after.pairings.all_changes(before.pairings, (_, was, changed) => {
    pair = changed?.pair else return true
    is_same_pair(was, pair)
      or (after.trips.get(pair.outbound.trip_id)?.owner_id == pair.outbound.owner_id
        and after.trips.get(pair.homeward.trip_id)?.owner_id == pair.homeward.owner_id)
  })

  names_the_owners and after.pairings.all_changes(before.pairings, (_, was, changed) => {
    now = changed else return true
    answer_is_by(was, now, :outbound, user_id) and answer_is_by(was, now, :homeward, user_id)
  })
}

fn answer_is_by(saved: Pairing?, now: Pairing, side: Side, user_id: Str) -> Bool {
  earlier = if saved is some(was) and was.offer == now.offer { was.answer(side) } else { :waiting }
  now.pair.leg(side).owner_id == user_id or now.answer(side) == earlier
}

fn nothing_is_called_off(before: State, after: State) -> Bool {
  after.pairings.all_changes(before.pairings, (_, saved, changed) => {
    now = changed else return false
    was_firm = saved is some(was) and was.is_firm()
    now.ending is not some(:called_off(_)) and (now.is_firm() or not was_firm)
  })
}

fn settled_facts_stay(before: State, after: State) -> Bool {
  after.pairings.all_changes(before.pairings, (_, saved, changed) => {
    was = saved else return true
    was.is_live() and changed is some(now) and is_same_pair(saved, now.pair)
  })
}

// ## Head counts

pub fn enforce_head_counts(before: State, after: State, edit tx: Tx, today: Date) {
  counts_by_party = tx.keeps_rule(
    "only a party changes its own head count",
    head_counts_are_by(before, after, tx.user_id),
  )
  proved require counts_by_party

  counts_change_nothing_else = tx.keeps_rule(
    "a new head count leaves the offer and its answers alone",
    head_counts_leave_the_rest(before, after),
  )
  proved require counts_change_nothing_else

  counts_in_time = tx.keeps_rule(
    "a head count can't be changed after its pairing's first day",
    head_counts_are_in_time(before, after, today),
  )
  proved require counts_in_time
}

fn head_counts_are_by(before: State, after: State, user_id: Str) -> Bool {
  all_head_count_changes(before, after, (_, now, side) => {
    after.trips.get(now.pair.leg(side).trip_id)?.owner_id == user_id
  })
}

fn head_counts_leave_the_rest(before: State, after: State) -> Bool {
  all_head_count_changes(before, after, (was, now, _) => {
    now.offer == was.offer
      and now.revision == was.revision
      and now.outbound_accepted == was.outbound_accepted
      and now.homeward_accepted == was.homeward_accepted
      and now.ending == was.ending
  })
}

fn head_counts_are_in_time(before: State, after: State, today: Date) -> Bool {
  all_head_count_changes(before, after, (was, _, _) => is_in_time(was.offer, today))
}

// Tests each side whose head count has changed, with its pairing as it was and as it is now.
fn all_head_count_changes(
  before: State,
  after: State,
  is_allowed: fn(Pairing, Pairing, Side) -> Bool,
) -> Bool {
  after.pairings.all_changes(before.pairings, (_, saved, changed) => {
    (some(was), some(now)) = (saved, changed) else return true
    (now.pair.outbound.people == was.pair.outbound.people or is_allowed(was, now, :outbound))
      and (now.pair.homeward.people == was.pair.homeward.people or is_allowed(was, now, :homeward))
  })
}

// ## The yacht
// Either the pairing or the yacht can break their agreement, so these look at changes to both.

pub fn enforce_yachts(before: State, after: State, edit tx: Tx, today: Date) {
  yacht_suits = tx.keeps_rule(
    "the yacht starts from home, with berths for either party",
    yachts_suit(before, after, today),
  )
  proved require yacht_suits

  same_boat = tx.keeps_rule(
    "a yacht that has been accepted stays the same boat",
    accepted_yachts_stay(before, after, today),
  )
  proved require same_boat

  offered_in_service =
    tx.keeps_rule("a laid-up yacht isn't offered", offered_yachts_are_in_service(before, after))
  proved require offered_in_service

  firm_in_service = tx.keeps_rule(
    "no pairing becomes firm while its yacht is laid up",
    newly_firm_yachts_are_in_service(before, after),
  )
  proved require firm_in_service
}

fn yachts_suit(before: State, after: State, today: Date) -> Bool {
  offers_suit = after.pairings.all_new_values(
    before.pairings,
    it => (it.pair, it.offer),
    ((pair, offer)) => after.yachts.get(offer.yacht_id) is some(yacht) and pair.can_sail(yacht),
  )

  offers_suit and after.yachts.all_changes(before.yachts, (id, saved, changed) => {
    saved is none or (changed is some(yacht) and holds.would_suit(after, id, yacht, today))
  })
}

fn offered_yachts_are_in_service(before: State, after: State) -> Bool {
  after.pairings.all_new_values(
    before.pairings,
    it => it.offer,
    offer => after.yachts.get(offer.yacht_id)?.is_laid_up == false,
  )
}

fn newly_firm_yachts_are_in_service(before: State, after: State) -> Bool {
  after.pairings.all_changes(before.pairings, (_, was, changed) => {
    now = changed else return true
    not is_newly_firm(was, now) or after.yachts.get(now.offer.yacht_id)?.is_laid_up == false
  })
}

// An offer only has its yacht's id, so editing her would change what was accepted without asking.
fn accepted_yachts_stay(before: State, after: State, today: Date) -> Bool {
  after.yachts.all_changes(before.yachts, (id, saved, changed) => {
    was = saved else return true
    (changed is some(yacht) and yacht.is_same_boat(was)) or holds.nobody_counts_on(after, id, today)
  })
}

// ## Deadlines
// These compare the dates themselves, so that a slip in `Pairing.status` can't loosen them.

pub fn enforce_deadlines(before: State, after: State, edit tx: Tx, today: Date) {
  offered_in_time =
    tx.keeps_rule("a day that has passed isn't offered", offers_are_in_time(before, after, today))
  proved require offered_in_time

  accepted_in_time =
    tx.keeps_rule("a lapsed offer can't be accepted", acceptances_are_in_time(before, after, today))
  proved require accepted_in_time

  changed_in_time = tx.keeps_rule(
    "a firm pairing can't be changed after its first day",
    sailed_pairings_stay(before, after, today),
  )
  proved require changed_in_time

  starts_added_in_time = tx.keeps_rule(
    "no start date is added to a trip whose pairing is under way or sailed",
    sailed_trips_gain_no_starts(before, after, today),
  )
  proved require starts_added_in_time
}

fn offers_are_in_time(before: State, after: State, today: Date) -> Bool {
  after.pairings.all_new_values(before.pairings, it => it.offer, it => is_in_time(it, today))
}

fn acceptances_are_in_time(before: State, after: State, today: Date) -> Bool {
  after.pairings.all_new_values(
    before.pairings,
    it => it.outbound_accepted,
    it => is_in_time(it, today),
  )
    and after.pairings.all_new_values(
      before.pairings,
      it => it.homeward_accepted,
      it => is_in_time(it, today),
    )
}

fn sailed_pairings_stay(before: State, after: State, today: Date) -> Bool {
  after.pairings.all_old_rows(
    before.pairings,
    was => not was.is_firm() or is_in_time(was.offer, today),
  )
}

fn sailed_trips_gain_no_starts(before: State, after: State, today: Date) -> Bool {
  after.trips.all_changes(before.trips, (id, saved, changed) => {
    (some(was), some(now)) = (saved, changed) else return true
    (_, held) = holds.on_trip(before, id) else return true
    not held.is_firm()
      or is_in_time(held.offer, today)
      or now.plan.starts.all(start => was.plan.starts.has(start))
  })
}

// ## Accounts that can't sign in to answer

pub fn enforce_disabled_accounts(before: State, after: State, edit tx: Tx) {
  no_offer_if_disabled = tx.keeps_rule(
    "a disabled account gets no offer",
    offers_can_be_answered(before, after, tx.members),
  )
  proved require no_offer_if_disabled

  not_firm_if_disabled = tx.keeps_rule(
    "no pairing becomes firm while either account is disabled",
    newly_firm_parties_are_enabled(before, after, tx.members),
  )
  proved require not_firm_if_disabled

  withdrawn_if_disabled = tx.keeps_rule(
    "a disabled account's trip is withdrawn when its pairing ends",
    freed_trips_are_wanted(before, after, tx.members),
  )
  proved require withdrawn_if_disabled
}

fn offers_can_be_answered(before: State, after: State, accounts: Members) -> Bool {
  after.pairings.all_changes(before.pairings, (_, was, changed) => {
    now = changed else return true
    not is_newly_offered(was, now) or both_are_enabled(now.pair, accounts)
  })
}

fn newly_firm_parties_are_enabled(before: State, after: State, accounts: Members) -> Bool {
  after.pairings.all_changes(before.pairings, (_, was, changed) => {
    now = changed else return true
    not is_newly_firm(was, now) or both_are_enabled(now.pair, accounts)
  })
}

fn both_are_enabled(pair: Pair, accounts: Members) -> Bool {
  not access.is_disabled(accounts, pair.outbound.owner_id)
    and not access.is_disabled(accounts, pair.homeward.owner_id)
}

fn freed_trips_are_wanted(before: State, after: State, accounts: Members) -> Bool {
  after.pairings.all_changes(before.pairings, (_, _, changed) => {
    now = changed else return true
    now.is_live()
      or not (is_abandoned(after, now.pair.outbound, accounts)
        or is_abandoned(after, now.pair.homeward, accounts))
  })
}

fn is_abandoned(db: State, leg: Leg, accounts: Members) -> Bool {
  trip = db.trips.get(leg.trip_id) else return false
  not trip.is_withdrawn and access.is_disabled(accounts, trip.owner_id)
}

// ## What `State.invariants` holds of every saved pairing

// Either the pairing or its trip can break this, so it looks at changes to both.
pub fn plans_are_followed(before: State, after: State) -> Bool {
  offers_follow = after.pairings.all_changes(before.pairings, (_, was, changed) => {
    now = changed else return true
    not is_newly_offered(was, now)
      or (follows_trip(after, now, :outbound) and follows_trip(after, now, :homeward))
  })

  head_counts_follow =
    all_head_count_changes(before, after, (_, now, side) => follows_trip(after, now, side))

  offers_follow
    and head_counts_follow
    and after.trips.all_changes(before.trips, (id, saved, changed) => {
      (_, held) = holds.on_trip(after, id) else return true
      saved is none
        or (changed is some(trip)
          and not trip.is_withdrawn
          and held.follows(held.pair.side_of(id), trip.plan))
    })
}

fn follows_trip(db: State, held: Pairing, side: Side) -> Bool {
  trip = db.trips.get(held.pair.leg(side).trip_id) else return false
  not trip.is_withdrawn and held.follows(side, trip.plan)
}

pub fn yachts_are_free(before: State, after: State) -> Bool {
  after.pairings.all_changes(before.pairings, (id, was, changed) => {
    now = changed else return true
    not is_newly_offered(was, now) or holds.is_free(after, now.offer, id)
  })
}

pub fn trips_are_free(before: State, after: State) -> Bool {
  after.pairings.all_changes(before.pairings, (_, saved, changed) => {
    now = changed else return true
    held_them_already = saved is some(was) and was.is_live() and is_same_pair(saved, now.pair)
    not now.is_live()
      or held_them_already
      or (is_held_once(after, now.pair.outbound.trip_id)
        and is_held_once(after, now.pair.homeward.trip_id))
  })
}

fn is_held_once(db: State, trip_id: Str) -> Bool {
  db.pairings.count_by(it => it.held_trip, trip_id) == 1
}

// ## Helpers for several sections

// Whether it was saved with this pair, or with one that differs only in its head counts.
fn is_same_pair(saved: Pairing?, pair: Pair) -> Bool {
  was = saved?.pair else return false
  pair == Pair {
    ..was,
    outbound: Leg { ..was.outbound, people: pair.outbound.people },
    homeward: Leg { ..was.homeward, people: pair.homeward.people },
  }
}

fn is_in_time(offer: Offer?, today: Date) -> Bool {
  first_day = offer?.schedule.outbound.start else return true
  today <= first_day
}

fn is_newly_offered(was: Pairing?, now: Pairing) -> Bool {
  now.is_live() and was?.offer != now.offer
}

fn is_newly_firm(saved: Pairing?, now: Pairing) -> Bool {
  now.is_firm() and not (saved is some(was) and was.is_firm())
}
