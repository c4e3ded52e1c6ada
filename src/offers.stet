// A pairing from one party's side, and that party's answer to it.
import calls
import calls { Seen }
import time { Date }
import server/backend { Now, Tx, User }
import ../share/passages { Route }
import ../share/plans { HeadCount, Note }
import ../share/schedules { Schedule, Side }
import ../share/statuses { Answer, PairingStatus }
import ./access
import ./disabling
import ./greek_time { today }
import ./holds
import ./pairing { Pairing }
import ./party_mail
import ./state { State }

// All that a party's answer depends on. `route` is the way out, whichever side the party is on.
pub data Terms {
  pairing_id: Text,
  revision: Int,
  side: Side,
  route: Route,
  schedule: Schedule,
  yacht: Text,
  yacht_summary: Text,
  fee: Int,
}

fn Terms.new(db: State, pairing_id: Str, saved: Pairing, side: Side) -> Terms {
  yacht = db.yacht_of(saved.offer)
  Terms {
    pairing_id,
    revision: saved.revision,
    side,
    route: saved.pair.route,
    schedule: saved.offer.schedule,
    yacht: yacht.name,
    yacht_summary: yacht.summary(),
    fee: saved.pair.fee,
  }
}

// Whether the terms give this pairing's dates, and its yacht as the fleet describes her.
spec fn Terms.are_true_of(self, saved: Pairing, db: State) -> Bool {
  @revision == saved.revision
    and @route == saved.pair.route
    and @schedule == saved.offer.schedule
    and @fee == saved.pair.fee
    and db.yachts.row(saved.offer.yacht_id) is some(yacht)
    and @yacht == yacht.name
    and @yacht_summary == yacht.summary()
}

pub data ShownOffer {
  terms: Terms,
  status: PairingStatus,
  own_answer: Answer,
  other_answer: Answer,
  brokers_note: Text,
  unavailable_yacht: Text?,  // as `State.unavailable_yacht` gives it
}

fn ShownOffer.new(db: State, id: Str, saved: Pairing, side: Side, day: Date) -> ShownOffer {
  ShownOffer {
    terms: Terms(db, id, saved, side),
    status: saved.status(day),
    own_answer: saved.answer(side),
    other_answer: saved.answer(side.other()),
    brokers_note: if saved.ending is some(:called_off(reason)) { reason } else { "" },
    unavailable_yacht: db.unavailable_yacht(saved, side, day),
  }
}

// An offer reads the same whatever reason it was declined for. Only the prover uses this.
pub fn no_reason_is_shown(
  db: State,
  id: Str,
  saved: Pairing,
  side: Side,
  day: Date,
  reasons: (Note, Note),
  now: Moment,
) -> Bool fails nothing {
  claim result

  var first = copy saved, second = copy saved
  first.end(:declined(side.other(), reasons.0), now)
  second.end(:declined(side.other(), reasons.1), now)
  ShownOffer(db, id, first, side, day) == ShownOffer(db, id, second, side, day)
}

// It also reads the same whatever the other party changes its head count to. So that isn't shown,
// and terms that are open on a screen stay good.
pub fn no_head_count_is_shown(
  db: State,
  id: Str,
  saved: Pairing,
  side: Side,
  day: Date,
  people: HeadCount,
  now: Moment,
) -> Bool fails nothing {
  claim result

  var changed = copy saved
  changed.change_head_count(side.other(), people, now)
  ShownOffer(db, id, changed, side, day) == ShownOffer(db, id, saved, side, day)
}

// The last offer that was made for a trip, even if it has ended.
export query latest(user: User, db: State, now: Now, trip_id: Text) -> ShownOffer? {
  claim if succeeds and result is some(shown) {
    db.pairings.row(shown.terms.pairing_id) is some(offered)
      and shown.terms.are_true_of(offered, db)
      and offered.pair.leg(shown.terms.side).trip_id == trip_id
      and (shown.status is :firm | :under_way | :sailed) == offered.is_agreed()
      and shown.own_answer == offered.answer(shown.terms.side)
      and shown.other_answer == offered.answer(shown.terms.side.other())
  }

  // A party is never left with an old offer, or none, while a pairing holds its trip.
  claim if succeeds and holds.on_trip(db, trip_id) is some((held_id, _)) {
    result?.terms.pairing_id == held_id
  }

  _ = access.trip(db, user, trip_id, :see)
  all = db.pairings.all_with_key(it => it.trip, trip_id).to_list()
  (id, saved) = holds.on_trip(db, trip_id) else try all.last()
  ShownOffer(db, id, saved, saved.pair.side_of(trip_id), today(now))
}

export mutation accept(user: User, edit db: State, edit tx: Tx, seen: Seen<Terms>) {
  spec terms = seen.value
  spec was = (old db).pairings.row(terms.pairing_id)

  // A party can accept just the dates and the yacht that it was shown, while they're on offer,
  // she's in service and neither account is disabled.
  claim succeeds
    == (was is some(offered)
      and offered.pair.leg(terms.side).owner_id == user.id
      and terms.are_true_of(offered, old db)
      and offered.status(today(old tx.now)) is not :lapsed | :declined | :called_off
      and (old db).yachts.row(offered.offer.yacht_id)?.is_laid_up == false
      and (old tx.members).get(offered.pair.outbound.owner_id)?.disabled != true
      and (old tx.members).get(offered.pair.homeward.owner_id)?.disabled != true)

  // That offer is the one that's saved as accepted, and no other pairing is touched.
  claim if succeeds {
    db.pairings.row(terms.pairing_id) is some(saved)
      and saved.offer == was?.offer
      and saved.has_accepted(terms.side)
  }

  claim db.pairings.differs_only_at((old db).pairings, terms.pairing_id)

  var answered = pairing_to_answer(db, user, seen)
  if answered.status(today(tx.now)) is :lapsed {
    fail calls.invalid("This offer has lapsed, as its first day has passed.")
  }

  if db.yacht_of(answered.offer).is_laid_up {
    fail calls.invalid("This yacht is unavailable. Your broker will be in touch.")
  }

  // Disabling calls an offer off, but an earlier release may have left one. The party isn't told
  // why.
  if access.is_either_disabled(tx.members, answered.pair) {
    fail calls.invalid("This offer can't be accepted just now. Your broker will be in touch.")
  }

  if answered.answer(seen.value.side) is :accepted { return }
  answered.accept(seen.value.side, tx.now)
  db.pairings.put(seen.value.pairing_id, answered)
  if answered.is_firm() { party_mail.tell_both(edit tx, answered.pair, :firm) }
}

export mutation decline(user: User, edit db: State, edit tx: Tx, seen: Seen<Terms>, reason: Note) {
  spec terms = seen.value
  claim succeeds
    == ((old db).pairings.row(terms.pairing_id) is some(offered)
      and offered.pair.leg(terms.side).owner_id == user.id
      and terms.are_true_of(offered, old db)
      and offered.ending is none
      and not offered.is_agreed())
  claim if succeeds {
    db.pairings.row(terms.pairing_id)?.ending == some(:declined(terms.side, reason))
  }

  var answered = pairing_to_answer(db, user, seen)
  if answered.is_firm() {
    fail calls.invalid("Both parties have accepted, so only your broker can call this off.")
  }

  answered.end(:declined(seen.value.side, reason), tx.now)
  db.pairings.put(seen.value.pairing_id, answered)
  disabling.withdraw_freed_trips(edit db, answered.pair, tx.members)
  party_mail.tell(edit tx, answered.pair, seen.value.side.other(), :declined)
}

fn pairing_to_answer(db: State, user: User, seen: Seen<Terms>) -> Pairing {
  (id, side) = (seen.value.pairing_id, seen.value.side)
  saved = access.own_pairing(db, user, id, side)
  if not saved.is_live() {
    fail calls.invalid("This offer has been declined or called off.")
  }

  seen.check_unchanged(
    Terms(db, id, saved, side),
    message: "The broker has changed this offer. Look it over, and answer again.",
  )
  saved
}
