// The pairings, as brokers see them.
import calls
import time { Date }
import server/backend { Now, Staff, User }
import ../share/passages { Route }
import ../share/schedules { Side }
import ../share/statuses { Answer }
import ../share/yachts { Yacht }
import ./access
import ./greek_time { today }
import ./pairing { Happening, Offer, Pairing }
import ./proposals { Standing }
import ./state { State }

const max_listed = 2_000

pub data PairedParty { trip_id: Text, name: Text, people: Int, answer: Answer }

// `saving` is both parties' fees together.
pub data ShownPairing {
  standing: Standing,
  route: Route,
  offer: Offer,
  yacht: Yacht,
  outbound: PairedParty,
  homeward: PairedParty,
  saving: Int,
}

// The newest come first.
export query list(staff: Staff, db: State, now: Now) -> List<ShownPairing> {
  (broker, day) = (User.of_staff(staff), today(now))
  listed(db, day, max_listed).map(((id, saved)) => shown(db, broker, id, saved, day))
}

fn listed(db: State, day: Date, newest: Size) -> List<(Text, Pairing)> {
  // However many pairings come after it, none is left out until it has ended or is over.
  claim every id: Text {
    if db.pairings.row(id) is some(saved)
        and saved.ending is none
        and not saved.offer.schedule.is_over(day) {
      result.any(it => it.0 == id)
    }
  }

  recent = Set.of(db.pairings.all().reversed().limit(newest).keys())
  db.pairings.all().reversed().to_list().filter(((id, it)) => {
    recent.has(id) or (it.is_live() and not it.offer.schedule.is_over(day))
  })
}

pub data HistoryLine { at: Moment, text: Text, reason: Text }
pub data PairingDetails { pairing: ShownPairing, history: List<HistoryLine> }

export query one(staff: Staff, db: State, now: Now, id: Text) -> PairingDetails {
  saved = db.pairings.get(id) else fail calls.not_found("There's no such pairing.")
  pairing = shown(db, User.of_staff(staff), id, saved, today(now))
  history = saved.history.map(event => HistoryLine {
    at: event.at,
    text: describe(db, pairing, event.what),
    reason: if event.what is :ended(:declined(_, reason) | :called_off(reason)) {
      reason
    } else {
      ""
    },
  })

  PairingDetails { pairing, history }
}

pub fn shown(db: State, broker: User, id: Str, saved: Pairing, day: Date) -> ShownPairing {
  // A broker never tells a party that dates are firm, or accepted, when they aren't.
  claim if succeeds {
    result.offer == saved.offer
      and (result.standing.status is :firm | :under_way | :sailed) == saved.is_agreed()
      and result.outbound.trip_id == saved.pair.outbound.trip_id
      and result.outbound.answer == saved.answer(:outbound)
      and result.homeward.trip_id == saved.pair.homeward.trip_id
      and result.homeward.answer == saved.answer(:homeward)
  }

  claim if succeeds {
    result.outbound.people == saved.pair.outbound.people
      and result.homeward.people == saved.pair.homeward.people
  }

  ShownPairing {
    standing: Standing(id, saved, day),
    route: saved.pair.route,
    offer: saved.offer,
    yacht: db.yacht_of(saved.offer),
    outbound: paired_party(db, broker, saved, :outbound),
    homeward: paired_party(db, broker, saved, :homeward),
    saving: saved.pair.saving(),
  }
}

fn paired_party(db: State, broker: User, saved: Pairing, side: Side) -> PairedParty {
  leg = saved.pair.leg(side)
  name = access.contact(db, broker, leg.trip_id).party.name
  PairedParty { trip_id: leg.trip_id, name, people: leg.people, answer: saved.answer(side) }
}

fn ShownPairing.name_of(self, side: Side) -> Text {
  if side is :outbound { @outbound.name } else { @homeward.name }
}

fn describe(db: State, pairing: ShownPairing, what: Happening) -> Text {
  match what {
    :offered(offer) => "Offered {db.yacht_of(offer).name} from {offer.schedule.both_starts()}"
    :accepted(side) => "{pairing.name_of(side)} accepted"
    :head_count_changed(side, before, after) =>
      "{pairing.name_of(side)} went from {before.with_noun("person", "people")} to {after}"
    :ended(:declined(side, _)) => "{pairing.name_of(side)} declined"
    :ended(:called_off(_)) => "Called off"
  }
}
