// Plays generated steps against the server, and compares it with a plain model of a pairing.
import calls { Seen }
import server/scenarios
import server/scenarios { kill, start }
import ../share/schedules { Side }
import ../share/statuses { TripStatus }
import ./cast { Cast }
import ./main { play }
import ./offers
import ./pairing { Offer }
import ./proposals

type Step =
  | accept(Side)
  | accept_first_offer
  | decline(Side)
  | change_dates
  | change_yacht
  | call_off
  | restart

data Model { offer: Offer, accepted: List<Side> = [], is_first_offer: Bool = true }

fn Model.is_firm(self) -> Bool { @accepted.has(:outbound) and @accepted.has(:homeward) }

fn Model.status(self, side: Side) -> TripStatus {
  if @is_firm() { :firm } else if @accepted.has(side) { :accepted } else { :offered }
}

fn unanswered(offer: Offer) -> Model { Model { offer, is_first_offer: false } }

test "a pairing is firm exactly when both have accepted since its last change" (steps: List<Step>)
    with scenarios {
  set_time_limit(5m)
  play(() => {
    cast = Cast()
    _ = cast.propose()
    old_screen = Seen.of(cast.offer(:outbound).terms)
    var model = Model { offer: cast.first_offer() }
    for step in steps {
      play_step(cast, edit model, step, old_screen)
      expect cast.trip_statuses() == Side.all.map(side => model.status(side))
      expect cast.offer(:homeward).terms.schedule == model.offer.schedule
    }
  })
}

fn play_step(cast: Cast, edit model: Model, step: Step, old_screen: Seen<offers.Terms>) {
  match step {
    :accept(side) => {
      cast.accept(side)
      model.accepted.push(side)
    }
    :accept_first_offer => {
      expect (cast.ann.send(Server.offers.accept(old_screen)) fails _) != model.is_first_offer
      if model.is_first_offer { model.accepted.push(:outbound) }
    }
    :decline(side) if model.is_firm() => { expect cast.decline(side) fails _ }
    :decline(side) => {
      cast.decline(side)
      model = propose_again(cast)
    }
    :call_off => {
      cast.broker.send(Server.proposals.call_off(cast.standing(), ""))
      model = propose_again(cast)
    }
    :change_dates | :change_yacht => {
      model = unanswered(changed_offer(cast, model.offer, step))
      cast.change(model.offer)
    }
    :restart => {
      kill()
      start([])
    }
  }
}

fn propose_again(cast: Cast) -> Model {
  _ = cast.propose()
  unanswered(cast.first_offer())
}

fn changed_offer(cast: Cast, offer: Offer, step: Step) -> Offer {
  if step is :change_yacht {
    return Offer {
      ..offer,
      yacht_id: if offer.yacht_id == cast.kyma { cast.avra } else { cast.kyma },
    }
  }

  (early, late) = (cast.first_offer().schedule, cast.later_offer().schedule)
  Offer { ..offer, schedule: if offer.schedule == early { late } else { early } }
}
