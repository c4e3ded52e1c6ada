// Plays generated steps against the server, and compares it with a plain model of a pairing.
import calls { Seen }
import server/scenarios
import server/scenarios { kill, start }
import ../share/schedules { Side }
import ../share/statuses { TripStatus }
import ./account { joined, signed_in }
import ./cast { Cast, anns_trip }
import ./main { play }
import ./offers
import ./pairing { Offer }
import ./proposals
import ./state { max_trips_ever }
import ./trips

type Step =
  | accept(Side)
  | accept_first_offer
  | decline(Side)
  | change_dates
  | change_yacht
  | call_off
  | lay_up_or_return_kyma
  | disable_and_enable_ann
  | restart

data Model {
  offer: Offer,
  accepted: List<Side> = [],
  is_first_offer: Bool = true,
  laid_up_id: Text? = none,
}

fn Model.is_firm(self) -> Bool { @accepted.has(:outbound) and @accepted.has(:homeward) }

fn Model.status(self, side: Side) -> TripStatus {
  if @is_firm() { :firm } else if @accepted.has(side) { :accepted } else { :offered }
}

fn Model.can_sail(self, offer: Offer) -> Bool { @laid_up_id != offer.yacht_id }

fn Model.unanswered(self, offer: Offer) -> Model {
  Model { offer, is_first_offer: false, laid_up_id: @laid_up_id }
}

test "a pairing is firm exactly when both have accepted since its last change" (steps: List<Step>)
    with scenarios {
  set_time_limit(5m)
  play(() => {
    var cast = Cast()
    _ = cast.propose()
    old_screen = Seen.of(cast.offer(:outbound).terms)
    var model = Model { offer: cast.first_offer() }
    for step in steps {
      play_step(edit cast, edit model, step, old_screen)
      expect cast.trip_statuses() == Side.all.map(side => model.status(side))
      expect cast.offer(:homeward).terms.schedule == model.offer.schedule
    }
  })
}

fn play_step(edit cast: Cast, edit model: Model, step: Step, old_screen: Seen<offers.Terms>) {
  match step {
    :accept(side) if not model.can_sail(model.offer) => { expect cast.accept(side) fails _ }
    :accept(side) => {
      cast.accept(side)
      model.accepted.push(side)
    }
    :accept_first_offer => {
      is_allowed = model.is_first_offer and model.can_sail(model.offer)
      expect (cast.ann.send(Server.offers.accept(old_screen)) fails _) != is_allowed
      if is_allowed { model.accepted.push(:outbound) }
    }
    :decline(side) if model.is_firm() => { expect cast.decline(side) fails _ }
    :decline(side) => {
      cast.decline(side)
      model = propose_again(cast, model)
    }
    :call_off => {
      cast.broker.send(Server.proposals.call_off(cast.standing(), ""))
      model = propose_again(cast, model)
    }
    :change_dates | :change_yacht => {
      offer = changed_offer(cast, model.offer, step)
      expect (cast.change(offer) succeeds) == model.can_sail(offer)
      if model.can_sail(offer) { model = model.unanswered(offer) }
    }
    :lay_up_or_return_kyma => {
      model.laid_up_id = if model.laid_up_id is none { some(cast.kyma) } else { none }
      cast.set_kyma_laid_up(model.laid_up_id is not none)
    }
    :disable_and_enable_ann => disable_and_enable_ann(edit cast, edit model)
    :restart => {
      kill()
      start([])
    }
  }
}

fn disable_and_enable_ann(edit cast: Cast, edit model: Model) {
  name = cast.ann.send(Server.account.my_name())
  for is_disabled in [true, false] { cast.set_disabled(name, is_disabled) }
  cast.ann = signed_in(name)
  if model.is_firm() { return }
  expect cast.trip_statuses() == [:withdrawn, :looking]

  // She needs a new trip to go on, and in a long run, a new account for that.
  if cast.ann.send(Server.trips.mine()).size == max_trips_ever { cast.ann = joined("new-{name}") }
  cast.out = cast.ann.send(Server.trips.add(anns_trip()))
  model = propose_again(cast, model)
}

fn propose_again(cast: Cast, model: Model) -> Model {
  var offer = cast.first_offer()
  if not model.can_sail(offer) { offer.yacht_id = cast.avra }
  _ = cast.broker.send(Server.proposals.propose(cast.out, cast.home, offer))
  model.unanswered(offer)
}

fn changed_offer(cast: Cast, offer: Offer, step: Step) -> Offer {
  if step is :change_yacht {
    return Offer {
      ..offer,
      yacht_id: if offer.yacht_id == cast.kyma { cast.avra } else { cast.kyma },
    }
  }

  (early, late) = (cast.first_offer().schedule, cast.later_offer().schedule)
  Offer { ..offer, schedule: if offer.schedule == early { late } else { early } }
}
