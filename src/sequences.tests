// Plays generated steps against the server, and compares it with a plain model of a pairing.
import calls { Seen }
import server/scenarios
import server/scenarios { kill, start }
import ../share/dates
import ../share/dates { june }
import ../share/entries { Entry, EntryKind }
import ../share/plans { HeadCount }
import ../share/schedules { Side }
import ../share/statuses { TripStatus }
import ./account { joined, signed_in }
import ./calendar { ListedEntry }
import ./cast { Cast, anns_trip }
import ./main { play }
import ./offers
import ./pairing { Offer }
import ./proposals
import ./state { max_trips_ever }
import ./trips

// An entry for Kyma, which begins `offset` days after 1 June.
data Absence { kind: EntryKind, offset: Offset, extra_days: ExtraDays }

type Offset = Int where 0 <= it <= 32
type ExtraDays = Int where 0 <= it <= 2

type Step =
  | accept(Side)
  | accept_first_offer
  | decline(Side)
  | change_dates
  | change_yacht
  | set_people(Side, HeadCount)
  | call_off
  | lay_up_or_return_kyma
  | disable_and_enable_ann
  | add_or_move_entry(Absence)
  | remove_entry
  | restart

// `berths` is by yacht id, and `people` has Ann's head count and then Bo's.
data Model {
  offer: Offer,
  berths: Map<Text, Int>,
  people: List<Int> = [4, 6],
  accepted: List<Side> = [],
  is_first_offer: Bool = true,
  laid_up_id: Text? = none,
  listed: ListedEntry? = none,
}

fn Model.is_firm(self) -> Bool { @accepted.has(:outbound) and @accepted.has(:homeward) }

fn Model.status(self, side: Side) -> TripStatus {
  if @is_firm() { :firm } else if @accepted.has(side) { :accepted } else { :offered }
}

fn Model.can_sail(self, offer: Offer) -> Bool {
  @laid_up_id != offer.yacht_id
    and not (@listed is some(it) and share_a_day(it.entry, offer))
    and @people.all(count => count <= @berths[offer.yacht_id])
}

// The second party is aboard for 7 nights, and then there's a cleaning day.
fn share_a_day(entry: Entry, offer: Offer) -> Bool {
  needed = offer.schedule.outbound.start.through(dates.after(offer.schedule.homeward.start, 8))
  var taken = entry.first.through(entry.last)
  if entry.kind is :charter { taken.push(dates.after(entry.last, 1)) }
  entry.yacht_id == offer.yacht_id and taken.any(day => needed.has(day))
}

fn Model.unanswered(self, offer: Offer) -> Model {
  Model { ..self, offer, accepted: [], is_first_offer: false }
}

test "a pairing is firm exactly when both have accepted since its last change" (steps: List<Step>)
    with scenarios {
  set_time_limit(5m)
  play(() => {
    var cast = Cast()
    _ = cast.propose()
    old_screen = Seen.of(cast.offer(:outbound).terms)
    berths = Map.of([(cast.kyma, 6), (cast.avra, 8)], it => it)
    var model = Model { offer: cast.first_offer(), berths }
    for step in steps {
      play_step(edit cast, edit model, step, old_screen)
      expect cast.trip_statuses() == Side.all.map(side => model.status(side))
      terms = cast.offer(:homeward).terms
      expect terms.schedule == model.offer.schedule
      expect cast.bo.send(Server.trips.one(cast.home)).unavailable_yacht
        == if model.laid_up_id == model.offer.yacht_id { some("Kyma") } else { none }
      expect cast.people_on_trips() == model.people
      expect cast.people_on_pairing(terms.pairing_id) == model.people
      if model.listed is some(it) { expect cast.entry(it.id) == it.entry }
    }
  })
}

fn play_step(edit cast: Cast, edit model: Model, step: Step, old_screen: Seen<offers.Terms>) {
  match step {
    :accept(side) if not model.can_sail(model.offer) => { expect cast.accept(side) fails _ }
    :accept(side) => {
      cast.accept(side)
      model.accepted.push(side)
    }
    :accept_first_offer => {
      is_allowed = model.is_first_offer and model.can_sail(model.offer)
      expect (cast.ann.send(Server.offers.accept(old_screen)) fails _) != is_allowed
      if is_allowed { model.accepted.push(:outbound) }
    }
    :decline(side) if model.is_firm() => { expect cast.decline(side) fails _ }
    :decline(side) => {
      cast.decline(side)
      model = propose_again(cast, model)
    }
    :call_off => {
      cast.broker.send(Server.proposals.call_off(cast.standing(), ""))
      model = propose_again(cast, model)
    }
    :change_dates | :change_yacht => {
      offer = changed_offer(cast, model.offer, step)
      expect (cast.change(offer) succeeds) == model.can_sail(offer)
      if model.can_sail(offer) { model = model.unanswered(offer) }
    }
    :set_people(side, people) => {
      has_room = people <= model.berths[model.offer.yacht_id]
      expect (cast.set_people(side, people) succeeds) == has_room
      if has_room { model.people[Int(side)] = people }
    }
    :lay_up_or_return_kyma => {
      model.laid_up_id = if model.laid_up_id is none { some(cast.kyma) } else { none }
      cast.set_kyma_laid_up(model.laid_up_id is not none)
    }
    :disable_and_enable_ann => disable_and_enable_ann(edit cast, edit model)
    :add_or_move_entry(absence) => add_or_move_entry(cast, edit model, absence)
    :remove_entry => {
      if model.listed.take() is some(it) { cast.remove_entry(it.id, it.entry) }
    }
    :restart => {
      kill()
      start([])
    }
  }
}

fn disable_and_enable_ann(edit cast: Cast, edit model: Model) {
  name = cast.ann.send(Server.account.my_name())
  for is_disabled in [true, false] { cast.set_disabled(name, is_disabled) }
  cast.ann = signed_in(name)
  if model.is_firm() { return }
  expect cast.trip_statuses() == [:withdrawn, :looking]

  // She needs a new trip to go on, and in a long run, a new account for that.
  if cast.ann.send(Server.trips.mine()).size == max_trips_ever { cast.ann = joined("new-{name}") }
  cast.out = cast.ann.send(Server.trips.add(anns_trip()))
  model.people[0] = 4
  model = propose_again(cast, model)
}

fn add_or_move_entry(cast: Cast, edit model: Model, absence: Absence) {
  first = dates.after(june(1), absence.offset)
  entry = Entry {
    yacht_id: cast.kyma,
    kind: absence.kind,
    first,
    last: dates.after(first, absence.extra_days),
  }

  clashes = share_a_day(entry, model.offer)
  if clashes { expect cast.enter(entry) fails e and e.kind is :invalid }
  if clashes and model.is_firm() {
    expect cast.offers_in_way(entry) fails e and e.kind is :invalid
    return
  }

  shown = cast.offers_in_way(entry)
  expect shown.map(it => it.offer) == if clashes { [model.offer] } else { [] }
  if edit model.listed is some(it) {
    cast.edit_entry(it.id, it.entry, entry, shown)
    it.entry = entry
  } else {
    model.listed = ListedEntry { id: cast.enter(entry, shown), entry }
  }

  if clashes { model = propose_again(cast, model) }
}

fn propose_again(cast: Cast, model: Model) -> Model {
  var offer = cast.first_offer()
  if not model.can_sail(offer) { offer.yacht_id = cast.avra }
  _ = cast.broker.send(Server.proposals.propose(cast.out, cast.home, offer))
  model.unanswered(offer)
}

fn changed_offer(cast: Cast, offer: Offer, step: Step) -> Offer {
  if step is :change_yacht {
    return Offer {
      ..offer,
      yacht_id: if offer.yacht_id == cast.kyma { cast.avra } else { cast.kyma },
    }
  }

  (early, late) = (cast.first_offer().schedule, cast.later_offer().schedule)
  Offer { ..offer, schedule: if offer.schedule == early { late } else { early } }
}
