// Two trips on one yacht, from the broker's proposal to the parties' answers.
import time { Date }
import server/store
import ../share/passages { Route }
import ../share/plans { HeadCount, Note, Plan }
import ../share/schedules { Schedule, Side }
import ../share/statuses { Answer, PairingStatus }
import ../share/yachts { Yacht }

pub data Leg { trip_id: Text, owner_id: Text, people: HeadCount }

// The part of a pairing that never changes, apart from the head counts. `route` is the way out, and
// `fee` is what each party saves.
pub data Pair { route: Route, outbound: Leg, homeward: Leg, fee: Int }
  where outbound.owner_id != homeward.owner_id

pub fn Pair.leg(self, side: Side) -> Leg {
  if side is :outbound { @outbound } else { @homeward }
}

pub fn Pair.route_of(self, side: Side) -> Route {
  if side is :outbound { @route } else { @route.reversed() }
}

// The trip has to be one of the two.
pub fn Pair.side_of(self, trip_id: Str) -> Side {
  if @outbound.trip_id == trip_id { :outbound } else { :homeward }
}

pub fn Pair.with_head_count(self, side: Side, people: HeadCount) -> Pair {
  leg = Leg { ..@leg(side), people }
  if side is :outbound { Pair { ..self, outbound: leg } } else { Pair { ..self, homeward: leg } }
}

pub fn Pair.can_sail(self, yacht: Yacht) -> Bool {
  claim result
    == (yacht.home == @route.from
      and yacht.berths >= @outbound.people
      and yacht.berths >= @homeward.people)

  yacht.home == @route.from and yacht.berths >= @berths_needed()
}

pub fn Pair.berths_needed(self) -> Int { max(@outbound.people, @homeward.people) }

// Each party would have paid the fee.
pub fn Pair.saving(self) -> Int { 2 * @fee }

// What the broker proposes.
pub data Offer { yacht_id: Text, schedule: Schedule }

pub type Ending = declined(side: Side, reason: Note) | called_off(reason: Note)

pub type Happening =
  | offered(Offer)
  | accepted(Side)
  | ended(Ending)
  | head_count_changed(side: Side, before: HeadCount, after: HeadCount)

pub data Event { at: Moment, what: Happening }

// An acceptance is saved as the offer that was accepted, so it can't count for any other. Other
// modules can only give one by `accept`.
pub type Pairing {
  pub pair: Pair,
  pub offer: Offer,
  pub revision: Int = 1,
  pub readonly outbound_accepted: Offer? = none,
  pub readonly homeward_accepted: Offer? = none,
  pub ending: Ending? = none,
  pub history: List<Event> = [],
}

pub Pairing is store.Row

pub fn Pairing.new(pair: Pair, offer: Offer, now: Moment) -> Pairing {
  Pairing { pair, offer, history: [Event { at: now, what: :offered(offer) }] }
}

// A live pairing holds its trips and its yacht.
pub fn Pairing.is_live(self) -> Bool { @ending is none }

fn Pairing.accepted_by(self, side: Side) -> Offer? {
  if side is :outbound { @outbound_accepted } else { @homeward_accepted }
}

// What the brief means by firm. The status on a trip, an offer and a pairing's own page is claimed
// to agree with this.
pub spec fn Pairing.is_agreed(self) -> Bool {
  @ending is none and @outbound_accepted == @offer and @homeward_accepted == @offer
}

pub spec fn Pairing.has_accepted(self, side: Side) -> Bool {
  (side is :outbound and @outbound_accepted == @offer)
    or (side is :homeward and @homeward_accepted == @offer)
}

pub fn Pairing.is_firm(self) -> Bool {
  claim result == @is_agreed()

  @is_live() and @accepted_by(:outbound) == @offer and @accepted_by(:homeward) == @offer
}

pub fn Pairing.answer(self, side: Side) -> Answer {
  spec has_declined = @ending is some(:declined(who, _)) and who == side
  claim (result is :declined) == has_declined
  claim (result is :accepted) == (@has_accepted(side) and not has_declined)

  if @ending is some(:declined(decliner, _)) and decliner == side { return :declined }
  if @accepted_by(side) == @offer { :accepted } else { :waiting }
}

pub fn Pairing.status(self, today: Date) -> PairingStatus {
  spec is_past_first_day = @offer.schedule.outbound.start < today
  claim (result is :firm | :under_way | :sailed) == @is_agreed()
  claim (result is :firm) == (@is_agreed() and not is_past_first_day)
  claim (result is :sailed) == (@is_agreed() and @offer.schedule.is_over(today))
  claim (result is :proposed | :lapsed) == (@ending is none and not @is_agreed())
  claim if result is :proposed | :lapsed { (result is :lapsed) == is_past_first_day }

  if @ending is some(ending) {
    return if ending is :called_off(_) { :called_off } else { :declined }
  }

  has_begun = @offer.schedule.first_day() < today
  if not @is_firm() {
    return if has_begun { :lapsed } else { :proposed }
  }

  if not has_begun { return :firm }
  if @offer.schedule.is_over(today) { :sailed } else { :under_way }
}

// Whether this side gets what the plan asks for.
pub fn Pairing.follows(self, side: Side, plan: Plan) -> Bool {
  sailing = @offer.schedule.sailing(side)
  plan.route == @pair.route_of(side)
    and plan.people == @pair.leg(side).people
    and plan.nights == sailing.nights
    and plan.starts.has(sailing.start)
}

// The store's rules rest on `follows` and `can_sail`, so this says what they mean for the parties.
pub proof fn nobody_is_let_down(pairing: Pairing, first: Plan, second: Plan, yacht: Yacht) {
  require pairing.follows(:outbound, first) and pairing.follows(:homeward, second)
  require pairing.pair.can_sail(yacht)

  // Nobody is sent to a port that the yacht isn't in, and she ends up at home.
  claim first.route.from == yacht.home
    and second.route.from == first.route.to
    and second.route.to == yacht.home

  // Everyone has a berth.
  claim first.people <= yacht.berths and second.people <= yacht.berths

  // Nobody is given a day that they can't make, or another length of trip.
  claim first.starts.has(pairing.offer.schedule.outbound.start)
    and first.nights == pairing.offer.schedule.outbound.nights
  claim second.starts.has(pairing.offer.schedule.homeward.start)
    and second.nights == pairing.offer.schedule.homeward.nights
}

pub fn Pairing.change_offer(edit self, offer: Offer, now: Moment) {
  @offer = offer
  @revision += 1
  (@outbound_accepted, @homeward_accepted) = (none, none)
  @history.push(Event { at: now, what: :offered(offer) })
}

// The revision stays, so an offer that's open on someone's screen can still be answered.
pub fn Pairing.change_head_count(edit self, side: Side, people: HeadCount, now: Moment) {
  before = @pair.leg(side).people
  @pair = @pair.with_head_count(side, people)
  @history.push(Event { at: now, what: :head_count_changed(side, before, people) })
}

pub fn Pairing.accept(edit self, side: Side, now: Moment) {
  match side {
    :outbound => @outbound_accepted = @offer
    :homeward => @homeward_accepted = @offer
  }

  @history.push(Event { at: now, what: :accepted(side) })
}

pub fn Pairing.end(edit self, ending: Ending, now: Moment) {
  @ending = ending
  @history.push(Event { at: now, what: :ended(ending) })
}
