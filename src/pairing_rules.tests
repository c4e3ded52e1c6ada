// These break each rule about pairings on purpose, which no mutation does.
import ../share/dates { june }
import ../share/plans { HeadCount }
import ../share/schedules { weeks_from }
import ../share/yachts { Yacht }
import ./fleet { yacht }
import ./pairing { Leg, Offer, forget_outbound_acceptance, proposal }
import ./state { Trip, add_disabled_account, broken_rule, broken_rule_in, change_by }
import ./trips { trip_of }

const now = Moment.epoch()

pub fn unpaired() -> State {
  var db = State {}
  out = trip_of("Ann", :athens, :mykonos, [june(5), june(6)]).plan
  home = trip_of("Bo", :mykonos, :athens, [june(14), june(15)], people: 6).plan
  db.trips.insert("out", Trip { owner_id: "ann", plan: out })
  db.trips.insert("home", Trip { owner_id: "bo", plan: home })
  db.yachts.insert("kyma", yacht("Kyma", 6, :athens))
  db.yachts.insert("avra", yacht("Avra", 8, :athens))
  db.yachts.insert("small", yacht("Small", 5, :athens))
  db.yachts.insert("elsewhere", yacht("Elsewhere", 8, :mykonos))
  db
}

pub fn proposed() -> State {
  var db = unpaired()
  db.pairings.insert("p", proposal())
  db
}

pub fn with_answers(sides: [Side]) -> State {
  var db = proposed()
  for side in sides { _ = db.pairings.update("p", it => it.accept(side, now)) }
  db
}

pub fn broken_by(
  before: State,
  user_id: Str,
  make_edit: fn(edit Pairing),
  today: Date = june(1),
) -> Text? {
  broken_rule(before, user_id, db => { _ = db.pairings.update("p", make_edit) }, today: today)
}

fn broken_by_proposing(before: State, pairing: Pairing, today: Date = june(1)) -> Text? {
  broken_rule(before, "broker", db => db.pairings.insert("new", pairing), today: today)
}

pub fn offer(yacht_id: Str, outbound: Int = 5, homeward: Int = 14) -> Offer {
  Offer { yacht_id, schedule: weeks_from(outbound, homeward) }
}

test "only a broker makes or changes an offer" {
  expect broken_by(proposed(), "broker", it => it.change_offer(offer("avra"), now)) is none
  expect broken_by(proposed(), "ann", it => it.change_offer(offer("avra"), now))
    == "only a broker makes or changes an offer"
}

test "a change of dates or yacht clears both acceptances" {
  (before, changed) =
    (with_answers([each(:outbound, :homeward)]), each(offer("kyma", 6, 15), offer("avra")))
  expect broken_by(before, "broker", it => { it.offer = changed })
    == "a change of dates or yacht clears both acceptances"
}

test "nobody answers for another party" {
  (rule, other) = ("nobody answers for another party", each("bo", "broker"))
  expect broken_by(proposed(), "ann", it => it.accept(:outbound, now)) is none
  expect broken_by(proposed(), "ann", it => it.accept(:homeward, now)) == rule
  expect broken_by(proposed(), "broker", it => { it.pair.outbound.owner_id = "broker" }) == rule
  expect broken_by(proposed(), other, it => it.accept(:outbound, now)) == rule
  expect broken_by(proposed(), other, it => it.end(:declined(:outbound, ""), now)) == rule
  expect broken_by(with_answers([:outbound]), other, forget_outbound_acceptance) == rule
}

test "only a broker calls a pairing off, or undoes a firm one" {
  (rule, firm) = ("only a broker calls a pairing off, or undoes a firm one", with_answers(Side.all))
  expect broken_by(firm, "broker", it => it.end(:called_off(""), now)) is none
  expect broken_by(proposed(), "ann", it => it.end(:called_off(""), now)) == rule
  expect broken_by(firm, "ann", it => it.end(:declined(:outbound, ""), now)) == rule
}

test "a pairing keeps its parties and its fee, and stays ended" {
  rule = "a pairing keeps its parties and its fee, and stays ended"
  var ended = proposed()
  _ = ended.pairings.update("p", it => it.end(:called_off(""), now))
  expect broken_by(ended, "broker", it => { it.ending = none }) == rule
  expect broken_by(proposed(), "broker", it => { it.pair.fee = 1 }) == rule
  expect broken_by(proposed(), "broker", it => { it.pair.route.to = :paros }) == rule
  expect broken_rule(proposed(), "broker", db => db.pairings.remove("p")) == rule

  var declined = proposed()
  _ = declined.pairings.update("p", it => it.end(:declined(:homeward, ""), now))
  expect broken_rule(declined, "ann", db => set_head_count(edit db, :outbound, 3)) == rule
}

// Sets it on both the trip and the pairing.
fn set_head_count(edit db: State, side: Side, people: HeadCount) {
  _ = db.trips.update(proposal().pair.leg(side).trip_id, it => { it.plan.people = people })
  _ = db.pairings.update("p", it => it.change_head_count(side, people, now))
}

test "only a party changes its own head count" {
  (party, side, partner) = each(("ann", Side.outbound, "bo"), ("bo", Side.homeward, "ann"))
  (firm, other) = (with_answers(Side.all), each(partner, "broker"))
  expect broken_rule(firm, party, db => set_head_count(edit db, side, 3)) is none
  expect broken_by(firm, other, it => it.change_head_count(side, 3, now))
    == "only a party changes its own head count"
}

test "a new head count leaves the offer and its answers alone" {
  slip = each(0..5)
  broken = broken_rule(with_answers(if slip == 0 { [:outbound] } else { [] }), "ann", db => {
    set_head_count(edit db, :outbound, 3)
    _ = db.pairings.update("p", it => match slip {
      0 => forget_outbound_acceptance(edit it)
      1 => it.accept(:outbound, now)
      2 => it.end(:declined(:outbound, ""), now)
      3 => { it.revision += 1 }
      else => {}
    })
  })

  expect broken
    == if slip < 4 {
      some("a new head count leaves the offer and its answers alone")
    } else {
      none
    }
}

test "a head count can't be changed after its pairing's first day" {
  (party, side) = each(("ann", Side.outbound), ("bo", Side.homeward))
  before = if each(true, false) { proposed() } else { with_answers(Side.all) }
  expect broken_rule(before, party, db => set_head_count(edit db, side, 3), today: june(5)) is none
  expect broken_rule(before, party, db => set_head_count(edit db, side, 3), today: june(6))
    == "a head count can't be changed after its pairing's first day"
}

test "a party can't outgrow its yacht, and its trip and its pairing have one head count" {
  (party, side) = each(("ann", Side.outbound), ("bo", Side.homeward))
  expect broken_rule(proposed(), party, db => set_head_count(edit db, side, 7))
    == "the yacht starts from home, with berths for either party"
  expect broken_by(proposed(), party, it => it.change_head_count(side, 3, now))
    == "each party is offered what it asked for"
}

test "the yacht starts from home, with berths for either party" {
  (rule, id) =
    ("the yacht starts from home, with berths for either party", each("small", "elsewhere"))
  unsuitable = proposed().yachts.get(id) else panic("it's in the fleet")
  expect broken_by(proposed(), "broker", it => it.change_offer(offer(id), now)) == rule
  expect broken_rule(proposed(), "broker", db => db.yachts.put("kyma", unsuitable)) == rule
  expect broken_rule(proposed(), "broker", db => db.yachts.remove("kyma")) == rule
}

test "a yacht that has been accepted stays the same boat" {
  rule = "a yacht that has been accepted stays the same boat"
  (accepted, kyma) = (with_answers([each(:outbound, :homeward)]), yacht("Kyma", 6, :athens))
  laid_up = Yacht { ..kyma, is_laid_up: true }
  other = each(
    Yacht { ..kyma, name: "Tub" },
    Yacht { ..kyma, model: "Bavaria 30" },
    Yacht { ..kyma, berths: 7 },
  )
  expect broken_rule(accepted, "broker", db => db.yachts.put("kyma", other), today: june(21))
    == rule
  expect broken_rule(accepted, "broker", db => db.yachts.put("kyma", other), today: june(22))
    is none
  expect broken_rule(accepted, "broker", db => db.yachts.put("kyma", laid_up)) is none
  expect broken_rule(proposed(), "broker", db => db.yachts.put("kyma", other)) is none
}

test "a laid-up yacht isn't offered" {
  rule = "a laid-up yacht isn't offered"
  var before = proposed()
  _ = before.yachts.update("kyma", it => { it.is_laid_up = true })
  expect broken_by(before, "broker", it => it.change_offer(offer("kyma", 6, 15), now)) == rule
  expect broken_by(before, "broker", it => it.change_offer(offer("avra"), now)) is none
  expect broken_by(before, "ann", it => it.accept(:outbound, now)) is none
  before.pairings.remove("p")
  expect broken_by_proposing(before, proposal()) == rule
}

test "no pairing becomes firm while its yacht is laid up" {
  (party, side) = each(("ann", Side.outbound), ("bo", Side.homeward))
  var before = with_answers([side.other()])
  _ = before.yachts.update("avra", it => { it.is_laid_up = true })
  expect broken_by(before, party, it => it.accept(side, now)) is none
  _ = before.yachts.update("kyma", it => { it.is_laid_up = true })
  expect broken_by(before, party, it => it.accept(side, now))
    == "no pairing becomes firm while its yacht is laid up"
  expect broken_by(before, party, it => it.end(:declined(side, ""), now)) is none
}

test "a day that has passed isn't offered" {
  rule = "a day that has passed isn't offered"
  expect broken_by_proposing(unpaired(), proposal(), today: june(5)) is none
  expect broken_by_proposing(unpaired(), proposal(), today: june(6)) == rule
  expect broken_by(proposed(), "broker", it => it.change_offer(offer("avra"), now), today: june(6))
    == rule
}

test "a lapsed offer can't be accepted" {
  (party, side) = each(("ann", Side.outbound), ("bo", Side.homeward))
  before = if each(true, false) { proposed() } else { with_answers([side.other()]) }
  expect broken_by(before, party, it => it.accept(side, now), today: june(5)) is none
  expect broken_by(before, party, it => it.accept(side, now), today: june(6))
    == "a lapsed offer can't be accepted"
  expect broken_by(before, party, it => it.end(:declined(side, ""), now), today: june(6)) is none
}

test "a firm pairing can't be changed after its first day" {
  (rule, firm) = ("a firm pairing can't be changed after its first day", with_answers(Side.all))
  (today, expected) = each<(Date, Text?)>((june(5), none), (june(6), rule))
  later = offer("kyma", 6, 15)
  expect broken_by(firm, "broker", it => it.change_offer(later, now), today: today) == expected
  expect broken_by(firm, "broker", it => it.end(:called_off(""), now), today: today) == expected

  half_answered = with_answers([:outbound])
  expect broken_by(half_answered, "broker", it => it.change_offer(later, now), today: today) is none
}

test "no start date is added to a trip whose pairing is under way or sailed" {
  rule = "no start date is added to a trip whose pairing is under way or sailed"
  (firm, late) = (with_answers(Side.all), each(june(6), june(30)))
  (party, id, offered) = each(("ann", "out", june(5)), ("bo", "home", june(14)))
  swapped = [offered, june(30)]
  expect broken_rule(firm, party, db => set_starts(edit db, id, swapped), today: late) == rule
  expect broken_rule(firm, party, db => set_starts(edit db, id, swapped), today: june(5)) is none
  expect broken_rule(firm, party, db => set_starts(edit db, id, [offered]), today: late) is none

  lapsed = with_answers([:outbound])
  expect broken_rule(lapsed, party, db => set_starts(edit db, id, swapped), today: late) is none
}

fn set_starts(edit db: State, trip_id: Str, starts: [Date]) {
  _ = db.trips.update(trip_id, trip => { trip.plan.starts = starts.map(it => it) })
}

test "each party is offered what it asked for" {
  rule = "each party is offered what it asked for"
  unasked = each(offer("kyma", 4, 14), offer("kyma", 5, 16))
  expect broken_by(proposed(), "broker", it => it.change_offer(unasked, now)) == rule

  var trip = proposed().trips.get("home") else panic("Bo has a trip")
  match each(0..5) {
    0 => trip.plan.route.from = :paros
    1 => trip.plan.people = 7
    2 => trip.plan.nights = 8
    3 => trip.plan.starts = [june(15)]
    else => trip.is_withdrawn = true
  }

  expect broken_rule(proposed(), "bo", db => db.trips.put("home", trip)) == rule
}

test "no yacht is promised twice" {
  var before = proposed(), other = proposal()
  other.pair.outbound.trip_id = "another"
  other.pair.homeward.trip_id = "yet another"
  other.offer = offer("avra", 20, 29)
  before.pairings.insert("q", other)
  expect broken_by(before, "broker", it => it.change_offer(offer("avra"), now))
    == "no yacht is promised twice"
}

// Adds another trip just like the leg's, and returns the leg with that trip in its place.
fn add_twin(edit db: State, leg: Leg, owner_id: Str) -> Leg {
  trip = db.trips.get(leg.trip_id) else panic("the leg has a trip")
  db.trips.insert("twin", Trip { ..trip, owner_id })
  Leg { ..leg, trip_id: "twin" }
}

test "no trip is in two pairings at once" {
  var before = proposed(), second = proposal()
  second.offer = offer("avra")
  match each(Side.outbound, Side.homeward) {
    :outbound => second.pair.outbound = add_twin(edit before, second.pair.outbound, "ann")
    :homeward => second.pair.homeward = add_twin(edit before, second.pair.homeward, "bo")
  }

  expect broken_by_proposing(before, second) == "no trip is in two pairings at once"
  expect before.pairings.has_conflict("new", second)

  _ = before.pairings.update("p", it => it.end(:called_off(""), now))
  expect broken_by_proposing(before, second) is none
  expect not before.pairings.has_conflict("new", second)
}

test "nobody is paired with themselves" {
  var before = unpaired(), alone = proposal()
  alone.pair.homeward = add_twin(edit before, alone.pair.homeward, "ann")
  expect broken_by_proposing(before, alone) == "nobody is paired with themselves"
}

// Returns a proposal in which `owner_id` has the trip on that side.
fn proposal_to(edit db: State, owner_id: Str, side: Side) -> Pairing {
  var offered = proposal()
  edit leg = if side is :outbound { offered.pair.outbound } else { offered.pair.homeward }
  leg = Leg { ..add_twin(edit db, leg, owner_id), owner_id }
  offered
}

test "a disabled account gets no offer" {
  var before = unpaired(), tx = change_by("broker", june(1))
  offered = proposal_to(edit before, add_disabled_account(edit tx), each(Side.all))
  expect broken_by_proposing(before, offered) is none
  expect broken_rule_in(edit tx, before, db => db.pairings.insert("p", offered))
    == "a disabled account gets no offer"
}

test "no pairing becomes firm while either account is disabled" {
  (party, side) = each(("ann", Side.outbound), ("bo", Side.homeward))
  var before = unpaired(), tx = change_by(party, june(1))
  var answered = proposal_to(edit before, add_disabled_account(edit tx), side.other())
  answered.accept(side.other(), now)
  before.pairings.insert("p", answered)
  expect broken_by(before, party, it => it.accept(side, now)) is none
  answered.accept(side, now)
  expect broken_rule_in(edit tx, before, db => db.pairings.put("p", answered))
    == "no pairing becomes firm while either account is disabled"
}

test "a disabled account's trip is withdrawn when its pairing ends" {
  var before = unpaired(), tx = change_by("broker", june(1))
  var ended = proposal_to(edit before, add_disabled_account(edit tx), each(Side.all))
  before.pairings.insert("p", ended)
  ended.end(:called_off(""), now)
  expect broken_rule_in(edit tx, before, db => db.pairings.put("p", ended))
    == "a disabled account's trip is withdrawn when its pairing ends"
}

test "a sailor can't withdraw a disabled stranger's trip, even while declining an offer" {
  is_declining = each(false, true)
  var before = proposed(), tx = change_by("bo", june(1))
  cys = add_twin(edit before, proposal().pair.outbound, add_disabled_account(edit tx))
  broken = broken_rule_in(edit tx, before, db => {
    if is_declining {
      _ = db.pairings.update("p", it => it.end(:declined(:homeward, ""), now))
    }

    _ = db.trips.update(cys.trip_id, it => { it.is_withdrawn = true })
  })

  expect broken == "only its party can add or edit a trip"
}

type Decline = not_yet | in_this_change | earlier

test "a sailor withdraws another's trip only by the decline that frees it from a disabled account" {
  (partner, side) = each(("ann", Side.outbound), ("bo", Side.homeward))
  (user_id, decline) = (each(partner, "stranger", "broker"), each(Decline.all))
  (is_disabled, is_paired_trip, is_also_edited) =
    (each(true, false), each(true, false), each(false, true))

  var before = unpaired(), tx = change_by(user_id, june(1))
  owner_id: Text = if is_disabled { add_disabled_account(edit tx) } else { "cy" }
  offered = proposal_to(edit before, owner_id, side.other())
  var declined = copy offered, trip = before.trips.get("twin") else panic("it was just added")
  declined.end(:declined(side, ""), now)
  before.pairings.insert("p", if decline is :earlier { declined } else { offered })
  before.trips.insert("spare", trip)

  trip.is_withdrawn = true
  if is_also_edited { trip.plan.nights = 9 }
  broken = broken_rule_in(edit tx, before, db => {
    if decline is :in_this_change { db.pairings.put("p", declined) }
    db.trips.put(if is_paired_trip { "twin" } else { "spare" }, trip)
  })

  is_exception =
    user_id == partner and decline is :in_this_change and is_disabled and is_paired_trip
  is_allowed = (user_id == "broker" or is_exception) and not is_also_edited
  expect (broken != "only its party can add or edit a trip") == is_allowed
  if is_allowed and is_exception { expect broken is none }
}
