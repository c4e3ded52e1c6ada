import calls { Edit, Seen }
import server/access_test { Customer }
import server/scenarios { TestClient, anonymous, checkpoint }
import server/two_worlds
import ../share/dates { june }
import ../share/entries { charter, yard }
import ../share/plans { HeadCount, Party }
import ../share/ports { Port }
import ../share/schedules { weeks_from }
import ./account { joined, mailed_code, signed_in }
import ./calendar
import ./cast { Cast, anns_trip }
import ./fleet { yacht }
import ./main { play }
import ./offers
import ./pairing { Offer }
import ./people { id_of, invited }
import ./proposals
import ./reset
import ./trips { Details, trip_of, withdraw_as }

// This fails if a user can see or change what's another's, or use what's only for brokers. It finds
// each export by itself. What the app is meant to share is listed here.
test "each route keeps users apart" with scenarios {
  set_time_limit(10m)
  access_test.run(play, set_up_users, [
    :shared("/_calls/account/join"),
    :shared("/_calls/reset/*"),
    :shared_reply("/_calls/matches/count_for"),
  ])
}

// The tests from here on play a scene twice, changing only a secret, and fail if any route then
// sends an outsider something different.
test "only brokers can tell what a sailor's email address is" with scenarios {
  set_time_limit(5m)
  two_worlds.run(play, worlds => {
    cast = Cast()
    _ = cast.propose()
    outsiders = [copy cast.bo, anonymous()]
    _ = worlds.secretly_either(
      owner: cast.broker,
      outsiders: outsiders,
      () => cast.broker.post_call(Server.people.invite("Di", "di@example.com", :sailor)),
      () => cast.broker.post_call(Server.people.invite("Di", "dee@example.com", :sailor)),
    )
    try_writes(cast, outsiders)
  })
}

test "a party can't tell who it's paired with" with scenarios {
  set_time_limit(5m)
  is_firm = each(true, false)
  two_worlds.run(play, worlds => {
    cast = Cast()
    _ = if is_firm { cast.make_firm() } else { cast.propose() }
    outsiders = [copy cast.bo, anonymous()]
    _ = worlds.secretly_either(
      owner: cast.ann,
      outsiders: outsiders,
      () => rename(cast, Party { name: "Larks", phone: "111", note: "Early risers" }),
      () => rename(cast, Party { name: "Owls", phone: "222", note: "Late risers" }),
    )
    try_writes(cast, outsiders)
  })
}

fn rename(cast: Cast, party: Party) -> scenarios.Reply {
  cast.ann.post_call(Server.trips.update(cast.out, Edit.of(anns_trip(), Details {
    ..anns_trip(),
    party,
  })))
}

// In one world the number stays, so this also notices a sign that it has changed at all.
test "a party can't tell how many people the other has" with scenarios {
  set_time_limit(5m)
  is_firm = each(true, false)
  two_worlds.run(play, worlds => {
    cast = Cast()
    cast.set_people(:homeward, 2)
    _ = if is_firm { cast.make_firm() } else { cast.propose() }
    outsiders = [copy cast.bo, anonymous()]
    _ = worlds.secretly_either(
      owner: cast.ann,
      outsiders: outsiders,
      () => post_head_count(cast, :outbound, 4),
      () => post_head_count(cast, :outbound, 6),
    )
    for people in [7, 5] { _ = post_head_count(cast, :homeward, people) }
    try_writes(cast, outsiders)

    guess = Seen.of(trips.Request { id: cast.out, plan: anns_trip().plan })
    for outsider in outsiders { _ = outsider.post_call(Server.trips.withdraw(guess)) }
  })
}

fn post_head_count(cast: Cast, side: Side, people: HeadCount) -> scenarios.Reply {
  seen = cast.details(side)
  var typed = copy seen
  typed.plan.people = people
  cast.party(side).post_call(Server.trips.update(cast.trip_id(side), Edit.of(seen, typed)))
}

// Here the secret comes first, so this notices a copy that's made as a trip is added or paired.
test "a party can't tell who asked for the trip that it's later paired with" with scenarios {
  set_time_limit(5m)
  two_worlds.run(play, worlds => {
    var cast = Cast()
    (di, dee) = (joined("di"), joined("dee"))
    outsiders = [copy cast.bo, anonymous()]
    _ = worlds.secretly_either(
      owner: cast.broker,
      outsiders: outsiders,
      () => ask_as(di, Party { name: "Larks", phone: "111", note: "Early risers" }),
      () => ask_as(dee, Party { name: "Owls", phone: "222", note: "Late risers" }),
    )
    cast.out = cast.broker.send(Server.trips.everyones())[0].id
    _ = cast.propose()
    try_writes(cast, outsiders)
  })
}

fn ask_as(sailor: TestClient, party: Party) -> scenarios.Reply {
  sailor.post_call(Server.trips.add(Details { ..anns_trip(), party }))
}

test "a party can't tell why the other declined" with scenarios {
  set_time_limit(5m)
  two_worlds.run(play, worlds => {
    cast = Cast()
    _ = cast.propose()
    (seen, outsiders) = (Seen.of(cast.offer(:outbound).terms), [copy cast.bo, anonymous()])
    _ = worlds.secretly_either(
      owner: cast.broker,
      outsiders: outsiders,
      () => cast.ann.post_call(Server.offers.decline(seen, "Too dear")),
      () => cast.ann.post_call(Server.offers.decline(seen, "Too small")),
    )
    try_writes(cast, outsiders)
  })
}

// Signing in is meant to tell whoever has Ann's password, which in these scenes is also Bo's.
test "a party can't tell that its offer was called off because the other was disabled"
    with scenarios {
  set_time_limit(5m)
  two_worlds.run(
    play,
    worlds => {
      cast = Cast()
      _ = cast.propose()
      (standing, outsiders) = (cast.standing(), [copy cast.bo, anonymous()])
      _ = worlds.secretly_either(
        owner: cast.broker,
        outsiders: outsiders,
        () => {
          reply = cast.broker.post_call(Server.proposals.call_off(standing, ""))
          withdraw_as(cast.ann, cast.out)
          reply
        },
        () => cast.broker.post_call(Server.people.set_disabled(id_of(cast.broker, "ann"), true)),
      )
      try_writes(cast, outsiders)
    },
    except: ["POST /_calls/account/sign_in"],
  )
}

// Both entries take the same days, so even a party's count of matches has to agree.
test "a party can't tell what kind of entry called its offer off, or what its note says"
    with scenarios {
  set_time_limit(5m)
  two_worlds.run(play, worlds => {
    cast = Cast()
    _ = cast.propose()
    (let_out, in_yard) =
      (charter(cast.kyma, june(19), june(26), "Meyer"), yard(cast.kyma, june(19), june(27)))
    (shown, outsiders) = (cast.offers_in_way(let_out), [copy cast.ann, copy cast.bo, anonymous()])
    _ = worlds.secretly_either(
      owner: cast.broker,
      outsiders: outsiders,
      () => cast.broker.post_call(Server.calendar.add(shown, let_out)),
      () => cast.broker.post_call(Server.calendar.add(shown, in_yard)),
    )
    try_writes(cast, outsiders)
  })
}

// two_worlds can't make up these writes, whose arguments have to agree with what's saved. It
// compares their replies, so nothing is expected of them here.
fn try_writes(cast: Cast, outsiders: [TestClient]) {
  (terms, standing) = (cast.offer(:homeward).terms, cast.standing())
  refit = Edit.of(yacht("Kyma", 6, :athens), yacht("Kyma", 4, :athens))
  entry = yard(cast.avra, june(1), june(1))
  listed = calendar.ListedEntry { id: cast.enter(entry), entry }

  // A reset signs its member out, which would hide every later leak to Bo. So it's a friend's.
  _ = joined("cy")
  for outsider in outsiders {
    _ = outsider.post_call(Server.fleet.update(cast.kyma, refit))
    _ = outsider.post_call(Server.calendar.add([], entry))
    _ = outsider.post_call(Server.calendar.update(listed.id, [], Edit.of(entry, entry)))
    _ = outsider.post_call(Server.calendar.remove(Seen.of(listed)))
    _ = outsider.post_call(Server.proposals.propose(cast.out, cast.home, cast.later_offer()))
    _ = outsider.post_call(Server.proposals.change(standing, cast.later_offer()))
    _ = outsider.post_call(Server.proposals.call_off(standing, ""))
    for side in Side.all {
      seen = Seen.of(offers.Terms { ..terms, side })
      _ = outsider.post_call(Server.offers.accept(seen))
      _ = outsider.post_call(Server.offers.latest(cast.home))
      _ = outsider.post_call(Server.offers.decline(seen, ""))
    }

    since = checkpoint()
    outsider.send(Server.reset.send_link("cy@example.com"))
    outsider.send(Server.reset.set_password(mailed_code("cy", since), "another-password"))
  }

  expect cast.bo.send(Server.account.my_name()) == "bo"
}

const only_for_brokers: List<Text> = [
  "/_calls/calendar/*",
  "/_calls/desk/*",
  "/_calls/fleet/*",
  "/_calls/matches/list",
  "/_calls/pairings/*",
  "/_calls/people/*",
  "/_calls/proposals/*",
  "/_calls/seasons/*",
  "/_calls/tariff/update",
  "/_calls/trips/everyones",
]

// What a broker may use is listed after `except`, so that a route that's added later is refused
// too.
const only_for_admins = """
  /_calls/people/* except /_calls/people/list /_calls/people/invite /_calls/people/withdraw
  /_calls/people/set_disabled
  """

// This is called for each of two users, on one server.
fn set_up_users(name: Str) -> Customer {
  (user, partner, admin) = (joined(name), joined("old-{name}"), signed_in("admin"))
  home = partner.send(Server.trips.add(trip_of("{name} home", :rhodes, :kos, [june(15)])))
  expect partner.post("/_calls/sign_out", "").status() == 204
  ((clerk, _), (leaver, leaver_id)) =
    (invited("clerk-{name}", :broker), invited("left-{name}", :broker))
  set_up_offers(name, user, admin, home)
  ask_for_every_port(name, user)
  Customer {
    people: [user],
    staff: [copy admin, copy clerk],  // They may see every user's data.
    staff_only: only_for_brokers,
    refused: [(partner, "/_calls/account/my_name"), (clerk, only_for_admins)],
    leavers: [(leaver, admin.new_call(Server.people.set_disabled(leaver_id, true)))],
  }
}

// The user accepts one offer and then declines it, and is left with another to answer.
fn set_up_offers(name: Str, user: TestClient, broker: TestClient, home: Str) {
  yacht_id = broker.send(Server.fleet.add(yacht("Lady {name}", 4, :kos)))
  entry = charter(yacht_id, june(1), june(2), "{name}'s broker's note")
  _ = broker.send(Server.calendar.offers_in_way(broker.send(Server.calendar.add([], entry)), entry))
  _ = user.send(Server.trips.add(trip_of("{name} alone", :kos, :samos, [june(25)])))
  out = user.send(Server.trips.add(trip_of("{name} out", :kos, :rhodes, [june(5), june(6)])))
  proposing = Server.proposals.propose(out, home, Offer { yacht_id, schedule: weeks_from(5, 15) })
  _ = broker.send(proposing)
  offer = user.send(Server.offers.latest(out)) else panic("it was just proposed")
  user.send(Server.offers.accept(Seen.of(offer.terms)))
  user.send(Server.offers.decline(Seen.of(offer.terms), "{name} can't come"))
  _ = broker.send(proposing)
}

// The test's own requests reach the limit of ten trips before they've tried each port.
fn ask_for_every_port(name: Str, user: TestClient) {
  for i, from in Port.all {
    to = Port.all[(i + 1) % Port.all.size]
    id = user.send(Server.trips.add(trip_of("{name} touring", from, to, [june(25)])))
    withdraw_as(user, id)
  }
}
