import calls { Seen }
import tasks
import test_tabs { css, open_tab }
import server/rules
import server/saved_state
import server/scenarios { TestClient, anonymous, checkpoint, kill, main_host, start }
import ../share/dates { june }
import ../share/schedules { Side }
import ./account { joined, mailed_code, signed_in }
import ./cast { Cast, anns_trip, bos_trip }
import ./fleet { yacht }
import ./main { play }
import ./offers
import ./pairings
import ./party_mail { mail_after }
import ./people
import ./reset
import ./roles { Role }

// Returns the code in the link.
pub fn send_invitation(staff: TestClient, name: Str, role: Role) -> Text {
  since = checkpoint()
  staff.send(Server.people.invite(name, "{name}@example.com", role))
  mailed_code(name, since)
}

// Returns someone whom the admin has invited, and their account's id.
pub fn invited(name: Str, role: Role = :sailor) -> (TestClient, Text) {
  admin = signed_in("admin")
  anonymous().send(Server.reset.set_password(send_invitation(admin, name, role), "a-password"))
  (signed_in(name), id_of(admin, name))
}

pub fn id_of(staff: TestClient, name: Str) -> Text {
  everyone = staff.send(Server.people.list())
  copy (everyone.first_where(it => it.email == "{name}@example.com") else panic("not listed")).id
}

// Earlier releases left a disabled account's offers open. No route does now, so this edits the
// saved data while the server is stopped.
pub fn disable_leaving_offers(staff: TestClient, name: Str) {
  id = id_of(staff, name)
  kill()
  main_host().run_function(() => {
    with saved_state.Store = database.open(state.store_options) {
      database.change(rules.no_caller(), (_, tx) => {
        members.disable(edit tx, id, members.allowed_by_app(), database)
      })
    }
  })

  start([])
}

test "an admin invites a broker, demotes them, and disables them" with scenarios, test_tabs {
  play(() => {
    (office, since) = (signed_in("admin").open_tab("/account"), checkpoint())
    office.click("Account menu")
    office.click("People")
    office.type("Their name", "ann")
    office.type("Their email", "ann@example.com")
    office.type("Their role", "broker")
    office.click("Invite")
    anonymous().send(Server.reset.set_password(mailed_code("ann", since), "a-password"))

    ann = signed_in("ann")
    expect ann.send(Server.people.list()).size == 2
    office.click("Make ann@example.com sailor")
    expect ann.send(Server.people.list()) fails e and e.kind is :forbidden
    office.click("Disable ann@example.com")
    office.click("Disable the account")
    expect ann.send(Server.people.list()) fails e and e.kind is :signed_out
  })
}

test "the page asks before it disables an account, and not before it enables one"
    with scenarios, test_tabs {
  play(() => {
    cast = Cast()
    _ = cast.propose()
    tab = cast.broker.open_tab("/people")
    tab.click("Disable ann@example.com")
    expect tab.has_text(css("dialog"), "Its offers will be called off")
    tab.click("Cancel")
    expect cast.trip_statuses() == [:offered, :offered]

    tab.click("Disable ann@example.com")
    tab.click("Disable the account")
    expect cast.statuses_for_broker() == [:withdrawn, :looking]
    tab.click("Enable ann@example.com")
    expect tab.is_visible("Disable ann@example.com") and tab.count(css("dialog")) == 0
  })
}

test "brokers can't give a role, or change their equals or an admin" with scenarios {
  play(() => {
    ((ann, _), _) = (invited("ann", :broker), invited("bo", :broker))
    inviting = Server.people.invite("cy", "cy@example.com", :broker)
    expect ann.send(inviting) fails e and e.kind is :forbidden
    for person in ann.send(Server.people.list()) {
      expect ann.send(Server.people.set_disabled(person.id, true)) fails e and e.kind is :forbidden
    }
  })
}

test "an admin can disable another, even the first, but not themselves" with scenarios {
  play(() => {
    ((ann, ann_id), first) = (invited("ann", :admin), signed_in("admin"))
    ann.send(Server.people.set_disabled(id_of(ann, "admin"), true))
    expect first.send(Server.people.list()) fails e and e.kind is :signed_out
    expect ann.send(Server.people.set_disabled(ann_id, true)) fails e and e.kind is :forbidden
  })
}

test "disabling an account calls off its offer, and enabling it brings nothing back"
    with scenarios, test_tabs {
  play(() => {
    cast = Cast()
    _ = mail_after(() => { _ = cast.propose() })
    cast.accept(:outbound)
    from_old_screen = Server.offers.accept(Seen.of(cast.offer(:homeward).terms))
    mail = mail_after(() => {
      for is_disabled in [true, false] {
        cast.set_disabled("ann", is_disabled)
        expect cast.bo.send(from_old_screen) fails e
          and e.message == "This offer has been declined or called off."
        expect cast.statuses_for_broker() == [:withdrawn, :looking]
        scenarios.wait(10s)
      }
    })

    expect mail == ["bo: Your pairing has been called off: Mykonos to Athens"]
    expect cast.bo.open_tab("/trips/{cast.home}").texts(css(".alert p"))
      == ["The broker called off the offer of Kyma from Mon 14 Jun 2027."]
  })
}

test "an offer from an earlier release can't be accepted while the other party is disabled"
    with scenarios {
  (name, side) = each(("ann", Side.outbound), ("bo", Side.homeward))
  has_accepted = each(true, false)
  play(() => {
    cast = Cast()
    _ = cast.propose()
    if has_accepted { cast.accept(side) }
    disable_leaving_offers(cast.broker, name)
    expect cast.accept(side.other()) fails e
      and e.message == "This offer can't be accepted just now. Your broker will be in touch."

    cast.set_disabled(name, false)
    cast.accept(side.other())
    expect (cast.offer(side.other()).status is :firm) == has_accepted
  })
}

test "disabling calls off all of an account's offers, lapsed or not, and no other pairing"
    with scenarios {
  play(() => {
    var cast = Cast()
    _ = cast.propose()
    homeward = cast.another(cast.bo, cast.ann, "Homeward")
    _ = homeward.propose()
    homeward.change(homeward.later_offer())
    _ = cast.another(cast.ann, cast.bo, "Firm").make_firm()
    _ = cast.another(joined("cy"), cast.bo, "Not Ann's").propose()

    cast.skip_to(june(6))
    expect mail_after(() => cast.set_disabled("ann", true)).sorted() == [
      "bo: Your pairing has been called off: Athens to Mykonos",
      "bo: Your pairing has been called off: Mykonos to Athens",
    ]
    expect cast.broker.send(Server.pairings.list()).reversed().map(it => it.standing.status)
      == [:called_off, :called_off, :under_way, :lapsed]
    held = cast.broker.send(Server.fleet.list()).filter(it => not it.bookings.is_empty())
    expect held.map(it => Text(it.yacht.name)) == ["Firm", "Not Ann's"]
  })
}

test "disabling a party as the other accepts leaves the pairing firm or called off" with scenarios {
  set_time_limit(3m)
  simulate(only: [], () => play(() => {
    cast = Cast()
    _ = cast.propose()
    cast.accept(:outbound)
    accepting = Server.offers.accept(Seen.of(cast.offer(:homeward).terms))
    disabling = Server.people.set_disabled(id_of(cast.broker, "ann"), true)
    (was_accepted, was_disabled) =
      tasks.all(() => cast.bo.send(accepting) succeeds, () => cast.broker.send(disabling) succeeds)

    expect was_disabled
    expect cast.offer(:homeward).status == if was_accepted { :firm } else { :called_off }
  }))
}
