// What becomes of the invitations that are waiting when an admin is disabled or demoted.
import test_tabs { css }
import server/scenarios
import server/scenarios { TestClient, anonymous, checkpoint }
import ./account { mailed_code, signed_in }
import ./main { play }
import ./people { id_of, invited }
import ./reset
import ./roles { Role }

// Returns the code in the link.
fn invite(staff: TestClient, name: Str, role: Role) -> Text {
  since = checkpoint()
  staff.send(Server.people.invite(name, "{name}@example.com", role))
  mailed_code(name, since)
}

fn sets_a_password(code: Str) -> Bool {
  anonymous().send(Server.reset.set_password(code, "a-password")) succeeds
}

fn names_on_people(staff: TestClient) -> List<Text> {
  staff.send(Server.people.list()).map(it => copy it.name)
}

test "disabling or demoting an admin ends every invitation to be a broker or an admin"
    with scenarios {
  is_demoted = each(false, true)
  play(() => {
    (first, (eve, eve_id)) = (signed_in("admin"), invited("eve", :admin))
    ended = [
      invite(eve, "one", :admin),
      invite(eve, "two", :sailor),
      invite(first, "three", :broker),
    ]
    eve.send(Server.people.set_role(id_of(eve, "two"), :broker))
    sailors = invite(first, "four", :sailor)

    for is_out in [true, false] {
      if is_demoted {
        first.send(Server.people.set_role(eve_id, if is_out { :broker } else { :admin }))
      } else {
        first.send(Server.people.set_disabled(eve_id, is_out))
      }

      expect not ended.any(code => sets_a_password(code))
      expect names_on_people(first) == ["Admin", "eve", "four"]
    }

    expect sets_a_password(sailors)
    expect sets_a_password(invite(first, "three", :broker))
    expect signed_in("three").send(Server.account.is_broker())
  })
}

test "an invitation to be a broker outlasts changes to anyone but an admin" with scenarios {
  play(() => {
    first = signed_in("admin")
    (bo, leaver, riser) = (invited("bo").1, invited("cy", :broker).1, invited("di", :broker).1)
    code = invite(first, "one", :broker)
    first.send(Server.people.set_disabled(bo, true))
    first.send(Server.people.set_disabled(leaver, true))
    for _ in 0..2 { first.send(Server.people.set_role(riser, :admin)) }

    // Someone who's only invited isn't an admin yet.
    for name in ["two", "three"] { _ = invite(first, name, :admin) }
    first.send(Server.people.set_disabled(id_of(first, "two"), true))
    first.send(Server.people.set_role(id_of(first, "three"), :broker))
    expect sets_a_password(code)
  })
}

test "the question before disabling an admin says that invitations will end"
    with scenarios, test_tabs {
  play(() => {
    first = signed_in("admin")
    _ = (invited("eve", :admin), invited("cy", :broker), invite(first, "one", :admin))
    warning = "Every invitation to be a broker or an admin that hasn't been accepted will end too, whoever sent it."
    tab = first.open_tab("/people")
    for name in ["cy", "one"] {
      tab.click("Disable {name}@example.com")
      expect not tab.has_text(css("dialog"), "invitation")
      tab.click("Cancel")
    }

    tab.click("Disable eve@example.com")
    expect tab.has_text(css("dialog"), warning)
    tab.click("Disable the account")
    expect tab.texts(css(".list small")) == ["admin", "admin", "broker"]
  })
}
