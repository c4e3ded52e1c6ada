// What becomes of a waiting invitation when it's deleted, or an admin is disabled or demoted.
import tasks
import test_tabs { css }
import server/scenarios
import server/scenarios { TestClient, anonymous, checkpoint }
import ./account { mailed_code, signed_in }
import ./main { play }
import ./people { id_of, invited, send_invitation }
import ./reset
import ./roles { Role }

fn sets_a_password(code: Str) -> Bool {
  anonymous().send(Server.reset.set_password(code, "a-password")) succeeds
}

fn names_on_people(staff: TestClient) -> List<Text> {
  staff.send(Server.people.list()).map(it => copy it.name)
}

test "deleting an invitation asks nothing, ends its link and frees its address"
    with scenarios, test_tabs {
  play(() => {
    first = signed_in("admin")
    code = send_invitation(first, "cy", :broker)
    tab = first.open_tab("/people")
    expect tab.texts(css(".list small")) == ["admin", "broker, invited"]
    tab.click("Delete cy@example.com")
    expect tab.count(css("dialog")) == 0 and tab.texts(css(".list small")) == ["admin"]
    expect not sets_a_password(code)

    expect sets_a_password(send_invitation(first, "cy", :broker))
    expect signed_in("cy").send(Server.account.is_broker())
  })
}

test "disabling or demoting an admin ends every invitation to be a broker or an admin"
    with scenarios {
  is_demoted = each(false, true)
  play(() => {
    (first, (eve, eve_id)) = (signed_in("admin"), invited("eve", :admin))
    ended = [
      send_invitation(eve, "one", :admin),
      send_invitation(eve, "two", :sailor),
      send_invitation(first, "three", :broker),
    ]
    eve.send(Server.people.set_role(id_of(eve, "two"), :broker))
    sailors = send_invitation(first, "four", :sailor)

    for is_out in [true, false] {
      if is_demoted {
        first.send(Server.people.set_role(eve_id, if is_out { :broker } else { :admin }))
      } else {
        first.send(Server.people.set_disabled(eve_id, is_out))
      }

      expect not ended.any(code => sets_a_password(code))
      expect names_on_people(first) == ["Admin", "eve", "four"]
    }

    expect sets_a_password(sailors)
    expect sets_a_password(send_invitation(first, "three", :broker))
    expect signed_in("three").send(Server.account.is_broker())
  })
}

test "an invitation to be a broker outlasts changes to anyone but an admin" with scenarios {
  play(() => {
    first = signed_in("admin")
    (bo, leaver, riser) = (invited("bo").1, invited("cy", :broker).1, invited("di", :broker).1)
    code = send_invitation(first, "one", :broker)
    first.send(Server.people.set_disabled(bo, true))
    first.send(Server.people.set_disabled(leaver, true))
    for _ in 0..2 { first.send(Server.people.set_role(riser, :admin)) }

    // Someone who's only invited isn't an admin yet.
    for name in ["two", "three"] { _ = send_invitation(first, name, :admin) }
    first.send(Server.people.set_disabled(id_of(first, "two"), true))
    first.send(Server.people.set_role(id_of(first, "three"), :broker))
    expect sets_a_password(code)
  })
}

test "the question before disabling an admin says that invitations will end"
    with scenarios, test_tabs {
  play(() => {
    first = signed_in("admin")
    _ = (invited("eve", :admin), invited("cy", :broker), send_invitation(first, "one", :admin))
    warning = "Every invitation to be a broker or an admin that hasn't been accepted will end too, whoever sent it."
    tab = first.open_tab("/people")
    for name in ["cy", "one"] {
      tab.click("Disable {name}@example.com")
      expect not tab.has_text(css("dialog"), "invitation")
      tab.click("Cancel")
    }

    tab.click("Disable eve@example.com")
    expect tab.has_text(css("dialog"), warning)
    tab.click("Disable the account")
    expect tab.texts(css(".list small")) == ["admin", "admin", "broker"]
  })
}

test "an admin who invites another as she's removed leaves no invitation" with scenarios {
  set_time_limit(3m)
  is_demoted = each(false, true)
  simulate(only: [], () => play(() => {
    (first, (eve, eve_id)) = (signed_in("admin"), invited("eve", :admin))
    _ = tasks.all(
      () => eve.post_call(Server.people.invite("one", "one@example.com", :admin)),
      () => if is_demoted {
        first.send(Server.people.set_role(eve_id, :broker))
      } else {
        first.send(Server.people.set_disabled(eve_id, true))
      },
    )

    expect names_on_people(first) == ["Admin", "eve"]
  }))
}

// ## Any changes to accounts, against a plain model of People

type Who = eve | fay | gus

type AccountStep = invite(Who, Role) | use_link(Who) | set_role(Who, Role) | set_disabled(Who, Bool)

type AccountSteps = List<AccountStep> where it.size <= 12

// `code` is the link that should still work.
data Listed { name: Text, role: Role, is_invited: Bool, code: Text? }

test "just the invitations to be a broker or an admin end, and just when an admin is removed" (
  steps: AccountSteps,
) with scenarios {
  set_time_limit(3m)
  play(() => {
    first = signed_in("admin")
    _ = invited("eve", :admin)
    var model: List<Listed> = [Listed { name: "eve", role: :admin, is_invited: false, code: none }]
    var last_codes = Map<Text, Text>()
    for step in [AccountStep.invite(:fay, :admin)] + steps {
      play_step(first, edit model, edit last_codes, step)
      expect first.send(Server.people.list())[1..].map(it => (copy it.name, it.role, it.is_invited))
        == model.map(it => (copy it.name, it.role, it.is_invited))
    }

    for who in Who.all {
      play_step(first, edit model, edit last_codes, :use_link(who))
    }
  })
}

fn play_step(
  first: TestClient,
  edit model: List<Listed>,
  edit last_codes: Map<Text, Text>,
  step: AccountStep,
) {
  match step {
    :invite(who, role) => {
      if model.any(it => it.name == who.name) { return }
      code = send_invitation(first, who.name, role)
      last_codes[who.name] = code
      model.push(Listed { name: who.name, role, is_invited: true, code })
    }
    :use_link(who) => {
      code = last_codes.get(who.name) else return
      at = model.find_where(it => it.code == code)
      expect sets_a_password(code) == (at is not none)
      if at is some(i) {
        model[i] = Listed { ..model[i], is_invited: false, code: none }
      }
    }
    :set_role(who, role) => {
      i = model.find_where(it => it.name == who.name) else return
      first.send(Server.people.set_role(id_of(first, who.name), role))
      was_admin = model[i].role is :admin and not model[i].is_invited
      model[i].role = role
      if was_admin and role is not :admin {
        model.retain(it => it.role is :sailor or not it.is_invited)
      }
    }
    :set_disabled(who, is_disabled) => {
      i = model.find_where(it => it.name == who.name) else return
      first.send(Server.people.set_disabled(id_of(first, who.name), is_disabled))
      if not is_disabled { return }
      model[i].code = none
      if model[i].role is :admin and not model[i].is_invited {
        model.retain(it => it.role is :sailor or not it.is_invited)
      }
    }
  }
}
