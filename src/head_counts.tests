// A party changes its head count while its trip is in a pairing.
import calls { Edit, Seen }
import tasks
import test_tabs { css }
import server/scenarios
import server/scenarios { anonymous, move_clock, wait }
import ../share/dates { june }
import ../share/schedules { Side }
import ./cast { Cast, anns_trip }
import ./fleet { yacht }
import ./main { play }
import ./pairing { Offer }
import ./pairings
import ./party_mail { mail_after }
import ./trips

const too_late = "This pairing's first day has passed, so your head count has to stay."
const too_many = "Kyma only has berths for 6. Ask your broker about a larger yacht."

test "a firm pairing takes a new head count, and nothing else about it changes" with scenarios {
  play(() => {
    cast = Cast()
    _ = mail_after(() => { _ = cast.make_firm() })
    id = cast.offer(:outbound).terms.pairing_id
    var expected = cast.broker.send(Server.pairings.one(id)).pairing
    (bos_trips, bos_offer, history) =
      (cast.bo.send(Server.trips.mine()), cast.offer(:homeward), cast.history(id))

    expect mail_after(() => cast.set_people(:outbound, 3)).is_empty()
    expected.outbound.people = 3
    expect cast.broker.send(Server.pairings.one(id)).pairing == expected
    expect cast.trip_statuses() == [:firm, :firm] and cast.people_on_trips() == [3, 6]
    expect cast.history(id) == history + ["The Lindqvists went from 4 people to 3"]
    expect cast.bo.send(Server.trips.mine()) == bos_trips and cast.offer(:homeward) == bos_offer
  })
}

test "if any part of an edit is refused, none of it is saved" with scenarios {
  slip = each(0..3)
  play(() => {
    cast = Cast()
    id = cast.propose()
    expect cast.edit_trip(:outbound, it => {
      it.plan.people = 3
      it.party.phone = "+46 70 123"
      match slip {
        0 => it.plan.nights = 8
        1 => it.plan.route.to = :paros
        else => it.plan.starts = [june(12)]
      }
    }) fails e
      and e.message
        == "While this trip is in a pairing, its ports, length and offered date have to stay."
    expect cast.details(:outbound) == anns_trip() and cast.people_on_pairing(id) == [4, 6]

    cast.edit_trip(:outbound, it => { it.party.phone = "+46 70 123" })
    expect cast.details(:outbound).party.phone == "+46 70 123"
    expect cast.history(id) == ["Offered Kyma from 5 Jun and 14 Jun 2027"]
  })
}

test "a head count can change until the pairing's first day ends in Greece" with scenarios {
  is_firm = each(true, false)
  play(() => {
    var cast = Cast()
    id = if is_firm { cast.make_firm() } else { cast.propose() }
    cast.skip_to_last_minutes_of(june(5))
    cast.set_people(:homeward, 5)

    cast.pass_midnight()
    for side in Side.all {
      expect cast.set_people(side, 2) fails e and e.message == too_late
    }

    cast.edit_trip(:homeward, it => { it.party.phone = "+353 21 123" })
    expect cast.details(:homeward).party.phone == "+353 21 123"
    expect cast.people_on_trips() == [4, 5] and cast.people_on_pairing(id) == [4, 5]
    if is_firm {
      cast.skip_to(june(22))
      expect cast.set_people(:homeward, 2) fails e and e.message == too_late
    } else {
      cast.change(cast.later_offer())
      cast.set_people(:outbound, 2)
      expect cast.people_on_pairing(id) == [2, 5]
    }
  })
}

test "a pairing that has ended keeps the head counts that it had then" with scenarios {
  play(() => {
    cast = Cast()
    id = cast.propose()
    cast.set_people(:homeward, 5)
    cast.decline(:outbound)
    expect cast.trip_statuses() == [:looking, :looking] and cast.people_on_trips() == [4, 5]
    cast.set_people(:homeward, 2)
    expect cast.people_on_trips() == [4, 2] and cast.people_on_pairing(id) == [4, 5]

    next_id = cast.propose()
    cast.set_people(:homeward, 1)
    cast.set_people(:homeward, 3)
    expect cast.people_on_pairing(next_id) == [4, 3] and cast.people_on_pairing(id) == [4, 5]
    expect cast.history(next_id)[1..]
      == ["Cork Sailing Club went from 2 people to 1", "Cork Sailing Club went from 1 person to 3"]
    expect cast.history(id)[1..]
      == ["Cork Sailing Club went from 6 people to 5", "The Lindqvists declined"]
  })
}

test "neither the other party, a broker nor a visitor can change Ann's head count" with scenarios {
  play(() => {
    cast = Cast()
    id = cast.make_firm()
    var fewer = anns_trip()
    fewer.plan.people = 3
    editing = Server.trips.update(cast.out, Edit.of(anns_trip(), fewer))
    expect cast.bo.send(editing) fails e and e.kind is :not_found
    expect cast.broker.send(editing) fails e and e.kind is :forbidden
    expect anonymous().send(editing) fails e and e.kind is :signed_out
    expect cast.people_on_trips() == [4, 6] and cast.people_on_pairing(id) == [4, 6]
  })
}

test "a party can fill its yacht, and needs a larger one to grow past that" with scenarios {
  play(() => {
    cast = Cast()
    id = cast.make_firm()
    cast.set_people(:outbound, 6)
    for side in Side.all {
      expect cast.set_people(side, 7) fails e and e.message == too_many
    }

    expect cast.trip_statuses() == [:firm, :firm] and cast.people_on_trips() == [6, 6]

    cast.change(Offer { ..cast.first_offer(), yacht_id: cast.avra })
    cast.set_people(:homeward, 8)
    expect cast.people_on_pairing(id) == [6, 8]
    expect cast.change(cast.first_offer()) fails e and e.message.contains("berths for 8")
  })
}

test "a laid-up yacht or a disabled partner doesn't stop a new head count" with scenarios {
  play(() => {
    cast = Cast()
    id = cast.make_firm()
    cast.set_kyma_laid_up(true)
    cast.set_disabled("bo", true)
    cast.set_people(:outbound, 5)
    expect cast.statuses_for_broker() == [:firm, :firm] and cast.people_on_pairing(id) == [5, 6]
  })
}

test "two new head counts and an acceptance at once are all saved" with scenarios {
  set_time_limit(3m)
  simulate(only: [], () => play(() => {
    cast = Cast()
    id = cast.propose()
    cast.accept(:outbound)
    _ = tasks.all(
      () => cast.set_people(:outbound, 3),
      () => cast.set_people(:homeward, 5),
      () => cast.accept(:homeward),
    )

    expect cast.trip_statuses() == [:firm, :firm] and cast.history(id).size == 5
    expect cast.people_on_trips() == [3, 5] and cast.people_on_pairing(id) == [3, 5]
  }))
}

test "if a party grows while its yacht gets smaller, just one of the two is saved" with scenarios {
  set_time_limit(3m)
  is_refit = each(true, false)
  simulate(only: [], () => play(() => {
    cast = Cast()
    id = cast.propose()
    cast.change(Offer { ..cast.first_offer(), yacht_id: cast.avra })
    refit = Edit.of(yacht("Avra", 8, :athens), yacht("Avra", 6, :athens))
    (has_grown, has_shrunk) = tasks.all(
      () => cast.set_people(:homeward, 7) succeeds,
      () => if is_refit {
        cast.broker.send(Server.fleet.update(cast.avra, refit)) succeeds
      } else {
        cast.change(cast.first_offer()) succeeds
      },
    )

    expect has_grown != has_shrunk
    expect cast.people_on_pairing(id) == [4, if has_grown { 7 } else { 6 }]
  }))
}

// ## Through the page

test "Ann changes her head count, and Bo accepts from the page that he had open"
    with scenarios, test_tabs {
  play(() => {
    cast = Cast()
    id = cast.propose()
    cast.accept(:outbound)
    (ann, bo) = (cast.ann.open_tab("/trips/{cast.out}"), cast.bo.open_tab("/trips/{cast.home}"))
    bos_screen = bo.screen()
    ann.click("Edit")
    ann.type("People", "5")
    ann.set_network(:lost_reply(1))
    ann.click("Save")
    wait(10s)
    expect ann.is_visible("The Lindqvists · 5 people · 7 nights")
    expect ann.texts(css("h1 .badge")) == ["Accepted"] and bo.screen() == bos_screen
    bo.click("Accept these dates")
    expect cast.trip_statuses() == [:firm, :firm]

    broker = cast.broker.open_tab("/pairings/{id}")
    expect broker.texts(css(".answers small")) == ["5 people", "6 people"]
    expect broker.texts(css(".history p")) == [
      "Offered Kyma from 5 Jun and 14 Jun 2027",
      "The Lindqvists accepted",
      "The Lindqvists went from 4 people to 5",
      "Cork Sailing Club accepted",
    ]
    broker.visit("/trips/{cast.out}")
    expect broker.is_visible("The Lindqvists · 5 people · 7 nights")
  })
}

test "the Edit page says why a head count is refused" with scenarios, test_tabs {
  out_of_range = "Enter from 1 to 12 people."
  (typed, reason) = each<(Text, Text)>(("0", out_of_range), ("13", out_of_range), ("7", too_many))
  play(() => {
    cast = Cast()
    id = cast.propose()
    tab = cast.ann.open_tab("/trips/{cast.out}/edit")
    tab.type("People", typed)
    tab.type("Phone (optional)", "+46 70 123")
    tab.click("Save")
    expect tab.has_text(css("form"), reason)
    expect cast.details(:outbound) == anns_trip() and cast.history(id).size == 1
  })
}

fn bos_notices(cast: Cast) -> List<Text> {
  cast.bo.open_tab("/trips/{cast.home}/edit").texts(css(".alert"))
}

test "the Edit page says what has to stay, and until when a head count can change"
    with scenarios, test_tabs {
  is_firm = each(true, false)
  play(() => {
    var cast = Cast()
    expect bos_notices(cast).is_empty()
    _ = cast.propose()
    cast.decline(:outbound)
    expect bos_notices(cast).is_empty()

    _ = if is_firm { cast.make_firm() } else { cast.propose() }
    cast.skip_to(june(5))
    expect bos_notices(cast) == [
      "This trip is in a pairing, so its ports and length have to stay, and so does Mon 14 Jun 2027. You can change your head count through Sat 5 Jun 2027, as long as Kyma has berths for you all. You can add other dates for the broker to offer.",
    ]
    cast.skip_to(june(6))
    about_dates = if is_firm {
      "Plan a new trip for other dates."
    } else {
      "You can add other dates for the broker to offer."
    }

    expect bos_notices(cast) == [
      "This trip is in a pairing, so its ports and length have to stay, and so does Mon 14 Jun 2027. The pairing's first day has passed, so your head count has to stay too. {about_dates}",
    ]
  })
}
