import calls { Edit }
import tasks
import test_tabs { css }
import server/scenarios
import server/scenarios { move_clock, power_loss, start, wait }
import ../share/dates { june }
import ../share/fees { Tariff }
import ../share/statuses { TripStatus }
import ./account { joined, signed_in }
import ./cast { Cast, kyma_is_unavailable }
import ./desk
import ./fleet { yacht }
import ./main { play }
import ./pairing { Offer }
import ./party_mail { mail_after }
import ./proposals
import ./tariff
import ./trips

test "a pairing is firm once both have accepted, and still is after a power cut" with scenarios {
  play(() => {
    cast = Cast()
    _ = cast.propose()
    for _ in 0..2 { cast.accept(:outbound) }
    expect cast.offer(:outbound).status == :proposed
    expect cast.trip_statuses() == [:accepted, :offered]
    cast.accept(:homeward)
    power_loss()
    start([])
    expect cast.trip_statuses() == [:firm, :firm]
    expect cast.decline(:outbound) fails e and e.message.contains("only your broker")
  })
}

test "a change of dates or yacht clears both acceptances" with scenarios {
  changes_dates = each(true, false)
  play(() => {
    cast = Cast()
    _ = cast.make_firm()
    cast.change(
      if changes_dates {
        cast.later_offer()
      } else {
        Offer { ..cast.first_offer(), yacht_id: cast.avra }
      }
    )
    expect cast.trip_statuses() == [:offered, :offered]
    cast.accept(:homeward)
    expect cast.trip_statuses() == [:offered, :accepted]
  })
}

test "an answer from an old screen is refused, even if the dates were changed back" with scenarios {
  play(() => {
    cast = Cast()
    _ = cast.propose()
    seen = Seen.of(cast.offer(:outbound).terms)
    for offer in [cast.later_offer(), cast.first_offer()] {
      cast.change(offer)
      expect cast.ann.send(Server.offers.accept(seen)) fails e
        and e.message.contains("has changed this offer")
      expect cast.ann.send(Server.offers.decline(seen, "")) fails e
        and e.message.contains("has changed this offer")
    }
  })
}

test "a broker can't clear acceptances from an old screen, or with no change" with scenarios {
  play(() => {
    cast = Cast()
    _ = cast.propose()
    seen = cast.standing()
    for side in Side.all { cast.accept(side) }
    expect cast.broker.send(Server.proposals.change(seen, cast.later_offer())) fails e
      and e.message.contains("changed since")
    expect cast.change(cast.first_offer()) fails e and e.message.contains("already on offer")
    expect cast.trip_statuses() == [:firm, :firm]
  })
}

test "neither the other party, a broker nor a stranger can answer for Ann" with scenarios {
  play(() => {
    cast = Cast()
    _ = cast.propose()
    seen = Seen.of(cast.offer(:outbound).terms)
    for caller in [copy cast.bo, copy cast.broker, joined("cy")] {
      expect caller.send(Server.offers.accept(seen)) fails e and e.kind is :not_found
      expect caller.send(Server.offers.decline(seen, "")) fails e and e.kind is :not_found
    }
  })
}

test "declining frees both trips and the yacht, and a new proposal starts unanswered"
    with scenarios {
  play(() => {
    cast = Cast()
    _ = cast.propose()
    cast.accept(:outbound)
    cast.decline(:homeward)
    expect cast.trip_statuses() == [:looking, :looking]
    expect cast.accept(:homeward) fails e and e.message.contains("has been declined")
    _ = cast.propose()
    expect cast.trip_statuses() == [:offered, :offered]
    expect cast.offer(:outbound).status == :proposed
  })
}

test "accepting while the dates are being changed never makes the new dates firm" with scenarios {
  set_time_limit(3m)
  simulate(only: [], () => play(() => {
    cast = Cast()
    _ = cast.propose()
    (anns, bos, standing) =
      (cast.offer(:outbound).terms, cast.offer(:homeward).terms, cast.standing())
    _ = tasks.all(
      () => cast.ann.post_call(Server.offers.accept(Seen.of(anns))),
      () => cast.broker.post_call(Server.proposals.change(standing, cast.later_offer())),
      () => cast.bo.post_call(Server.offers.accept(Seen.of(bos))),
    )

    if cast.offer(:outbound).terms == anns {
      expect cast.trip_statuses() == [:firm, :firm]
    } else {
      expect cast.trip_statuses() == [:offered, :offered]
    }
  }))
}

test "a yacht can't be accepted while she's laid up, and an earlier acceptance waits for her"
    with scenarios {
  play(() => {
    cast = Cast()
    _ = mail_after(() => { _ = cast.propose() })
    cast.accept(:outbound)
    from_old_screen = Server.offers.accept(Seen.of(cast.offer(:homeward).terms))
    mail = mail_after(() => {
      cast.set_kyma_laid_up(true)
      expect cast.bo.send(from_old_screen) fails e
        and e.message == "This yacht is unavailable. Your broker will be in touch."
    })

    expect mail.is_empty() and cast.broker.send(Server.desk.summary()).saved == 0
    expect cast.trip_statuses() == [:accepted, :offered]
    cast.set_kyma_laid_up(false)
    cast.bo.send(from_old_screen)
    expect cast.trip_statuses() == [:firm, :firm]
  })
}

test "an offer lapses after its first day, until the broker gives it new dates" with scenarios {
  play(() => {
    var cast = Cast()
    _ = cast.propose()
    cast.accept(:outbound)
    cast.skip_to(june(6))
    expect cast.accept(:homeward) fails e and e.message.contains("has lapsed")
    expect cast.trip_statuses() == [:lapsed, :lapsed]
    cast.change(cast.later_offer())
    expect cast.trip_statuses() == [:offered, :offered]
  })
}

test "a pairing that has sailed can't be changed, and its yacht can once it's over" with scenarios {
  play(() => {
    var cast = Cast()
    _ = cast.make_firm()
    moving =
      Server.fleet.update(cast.kyma, Edit.of(yacht("Kyma", 6, :athens), yacht("Kyma", 6, :kos)))
    cast.skip_to(june(6))
    expect cast.change(cast.later_offer()) fails e and e.message == "The yacht has already sailed."
    expect cast.broker.send(Server.proposals.call_off(cast.standing(), "")) fails e
      and e.message == "The yacht has already sailed."
    expect cast.broker.send(moving) fails e and e.message.contains("her home port")
    cast.skip_to(june(22))
    expect cast.trip_statuses() == [:sailed, :sailed]
    expect cast.broker.send(Server.fleet.list()).all(it => it.bookings.is_empty())
    _ = cast.broker.send(moving)
  })
}

test "a firm pairing can be changed and accepted until its first day ends in Greece"
    with scenarios {
  is_accepted_again = each(true, false)
  play(() => {
    var cast = Cast()
    _ = cast.make_firm()
    cast.skip_to_last_minutes_of(june(5))
    cast.change(Offer { ..cast.first_offer(), yacht_id: cast.avra })
    cast.accept(:outbound)
    if is_accepted_again { cast.accept(:homeward) }

    cast.pass_midnight()
    if is_accepted_again {
      expect cast.change(cast.later_offer()) fails e
        and e.message == "The yacht has already sailed."
    } else {
      expect cast.accept(:homeward) fails e and e.message.contains("has lapsed")
    }
  })
}

test "a new tariff doesn't change the saving that was offered" with scenarios {
  play(() => {
    cast = Cast()
    _ = cast.propose()
    _ = cast.broker.send(Server.tariff.update(Edit.of(Tariff {}, Tariff { per_mile: 1 })))
    expect cast.offer(:homeward).terms.fee == 742
    expect cast.bo.send(Server.trips.one(cast.home)).fee == 742
    cast.decline(:homeward)
    expect cast.bo.send(Server.trips.one(cast.home)).fee == 332
  })
}

// ## Through the page

test "each party reads its own side of the offer, and sees the other accept"
    with scenarios, test_tabs {
  play(() => {
    cast = Cast()
    _ = cast.broker.send(Server.proposals.propose(cast.out, cast.home, cast.later_offer()))
    (ann, bo) = (cast.ann.open_tab("/trips/{cast.out}"), cast.bo.open_tab("/trips/{cast.home}"))
    expect ann.texts(css(".itinerary strong")) == ["You", "The other party"]
    expect bo.texts(css(".itinerary strong")) == ["The other party", "You"]
    expect bo.texts(css(".itinerary span"))
      == ["Sat 12 Jun – Sat 19 Jun 2027", "Sun 20 Jun 2027", "Wed 23 Jun – Wed 30 Jun 2027"]
    expect bo.texts(css(".itinerary small"))
      == ["Athens → Mykonos · 7 nights", "Then 2 days in port", "Mykonos → Athens · 7 nights"]
    expect bo.is_visible("Aboard Kyma") and bo.is_visible("You save €742")
    expect bo.count(css(".days .outbound")) == 8 and bo.count(css(".days .homeward")) == 8
    expect bo.texts(css(".days .cleaning")) == ["20"]
      and bo.texts(css(".days .idle")) == ["21", "22"]

    ann.set_network(:lost_reply(1))
    ann.click("Accept these dates")
    wait(10s)
    expect ann.is_visible("You've accepted. It isn't firm until the other party does too.")
    expect bo.is_visible("The other party has accepted. If you do too, it's firm.")
    bo.click("Accept these dates")
    wait(3s)
    expect ann.is_visible("Both parties have accepted, so this pairing is firm.")
    expect not ann.is_visible("Decline") and not ann.is_visible("Withdraw")
    bo.visit("/")
    expect bo.texts(css(".cards p"))
      == ["6 people · 7 nights", "23 Jun – 30 Jun 2027", "You've saved €742."]
  })
}

test "a party is told to answer a changed offer afresh, and then to wait"
    with scenarios, test_tabs {
  play(() => {
    cast = Cast()
    _ = cast.propose()
    tab = cast.ann.open_tab("/trips/{cast.out}")
    expect tab.texts(css(".alert")) == ["This is firm once both parties have accepted."]
    cast.change(cast.later_offer())
    wait(3s)
    expect tab.texts(css(".alert"))
      == ["The broker has changed this offer, so both parties have to answer afresh."]
    expect cast.card(:outbound) == ["Offer to answer", "Answer the broker's offer, and save €742."]
    tab.click("Your trips")
    expect tab.is_visible("12 Jun – 19 Jun 2027")
    tab.click("Athens → Mykonos")
    tab.click("Accept these dates")
    expect cast.card(:outbound) == ["Accepted", "Waiting for the other party to answer."]
  })
}

test "Accept is stopped once if the dates changed while the party was away"
    with scenarios, test_tabs {
  play(() => {
    cast = Cast()
    _ = cast.propose()
    tab = cast.ann.open_tab("/trips/{cast.out}")
    tab.hide()
    cast.change(cast.later_offer())
    tab.show()
    wait(1s)
    tab.click("Accept these dates")
    expect tab.has_text(css("body"), "has changed since") and cast.trip_statuses()[0] == :offered
    tab.click("Accept these dates")
    expect cast.trip_statuses()[0] == :accepted
  })
}

test "a party reads that its yacht is laid up, and can only decline her" with scenarios, test_tabs {
  play(() => {
    cast = Cast()
    _ = cast.propose()
    cast.accept(:outbound)
    (ann, bo) = (cast.ann.open_tab("/trips/{cast.out}"), cast.bo.open_tab("/trips/{cast.home}"))
    cast.set_kyma_laid_up(true)
    wait(3s)
    expect ann.texts(css(".alert")) == [kyma_is_unavailable]
    expect bo.texts(css(".alert, article button")) == [kyma_is_unavailable, "Decline"]

    cast.set_kyma_laid_up(false)
    wait(3s)
    expect not bo.is_visible(kyma_is_unavailable) and bo.is_visible("Accept these dates")

    cast.set_kyma_laid_up(true)
    bo.click("Decline")
    bo.click("Decline the offer")
    expect cast.trip_statuses() == [:looking, :looking]
    expect cast.offer(:homeward).unavailable_yacht is none
  })
}

test "a firm party reads that its yacht is laid up until its own trip ends"
    with scenarios, test_tabs {
  play(() => {
    var cast = Cast()
    _ = cast.make_firm()
    cast.set_kyma_laid_up(true)
    expect cast.ann.open_tab("/trips/{cast.out}").texts(css(".alert"))
      == [kyma_is_unavailable, "Both parties have accepted, so this pairing is firm."]
    cast.skip_to(june(12))
    expect Side.all.map(side => cast.offer(side).unavailable_yacht) == [some("Kyma"), some("Kyma")]
    cast.skip_to(june(13))
    expect Side.all.map(side => cast.offer(side).unavailable_yacht) == [none, some("Kyma")]
  })
}

test "a party's card says that its yacht is laid up, and keeps its badge"
    with scenarios, test_tabs {
  play(() => {
    cast = Cast()
    _ = cast.propose()
    cast.set_kyma_laid_up(true)
    expect cast.card(:outbound) == ["Offer to answer", kyma_is_unavailable]

    cast.set_kyma_laid_up(false)
    _ = mail_after(() => {
      for side in Side.all { cast.accept(side) }
    })

    expect mail_after(() => cast.set_kyma_laid_up(true)).is_empty()
    for side in Side.all { expect cast.card(side) == ["Firm", kyma_is_unavailable] }

    cast.set_kyma_laid_up(false)
    for side in Side.all { expect cast.card(side) == ["Firm", "You've saved €742."] }
  })
}

test "a party declines, and the other is told that but not why" with scenarios, test_tabs {
  play(() => {
    cast = Cast()
    _ = cast.propose()
    bo = cast.bo.open_tab("/trips/{cast.home}")
    bo.click("Decline")
    bo.type(css("textarea"), "We'd like a catamaran.")
    bo.click("Decline the offer")
    expect bo.is_visible("You declined the offer of Kyma from Mon 14 Jun 2027.")
    ann = cast.ann.open_tab("/trips/{cast.out}")
    expect ann.is_visible("The other party declined the offer of Kyma from Sat 5 Jun 2027.")
    expect not ann.screen().contains("catamaran") and not ann.is_visible("Accept these dates")

    broker = cast.broker.open_tab("/trips/{cast.home}")
    broker.click("last pairing")
    expect broker.is_visible("“We'd like a catamaran.”")
  })
}

test "a lapsed offer is flagged on the desk, and its party can only decline it"
    with scenarios, test_tabs {
  play(() => {
    var cast = Cast()
    _ = cast.propose()
    cast.skip_to(june(6))
    expect cast.broker.open_tab("/desk").texts(css(".unanswered .badge")) == ["Lapsed"]
    ann = cast.ann.open_tab("/trips/{cast.out}")
    expect ann.texts(css("h1 .badge")) == ["Offer lapsed"]
      and not ann.is_visible("Accept these dates")
    ann.click("Decline")
    ann.click("Decline the offer")
    expect ann.texts(css("h1 .badge")) == ["Looking"]
  })
}

test "a party whose dates have all passed reads why its offer was called off"
    with scenarios, test_tabs {
  play(() => {
    var cast = Cast()
    _ = cast.propose()
    cast.skip_to(june(13))
    cast.broker.send(Server.proposals.call_off(cast.standing(), "Ring me about July."))
    expect cast.ann.open_tab("/trips/{cast.out}").is_visible("“Ring me about July.”")
  })
}

test "however an offer ended, its trip's page says so, whatever has become of the trip"
    with scenarios, test_tabs {
  (decliner, who_did) = each<(Side?, Text)>(
    (none, "The broker called off"),
    (some(:outbound), "You declined"),
    (some(:homeward), "The other party declined"),
  )
  status: TripStatus = each(:looking, :expired, :withdrawn)
  play(() => {
    var cast = Cast()
    _ = cast.propose()
    match decliner {
      some(side) => cast.decline(side)
      none => cast.broker.send(Server.proposals.call_off(cast.standing(), ""))
    }

    if status is :expired { cast.skip_to(june(13)) }
    if status is :withdrawn { trips.withdraw_as(cast.broker, cast.out) }
    ann = cast.ann.open_tab("/trips/{cast.out}")
    expect ann.texts(css("h1 .badge")) == [status.label]
    expect ann.is_visible("{who_did} the offer of Kyma from Sat 5 Jun 2027.")
    expect cast.broker.open_tab("/trips/{cast.out}").is_visible("last pairing")
  })
}
