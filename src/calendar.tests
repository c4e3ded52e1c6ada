import tasks
import test_tabs { BrowserTab, css }
import server/scenarios
import server/scenarios { anonymous, checkpoint, kill, last_as_reply, move_clock, start, wait }
import ../share/dates { date, june, march }
import ../share/entries { at_the_edges, charter, yard }
import ../share/schedules { Sailing, Schedule, Side }
import ./account { signed_in }
import ./cast { Cast }
import ./fleet { yacht }
import ./main { play }
import ./offers
import ./pairing_rules { unpaired }
import ./party_mail { mail_after }
import ./proposals
import ./trips { trip_of }

test "an entry is refused just where it would clash with a firm pairing, which it names"
    with scenarios {
  play(() => {
    cast = Cast()
    _ = mail_after(() => { _ = cast.make_firm() })
    refusal = "This clashes with a pairing. Firm: The Lindqvists, then Cork Sailing Club, Athens ⇄ Mykonos. It needs Kyma for 5 Jun – 22 Jun 2027, with cleaning."
    mail = mail_after(() => {
      for (entry, clashes) in at_the_edges(cast.kyma) {
        if clashes {
          expect cast.enter(entry) fails e and e.message == refusal
        } else {
          expect cast.entry(cast.enter(entry)) == entry
        }
      }

      early = charter(cast.kyma, date("2027-05-29"), june(3))
      id = cast.enter(early)
      expect cast.edit_entry(id, early, Entry { ..early, last: june(4) }) fails e
        and e.message == refusal
      expect cast.entry(id) == early
    })

    expect mail.is_empty() and cast.trip_statuses() == [:firm, :firm]
  })
}

test "changing only an entry's kind or its yacht can't make a clash" with scenarios {
  play(() => {
    cast = Cast()
    _ = cast.make_firm()
    clashing = charter(cast.kyma, june(1), june(4))
    for was in [Entry { ..clashing, kind: :yard }, Entry { ..clashing, yacht_id: cast.avra }] {
      expect cast.edit_entry(cast.enter(was), was, clashing) fails e and e.message.contains("Firm")
    }
  })
}

test "an entry can't clash with a pairing that's under way or sailed" with scenarios {
  (day, status) = each((6, "Under way"), (26, "Sailed"))
  play(() => {
    var cast = Cast()
    _ = cast.make_firm()
    cast.skip_to(june(day))
    expect cast.enter(yard(cast.kyma, june(22), june(30))) fails e and e.message.contains(status)
  })
}

test "with the entry made first, an offer is refused in the same places" with scenarios {
  edge = each(0..8)
  play(() => {
    cast = Cast()
    (entry, clashes) = at_the_edges(cast.kyma)[edge]
    _ = cast.enter(entry)
    if clashes {
      expect cast.propose() fails e and e.message.contains("Kyma has a charter or yard time")
    } else {
      expect cast.propose() succeeds
    }
  })
}

test "an offer can't be changed into a clash, and keeps its acceptance" with scenarios {
  play(() => {
    cast = Cast()
    _ = cast.propose()
    cast.accept(:outbound)
    from_old_screen = Server.proposals.change(cast.standing(), cast.later_offer())
    _ = cast.enter(yard(cast.kyma, date("2027-07-01"), date("2027-07-01")))
    expect cast.broker.send(from_old_screen) fails e
      and e.message.contains("Kyma has a charter or yard time")
    expect cast.trip_statuses() == [:accepted, :offered]
  })
}

test "new or changed dates cover up to 366 days, and end from today to 730 days ahead"
    with scenarios {
  cases: List<(Text, Text, Text?)> = [
    ("2027-02-20", "2027-03-01", none),
    ("2027-03-01", "2028-02-29", none),
    ("2029-02-28", "2029-02-28", none),
    ("2027-02-20", "2027-02-28", "The last day has already passed."),
    ("2027-03-01", "2028-03-01", "An entry can cover at most 366 days."),
    ("2029-03-01", "2029-03-01", "The last day can be at most 730 days ahead."),
    ("9999-12-31", "9999-12-31", "The last day can be at most 730 days ahead."),
  ]
  play(() => {
    cast = Cast()
    cast.set_kyma_laid_up(true)
    was = charter(cast.kyma, march(1), march(1))
    for (first, last, refusal) in cases {
      (id, entry) = (cast.enter(was), charter(cast.kyma, date(first), date(last)))
      if refusal is some(message) {
        expect cast.enter(entry) fails e and e.message == message
        expect cast.edit_entry(id, was, entry) fails e and e.message == message
      } else {
        cast.edit_entry(id, was, entry)
        expect cast.entry(id) == entry and cast.entry(cast.enter(entry)) == entry
      }
    }
  })
}

test "an entry that has ended can be annotated or removed, but not moved within the past"
    with scenarios {
  play(() => {
    cast = Cast()
    was = charter(cast.kyma, date("2027-02-20"), march(1))
    (id, paid) = (cast.enter(was), Entry { ..was, note: "Paid" })
    move_clock(24h)
    expect cast.edit_entry(id, was, Entry { ..was, first: march(1) }) fails e
      and e.message.contains("passed")
    cast.edit_entry(id, was, paid)
    cast.remove_entry(id, paid)
    expect cast.entry(id) is none
  })
}

test "a yacht has at most 200 entries that haven't ended, however she comes by them" {
  var db = unpaired()
  (ended, entry) = (charter("kyma", june(1), june(1)), yard("kyma", june(2), june(2)))
  db.entries.insert("ended", ended)
  for i in 0..200 {
    expect check_limits(db, none, entry, june(2)) succeeds
    db.entries.insert("{i}", entry)
  }

  on_avra = Entry { ..entry, yacht_id: "avra" }
  was: Entry? = each(none, some(ended), some(on_avra))
  expect check_limits(db, was, entry, june(2)) fails e and e.message.contains("more than 200")
  expect check_limits(db, entry, Entry { ..entry, last: june(9) }, june(2)) succeeds
  expect check_limits(db, ended, Entry { ..ended, note: "Paid" }, june(2)) succeeds
  expect check_limits(db, none, on_avra, june(2)) succeeds
}

test "an entry that someone has since changed or removed can't be edited or removed"
    with scenarios {
  play(() => {
    cast = Cast()
    was = charter(cast.kyma, june(1), june(8))
    (id, theirs, mine) =
      (cast.enter(was), Entry { ..was, note: "Paid" }, Entry { ..was, last: june(9) })
    cast.edit_entry(id, was, theirs)
    expect cast.edit_entry(id, was, mine) fails e and e.code == "changed_elsewhere"
    expect cast.remove_entry(id, was) fails e and e.code == "changed_elsewhere"
    expect cast.entry(id) == theirs

    cast.remove_entry(id, theirs)
    expect cast.edit_entry(id, theirs, mine) fails e and e.kind is :not_found
    expect cast.entry(id) is none
  })
}

test "neither a sailor nor a visitor can read or change an entry" with scenarios {
  play(() => {
    cast = Cast()
    entry = charter(cast.kyma, june(1), june(8))
    id = cast.enter(entry)
    for (caller, kind) in [
      (cast.ann, calls.CallErrorKind.forbidden),
      (anonymous(), calls.CallErrorKind.signed_out),
    ] {
      forged = Cast { ..cast, broker: caller }
      expect caller.send(Server.fleet.month(june(1))) fails e and e.kind == kind
      expect forged.entry(id) fails e and e.kind == kind
      expect forged.offers_in_way(entry) fails e and e.kind == kind
      expect forged.enter(entry) fails e and e.kind == kind
      expect forged.edit_entry(id, entry, Entry { ..entry, note: "Mine" }) fails e
        and e.kind == kind
      expect forged.remove_entry(id, entry) fails e and e.kind == kind
    }

    expect cast.entry(id) == entry
  })
}

// ## Calling offers off

fn meyers_charter(cast: Cast) -> Entry { charter(cast.kyma, june(19), june(26), "Meyer") }

test "confirming calls the offer off with the usual mail and no note, for good" with scenarios {
  play(() => {
    cast = Cast()
    _ = mail_after(() => { _ = cast.propose() })
    cast.accept(:outbound)
    (entry, since) = (meyers_charter(cast), checkpoint())
    shown = cast.offers_in_way(entry)
    expect shown.map(it => it.offer) == [cast.first_offer()]
    expect cast.enter(entry) fails e and e.message.contains("nothing was saved")
    expect cast.trip_statuses() == [:accepted, :offered]

    var id = ""
    expect mail_after(() => { id = cast.enter(entry, shown) }) == [
      "ann: Your pairing has been called off: Athens to Mykonos",
      "bo: Your pairing has been called off: Mykonos to Athens",
    ]
    expect cast.entry(id) == entry and cast.trip_statuses() == [:looking, :looking]
    expect Side.all.all(side => cast.offer(side).brokers_note == "")
    for name in ["ann", "bo"] {
      expect not last_as_reply(since.outgoing_calls("MAIL {name}@example.com")).contains("Meyer")
    }

    cast.remove_entry(id, entry)
    expect cast.trip_statuses() == [:looking, :looking]
  })
}

type Meanwhile = made_firm | new_dates | new_yacht | renamed | declined | proposed_afresh

test "confirming is refused if the offer is no longer as it was shown" with scenarios {
  meanwhile = Meanwhile.all[each(0..Meanwhile.all.size)]
  play(() => {
    cast = Cast()
    _ = cast.propose()
    was = yard(cast.kyma, june(1), june(1))
    (id, shown) = (cast.enter(was), cast.offers_in_way(meyers_charter(cast)))
    match meanwhile {
      :made_firm => {
        for side in Side.all { cast.accept(side) }
      }
      :new_dates => cast.change(cast.later_offer())
      :new_yacht => cast.change(Offer { ..cast.first_offer(), yacht_id: cast.avra })
      :renamed => {
        renaming = Edit.of(yacht("Kyma", 6, :athens), yacht("Tub", 6, :athens))
        _ = cast.broker.send(Server.fleet.update(cast.kyma, renaming))
      }
      :declined => cast.decline(:homeward)
      :proposed_afresh => {
        cast.decline(:homeward)
        _ = cast.propose()
      }
    }

    standing = cast.offer(:homeward)
    reason = if meanwhile is :made_firm { "Firm: The Lindqvists" } else { "nothing was saved" }
    expect cast.enter(meyers_charter(cast), shown) fails e and e.message.contains(reason)
    expect cast.edit_entry(id, was, meyers_charter(cast), shown) fails e
      and e.message.contains(reason)
    expect cast.offer(:homeward) == standing and cast.entry(id) == was
  })
}

test "an offer still has to be confirmed once it has lapsed, and one acceptance doesn't spoil that"
    with scenarios {
  play(() => {
    var cast = Cast()
    _ = cast.propose()
    entry = yard(cast.kyma, june(10), june(11))
    shown = cast.offers_in_way(entry)
    cast.accept(:outbound)
    cast.skip_to(june(6))
    expect cast.enter(entry) fails e and e.message.contains("nothing was saved")
    expect cast.offers_in_way(entry) == shown and cast.trip_statuses() == [:lapsed, :lapsed]
    _ = cast.enter(entry, shown)
    expect cast.offer(:outbound).status is :called_off
  })
}

// Offers Kyma to two more trips, from 24 June and 3 July.
fn offer_kyma_again(cast: Cast) -> Cast {
  (out, home) = (june(24), date("2027-07-03"))
  later = Cast {
    ..cast,
    out: cast.ann.send(Server.trips.add(trip_of("Ann again", :athens, :mykonos, [out]))),
    home: cast.bo.send(Server.trips.add(trip_of("Bo again", :mykonos, :athens, [home]))),
  }

  schedule = Schedule {
    outbound: Sailing { start: out, nights: 7 },
    homeward: Sailing { start: home, nights: 7 },
  }

  offer = Offer { yacht_id: cast.kyma, schedule }
  _ = cast.broker.send(Server.proposals.propose(later.out, later.home, offer))
  later
}

test "an edit calls off all the offers in its way, or none if one is unconfirmed or firm"
    with scenarios {
  is_later_firm = each(false, true)
  play(() => {
    cast = Cast()
    was = yard(cast.kyma, june(23), june(23))
    (id, entry) = (cast.enter(was), meyers_charter(cast))
    _ = cast.propose()
    first_only = cast.offers_in_way(entry)
    (later, elsewhere) = (offer_kyma_again(cast), cast.another(cast.ann, cast.bo, "Elsewhere"))
    _ = elsewhere.propose()
    expect cast.edit_entry(id, was, entry, first_only) fails e
      and e.message.contains("nothing was saved")

    both = cast.offers_in_way(entry)
    if is_later_firm {
      for side in Side.all { later.accept(side) }
    }

    expect (cast.edit_entry(id, was, entry, both) succeeds) != is_later_firm
    expect [cast, later, elsewhere].map(it => it.offer(:outbound).status)
      == if is_later_firm {
        [:proposed, :firm, :proposed]
      } else {
        [:called_off, :called_off, :proposed]
      }
  })
}

test "of a confirmation and the last acceptance at once, just one is saved" with scenarios {
  set_time_limit(3m)
  simulate(only: [], () => play(() => {
    cast = Cast()
    _ = cast.propose()
    cast.accept(:outbound)
    shown = cast.offers_in_way(meyers_charter(cast))
    accepting = Server.offers.accept(Seen.of(cast.offer(:homeward).terms))
    (was_accepted, was_entered) = tasks.all(
      () => cast.bo.send(accepting) succeeds,
      () => cast.enter(meyers_charter(cast), shown) succeeds,
    )

    expect was_accepted != was_entered
    expect cast.offer(:homeward).status == if was_accepted { :firm } else { :called_off }
  }))
}

test "of an entry and a clashing proposal at once, just one is saved" with scenarios {
  set_time_limit(3m)
  simulate(only: [], () => play(() => {
    cast = Cast()
    (was_proposed, was_entered) =
      tasks.all(() => cast.propose() succeeds, () => cast.enter(meyers_charter(cast)) succeeds)

    expect was_proposed != was_entered
  }))
}

// ## The page

// Each yacht's name, followed by her bars.
fn rows(tab: BrowserTab) -> List<Text> { tab.texts(css("tbody td:first-child, .bars li")) }

test "a month has a row for each yacht by name, with all that takes her, after a restart"
    with scenarios, test_tabs {
  play(() => {
    cast = Cast()
    pairing_id = cast.make_firm()
    _ = cast.another(cast.ann, cast.bo, "borea").propose()
    cast.set_kyma_laid_up(true)
    _ = cast.enter(yard(cast.avra, june(28), june(28)))
    _ = cast.enter(charter(cast.avra, june(26), date("2027-07-03"), "Meyer"))
    kill()
    start([])

    tab = cast.broker.open_tab("/desk")
    tab.click("Calendar")
    expect tab.is_visible("March 2027") and rows(tab) == ["Avra", "borea", "Kyma Laid up"]
    for _ in 0..3 { tab.click("Later month") }
    expect rows(tab) == [
      "Avra", "Meyer · Charter: 26 Jun – 3 Jul 2027", "Yard time: 28 Jun 2027",
      "borea", "Proposed: 5 Jun – 21 Jun 2027",
      "Kyma Laid up", "Firm: 5 Jun – 21 Jun 2027",
    ]
    expect ["charter", "yard", "offer", "firm"].map(look => columns_of(tab, look))
      == ["26+5", "28+1", "5+18, cleaned", "5+18, cleaned"]

    tab.click("Later month")
    expect rows(tab) == ["Avra", "Meyer · Charter: 26 Jun – 3 Jul 2027", "borea", "Kyma Laid up"]
    expect columns_of(tab, "charter") == "1+4, cleaned"
    tab.click("Earlier month")
    tab.click("Firm: 5 Jun – 21 Jun 2027")
    expect tab.address() == "/pairings/{pairing_id}"
  })
}

// The day on which a bar begins, its length, and whether its last day is drawn as a cleaning day.
fn columns_of(tab: BrowserTab, look: Str) -> Text {
  style = tab.attribute(css(".bars .bar-{look}"), "style") else panic("a bar has a place")
  place = style.split(';').list().filter_map(it => it.cut(':').1?.trim()).join("+")
  if tab.count(css(".bar-{look}.is-cleaned")) == 1 { "{place}, cleaned" } else { place }
}

test "a month shows a cleaning day that spills into it, and any month opens"
    with scenarios, test_tabs {
  play(() => {
    tab = signed_in("admin").open_tab("/calendar?month=9999-12")
    expect tab.is_visible("Add a yacht under Fleet, and she gets a row here.")
    cast = Cast()
    _ = cast.enter(charter(cast.kyma, june(29), june(30)))
    _ = cast.enter(yard(cast.avra, june(1), june(30)))
    tab.visit("/calendar?month=2027-07")
    expect rows(tab) == ["Avra", "Kyma", "Cleaning after Charter: 29 Jun – 30 Jun 2027"]
    expect columns_of(tab, "charter") == "1+1, cleaned"
    for month in ["2027-05", "0000-01"] {
      tab.visit("/calendar?month={month}")
      expect rows(tab) == ["Avra", "Kyma"]
    }
  })
}

test "a bar begins with its entry's note, and its tooltip still has the kind and the dates"
    with scenarios, test_tabs {
  play(() => {
    cast = Cast()
    _ = cast.enter(charter(cast.kyma, date("2027-07-03"), date("2027-07-10"), "Meyer"))
    _ = cast.enter(charter(cast.avra, june(29), june(30), "Okafor"))
    (tab, meyers) =
      (cast.broker.open_tab("/calendar?month=2027-07"), "Meyer · Charter: 3 Jul – 10 Jul 2027")
    expect rows(tab)
      == ["Avra", "Okafor · Cleaning after Charter: 29 Jun – 30 Jun 2027", "Kyma", meyers]
    expect tab.attribute(css(".bars .bar", text: meyers), "data-tip") == meyers
  })
}

fn open_june(cast: Cast) -> BrowserTab { cast.broker.open_tab("/calendar?month=2027-06") }

fn add_meyers_charter(tab: BrowserTab, first: Str = "2027-06-19", last: Str = "2027-06-26") {
  tab.click("Add an entry")
  tab.type("Which yacht", "Kyma")
  tab.type("First day", first)
  tab.type("Last day", last)
  tab.type("Note, for brokers only", "Meyer")
  tab.click("Add to the calendar")
}

test "a broker adds an entry over another, and opens each to edit or remove it"
    with scenarios, test_tabs {
  play(() => {
    cast = Cast()
    _ = cast.enter(yard(cast.kyma, june(28), june(28)))
    tab = open_june(cast)
    add_meyers_charter(tab, "2027-07-10", "2027-07-09")
    expect tab.is_visible("The last day can't be before the first.")
    tab.type("First day", "2026-07-01")
    tab.click("Add to the calendar")
    expect tab.is_visible("An entry can cover at most 366 days.")
    tab.type("First day", "2027-06-26")
    tab.click("Add to the calendar")

    tab.click("Yard time: 28 Jun 2027")
    tab.click("Remove")
    tab.click("Remove it")
    tab.click("Meyer · Charter: 26 Jun – 9 Jul 2027")
    tab.type("Which yacht", "Avra")
    tab.type("Kind", "Yard time")
    tab.type("First day", "2027-07-01")
    tab.click("Save")
    expect rows(tab) == ["Avra", "Kyma"] and tab.count(css("dialog")) == 0
    tab.click("Later month")
    expect rows(tab) == ["Avra", "Meyer · Yard time: 1 Jul – 9 Jul 2027", "Kyma"]
  })
}

test "a broker is shown the offer in an entry's way, and may back out or confirm"
    with scenarios, test_tabs {
  button = each("Add to the calendar", "Save")
  play(() => {
    cast = Cast()
    _ = cast.propose()
    cast.accept(:outbound)
    if button == "Save" {
      _ = cast.enter(charter(cast.kyma, june(26), june(26), "Meyer"))
    }

    tab = open_june(cast)
    before = rows(tab)
    if button == "Save" {
      tab.click("Meyer · Charter: 26 Jun 2027")
      tab.type("First day", "2027-06-19")
      tab.click(button)
    } else {
      add_meyers_charter(tab)
    }

    expect tab.has_text(
      css("dialog.confirm"),
      "Proposed: The Lindqvists, then Cork Sailing Club, Athens ⇄ Mykonos. It needs Kyma for 5 Jun – 22 Jun 2027",
    )
    tab.click("Go back")
    expect cast.trip_statuses() == [:accepted, :offered] and rows(open_june(cast)) == before

    tab.click(button)
    tab.click("Save and call off")
    expect rows(tab) == ["Avra", "Kyma", "Meyer · Charter: 19 Jun – 26 Jun 2027"]
    expect cast.trip_statuses() == [:looking, :looking]
  })
}

test "a question that's open doesn't take in a change to its offer" with scenarios, test_tabs {
  is_made_firm = each(true, false)
  play(() => {
    cast = Cast()
    _ = cast.propose()
    cast.accept(:outbound)
    tab = open_june(cast)
    add_meyers_charter(tab)
    if is_made_firm { cast.accept(:homeward) } else { cast.change(cast.later_offer()) }
    wait(5s)
    tab.click("Save and call off")
    expect tab.has_text(
      css("dialog"),
      if is_made_firm { "Firm: The Lindqvists" } else { "nothing was saved" },
    )
    tab.click("Cancel")
    bar = if is_made_firm { "Firm: 5 Jun – 21 Jun 2027" } else { "Proposed: 12 Jun – 30 Jun 2027" }
    expect rows(tab) == ["Avra", "Kyma", bar]
  })
}

test "an open entry that someone else changes isn't saved over or removed"
    with scenarios, test_tabs {
  (buttons, delay): (List<Text>, Duration) = (each(["Save"], ["Remove", "Remove it"]), each(0s, 5s))
  play(() => {
    cast = Cast()
    (was, theirs) = (yard(cast.kyma, june(1), june(1)), yard(cast.kyma, march(9), march(9)))
    (id, tab) = (cast.enter(was), open_june(cast))
    tab.click("Yard time: 1 Jun 2027")
    tab.type("Note, for brokers only", "Mine")
    cast.edit_entry(id, was, theirs)
    wait(delay)
    for button in buttons { tab.click(button) }
    expect cast.entry(id) == theirs and tab.screen().contains("changed")

    cast.remove_entry(id, theirs)
    wait(5s)
    expect tab.is_visible("This entry has been removed.")
  })
}

test "an entry that's changed while its question is open calls nothing off"
    with scenarios, test_tabs {
  play(() => {
    cast = Cast()
    _ = cast.propose()
    was = yard(cast.kyma, june(1), june(1))
    (id, tab, theirs) = (cast.enter(was), open_june(cast), Entry { ..was, note: "Theirs" })
    tab.click("Yard time: 1 Jun 2027")
    tab.type("Last day", "2027-06-09")
    tab.click("Save")
    cast.edit_entry(id, was, theirs)
    wait(5s)
    tab.click("Save and call off")
    expect cast.entry(id) == theirs and cast.trip_statuses() == [:offered, :offered]
  })
}
