// What the parties and the broker are told as a pairing's days go by, and that it's true.
import test_tabs { css }
import server/scenarios
import server/scenarios { wait }
import ../share/dates
import ../share/dates { date, june }
import ../share/schedules { Side, weeks_from }
import ./cast { Cast, bos_trip, kyma_is_unavailable }
import ./main { play }

// ## An offer that has lapsed

const wait_or_decline = "The first day passed before both parties had accepted. Wait for new dates, or decline to be matched again."

const add_a_start = "All your start dates have passed. Add a start date if you still want to sail."

const no_dates = "No dates suit both parties."
const no_yacht = "No yacht is free on any dates that suit both parties."

// It's 6 June, and only Ann has accepted.
fn lapsed_with(anns_starts: List<Int>) -> Cast {
  var cast = Cast()
  cast.edit_trip(:outbound, it => { it.plan.starts = anns_starts.map(day => june(day)) })
  _ = cast.propose()
  cast.accept(:outbound)
  cast.skip_to(june(6))
  cast
}

// What a party's trip says about its lapsed offer, and then what its Decline dialog says.
fn lapsed_advice(cast: Cast, side: Side) -> List<Text> {
  tab = cast.party(side).open_tab("/trips/{cast.trip_id(side)}")
  tab.click("Decline")
  lines = tab.texts(css("article .alert, dialog p"))
  tab.close()
  lines
}

fn advice_to_wait() -> List<Text> {
  [wait_or_decline, "The yacht is released, and your trip goes back to looking for a match."]
}

fn advice_to_add() -> List<Text> {
  [
    "The first day passed before both parties had accepted. {add_a_start}",
    "The yacht is released. {add_a_start}",
  ]
}

test "a party with no start date left is told to add one, and can then be offered it"
    with scenarios, test_tabs {
  play(() => {
    cast = lapsed_with([5])
    expect lapsed_advice(cast, :outbound) == advice_to_add()
    expect lapsed_advice(cast, :homeward) == advice_to_wait()
    bo = cast.bo.open_tab("/trips/{cast.home}")
    bos_screen = bo.screen()
    broker = cast.broker.open_tab("/pairings/{cast.offer(:outbound).terms.pairing_id}")
    broker.click("Change dates or yacht")
    expect broker.texts(css("dialog form .alert")) == [no_dates]

    ann = cast.ann.open_tab("/trips/{cast.out}")
    ann.click("Add a start date")
    ann.click("Sat 12 Jun 2027")
    ann.click("Save")
    wait(3s)
    expect ann.texts(css("article .alert")) == [wait_or_decline] and bo.screen() == bos_screen

    cast.set_both_laid_up(true)
    wait(3s)
    expect broker.texts(css("dialog form .alert")) == [no_yacht]
    cast.set_both_laid_up(false)
    wait(3s)
    broker.click("12 Jun and 23 Jun 2027")
    broker.click("Send the new offer")
    expect cast.offer(:outbound).terms.schedule == weeks_from(12, 23)
  })
}

test "a party is told to wait through its last start date, and then to add one"
    with scenarios, test_tabs {
  play(() => {
    var cast = lapsed_with([5, 6])
    expect lapsed_advice(cast, :outbound) == advice_to_wait()
    cast.skip_to(june(7))
    expect lapsed_advice(cast, :outbound) == advice_to_add()
  })
}

fn alerts_and_buttons(cast: Cast, side: Side) -> List<Text> {
  cast.party(side).open_tab("/trips/{cast.trip_id(side)}").texts(css(".alert, article button"))
}

test "a lapsed offer's party first reads that its yacht is laid up, until its own trip would end"
    with scenarios, test_tabs {
  play(() => {
    var cast = Cast()
    _ = cast.propose()
    cast.accept(:outbound)
    cast.set_kyma_laid_up(true)
    cast.skip_to(june(6))
    expect alerts_and_buttons(cast, :outbound) == [kyma_is_unavailable, wait_or_decline, "Decline"]
    expect cast.card(:outbound) == ["Offer lapsed", kyma_is_unavailable]
    cast.skip_to(june(13))
    expect alerts_and_buttons(cast, :outbound) == [advice_to_add()[0], "Decline"]
    expect alerts_and_buttons(cast, :homeward) == [kyma_is_unavailable, wait_or_decline, "Decline"]
  })
}

test "a broker who can't propose anything is told whether it's for want of dates or of a yacht"
    with scenarios, test_tabs {
  play(() => {
    cast = Cast()
    cast.set_both_laid_up(true)
    tab = cast.broker.open_tab("/propose/{cast.out}/{cast.home}")
    expect tab.texts(css(".alert")) == [no_yacht]
    cast.edit_trip(:homeward, it => { it.plan.starts = [june(30)] })
    wait(3s)
    expect tab.texts(css(".alert")) == [no_dates]
  })
}

// ## A trip whose pairing is under way or sailed

const plan_a_new_trip = "Plan a new trip for other dates."

const too_late =
  "This pairing's first day has passed, so no start date can be added. {plan_a_new_trip}"

test "a firm trip takes new start dates through its pairing's first day, and then refuses them"
    with scenarios, test_tabs {
  play(() => {
    var cast = Cast()
    _ = cast.make_firm()
    cast.skip_to_last_minutes_of(june(5))
    cast.edit_trip(:outbound, it => { it.plan.starts = [june(5), june(12), date("2027-08-07")] })

    cast.pass_midnight()
    expect cast.edit_trip(:homeward, it => {
      it.plan.starts = [june(14), june(23), date("2027-08-16")]
      it.party.phone = "+353 21 123"
    }) fails e and e.message == too_late

    expect cast.details(:homeward) == bos_trip()
    cast.edit_trip(:homeward, it => { it.party.phone = "+353 21 123" })
    expect cast.details(:homeward).party.phone == "+353 21 123"

    cast.skip_to(date("2027-07-06"))
    tab = cast.ann.open_tab("/trips/{cast.out}/edit")
    expect tab.has_text(css(".alert"), plan_a_new_trip)
    expect not tab.screen().contains("likelier a match")
    tab.click("Sat 14 Aug 2027")
    tab.click("Save")
    expect tab.has_text(css("form"), too_late)
    tab.click("Remove Sat 14 Aug 2027")
    tab.type(css("textarea"), "We left a hat aboard.")
    tab.click("Save")
    expect tab.is_visible("We left a hat aboard.")
    expect tab.texts(css("dd .badge")) == ["Sat 5 Jun 2027", "Sat 12 Jun 2027", "Sat 7 Aug 2027"]
  })
}

test "the advice is the same whatever else is wrong with the edit, and a date can still be removed"
    with scenarios {
  play(() => {
    var cast = Cast()
    _ = cast.make_firm()
    cast.skip_to(june(6))
    for other in [june(1), june(30), date("2037-06-14")] {
      expect cast.edit_trip(:homeward, it => {
        it.plan.starts = [june(14), other]
        it.plan.people = 2
      }) fails e and e.message == too_late
    }

    cast.edit_trip(:homeward, it => { it.plan.starts = [june(14)] })
    expect cast.details(:homeward).plan.starts == [june(14)]
  })
}

// ## All season, however the offer was answered

type Answers = none_yet | only_anns | both | declined

// Makes the offer, and calls `check` on each side of each day that matters: its first, the end of
// each trip, and each party's last start date.
fn through_the_season(answers: Answers, check: fn(Cast)) {
  var cast = Cast()
  _ = cast.propose()
  if answers is not :none_yet { cast.accept(:outbound) }
  if answers is :both { cast.accept(:homeward) }
  if answers is :declined { cast.decline(:homeward) }
  for day in [5, 6, 12, 13, 21, 22, 23, 24] {
    cast.skip_to(june(day))
    check(cast)
  }
}

test "a card says that its yacht is unavailable just when its trip's page does"
    with scenarios, test_tabs {
  set_time_limit(3m)
  answers = each(Answers.none_yet, Answers.only_anns, Answers.both, Answers.declined)
  play(() => through_the_season(answers, cast => {
    usual = Side.all.map(side => cast.card(side))
    expect not usual.any(card => card.has(kyma_is_unavailable))
    cast.set_kyma_laid_up(true)
    for i, side in Side.all {
      page = cast.party(side).open_tab("/trips/{cast.trip_id(side)}")
      warned: List<Text> = [usual[i][0], kyma_is_unavailable]
      expect cast.card(side) == if page.is_visible(kyma_is_unavailable) { warned } else { usual[i] }
      page.close()
    }

    cast.set_kyma_laid_up(false)
  }))
}

test "a party is told to wait just while it has a day that could be offered"
    with scenarios, test_tabs {
  set_time_limit(3m)
  answers = each(Answers.none_yet, Answers.only_anns)
  play(() => through_the_season(answers, cast => {
    if cast.today <= june(5) { return }
    for side in Side.all {
      has_a_day = cast.details(side).plan.starts.any(start => start >= cast.today)
      expect lapsed_advice(cast, side) == if has_a_day { advice_to_wait() } else { advice_to_add() }
    }
  }))
}

test "the Edit page asks for other dates, and takes them, just while they could be offered"
    with scenarios, test_tabs {
  set_time_limit(3m)
  answers = each(Answers.none_yet, Answers.only_anns, Answers.both)
  play(() => through_the_season(answers, cast => {
    has_sailed = answers is :both and cast.today > june(5)
    for side in Side.all {
      tab = cast.party(side).open_tab("/trips/{cast.trip_id(side)}/edit")
      expect tab.has_text(css(".alert"), "You can add other dates") != has_sailed
      expect tab.has_text(css(".alert"), plan_a_new_trip) == has_sailed
      tab.close()

      starts = cast.details(side).plan.starts + [dates.after(cast.today, 60)]
      expect (cast.edit_trip(side, it => { it.plan.starts = starts }) succeeds) != has_sailed
    }
  }))
}

type DayInJune = Int where 1 <= it <= 30
type DaysInJune = List<DayInJune> where 1 <= it.size <= 4

test "a broker is told to blame the yachts just when some dates would suit both parties" (
  anns: DaysInJune,
  bos: DaysInJune,
  today: DayInJune,
) with scenarios, test_tabs {
  play(() => {
    var cast = Cast()
    cast.edit_trip(:outbound, it => { it.plan.starts = anns.map(day => june(day)) })
    cast.edit_trip(:homeward, it => { it.plan.starts = bos.map(day => june(day)) })
    cast.set_both_laid_up(true)
    cast.skip_to(june(today))

    // That's 7 nights, a cleaning day, and a wait of up to 5.
    dates_suit = anns.any(out => out >= today and bos.any(home => 9 <= home - out <= 14))
    expect cast.broker.open_tab("/propose/{cast.out}/{cast.home}").texts(css(".alert"))
      == [if dates_suit { no_yacht } else { no_dates }]
  })
}
