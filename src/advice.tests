// Follows a pairing through the calendar, however it was answered, and checks that what everyone
// is told is true.
import test_tabs { css }
import server/scenarios
import ../share/dates
import ../share/dates { june }
import ../share/schedules { Side }
import ./cast { Cast }
import ./lapsed_offers {
  advice_to_add, advice_to_wait, lapsed_advice, lay_up_both, no_dates, no_yacht,
}
import ./main { play }
import ./sailed_trips { plan_a_new_trip }
import ./offers { card_of, kyma_is_unavailable }

type Answers = none_yet | only_anns | both | declined

// Makes the offer, and calls `check` on each side of each day that matters: its first, the end of
// each trip, and each party's last start date.
fn through_the_season(answers: Answers, check: fn(Cast)) {
  var cast = Cast()
  _ = cast.propose()
  if answers is not :none_yet { cast.accept(:outbound) }
  if answers is :both { cast.accept(:homeward) }
  if answers is :declined { cast.decline(:homeward) }
  for day in [5, 6, 12, 13, 21, 22, 23, 24] {
    cast.skip_to(june(day))
    check(cast)
  }
}

test "a card says that its yacht is unavailable just when its trip's page does"
    with scenarios, test_tabs {
  set_time_limit(3m)
  answers = each(Answers.none_yet, Answers.only_anns, Answers.both, Answers.declined)
  play(() => through_the_season(answers, cast => {
    usual = Side.all.map(side => card_of(cast, side))
    expect not usual.any(card => card.has(kyma_is_unavailable))
    cast.set_kyma_laid_up(true)
    for i, side in Side.all {
      page = cast.party(side).open_tab("/trips/{cast.trip_id(side)}")
      warned: List<Text> = [usual[i][0], kyma_is_unavailable]
      expect card_of(cast, side)
        == if page.is_visible(kyma_is_unavailable) { warned } else { usual[i] }
      page.close()
    }

    cast.set_kyma_laid_up(false)
  }))
}

test "a party is told to wait just while it has a day that could be offered"
    with scenarios, test_tabs {
  set_time_limit(3m)
  answers = each(Answers.none_yet, Answers.only_anns)
  play(() => through_the_season(answers, cast => {
    if cast.today <= june(5) { return }
    for side in Side.all {
      has_a_day = cast.details(side).plan.starts.any(start => start >= cast.today)
      expect lapsed_advice(cast, side) == if has_a_day { advice_to_wait() } else { advice_to_add() }
    }
  }))
}

test "the Edit page asks for other dates, and takes them, just while they could be offered"
    with scenarios, test_tabs {
  set_time_limit(3m)
  answers = each(Answers.none_yet, Answers.only_anns, Answers.both)
  play(() => through_the_season(answers, cast => {
    has_sailed = answers is :both and cast.today > june(5)
    for side in Side.all {
      tab = cast.party(side).open_tab("/trips/{cast.trip_id(side)}/edit")
      expect tab.has_text(css(".alert"), "You can add other dates") != has_sailed
      expect tab.has_text(css(".alert"), plan_a_new_trip) == has_sailed
      tab.close()

      starts = cast.details(side).plan.starts + [dates.after(cast.today, 60)]
      expect (cast.edit_trip(side, it => { it.plan.starts = starts }) succeeds) != has_sailed
    }
  }))
}

type DayInJune = Int where 1 <= it <= 30
type DaysInJune = List<DayInJune> where 1 <= it.size <= 4

test "a broker is told to blame the yachts just when some dates would suit both parties" (
  anns: DaysInJune,
  bos: DaysInJune,
  today: DayInJune,
) with scenarios, test_tabs {
  play(() => {
    var cast = Cast()
    cast.edit_trip(:outbound, it => { it.plan.starts = anns.map(day => june(day)) })
    cast.edit_trip(:homeward, it => { it.plan.starts = bos.map(day => june(day)) })
    lay_up_both(cast, true)
    cast.skip_to(june(today))

    // That's 7 nights, a cleaning day, and a wait of up to 5.
    dates_suit = anns.any(out => out >= today and bos.any(home => 9 <= home - out <= 14))
    expect cast.broker.open_tab("/propose/{cast.out}/{cast.home}").texts(css(".alert"))
      == [if dates_suit { no_yacht } else { no_dates }]
  })
}
