// What the parties and the broker are told to do about an offer that has lapsed.
import calls { Edit }
import test_tabs { css }
import server/scenarios
import server/scenarios { wait }
import ../share/dates { june }
import ../share/schedules { Side, weeks_from }
import ../share/yachts { Yacht }
import ./cast { Cast }
import ./fleet { yacht }
import ./main { play }

pub const wait_or_decline = "The first day passed before both parties had accepted. Wait for new dates, or decline to be matched again."

pub const add_a_start =
  "All your start dates have passed. Add a start date if you still want to sail."

pub const no_dates = "No dates suit both parties."
pub const no_yacht = "No yacht is free on any dates that suit both parties."

// It's 6 June, and only Ann has accepted.
fn lapsed_with(anns_starts: List<Int>) -> Cast {
  var cast = Cast()
  cast.edit_trip(:outbound, it => { it.plan.starts = anns_starts.map(day => june(day)) })
  _ = cast.propose()
  cast.accept(:outbound)
  cast.skip_to(june(6))
  cast
}

// What a party's trip says about its lapsed offer, and then what its Decline dialog says.
pub fn lapsed_advice(cast: Cast, side: Side) -> List<Text> {
  tab = cast.party(side).open_tab("/trips/{cast.trip_id(side)}")
  tab.click("Decline")
  lines = tab.texts(css("article .alert, dialog p"))
  tab.close()
  lines
}

pub fn advice_to_wait() -> List<Text> {
  [wait_or_decline, "The yacht is released, and your trip goes back to looking for a match."]
}

pub fn advice_to_add() -> List<Text> {
  [
    "The first day passed before both parties had accepted. {add_a_start}",
    "The yacht is released. {add_a_start}",
  ]
}

pub fn lay_up_both(cast: Cast, is_laid_up: Bool) {
  cast.set_kyma_laid_up(is_laid_up)
  avra = Yacht { ..yacht("Avra", 8, :athens), is_laid_up }
  _ = cast.broker.send(
    Server.fleet.update(cast.avra, Edit.of(Yacht { ..avra, is_laid_up: not is_laid_up }, avra))
  )
}

test "a party with no start date left is told to add one, and can then be offered it"
    with scenarios, test_tabs {
  play(() => {
    cast = lapsed_with([5])
    expect lapsed_advice(cast, :outbound) == advice_to_add()
    expect lapsed_advice(cast, :homeward) == advice_to_wait()
    bo = cast.bo.open_tab("/trips/{cast.home}")
    bos_screen = bo.screen()
    broker = cast.broker.open_tab("/pairings/{cast.offer(:outbound).terms.pairing_id}")
    broker.click("Change dates or yacht")
    expect broker.texts(css("dialog form .alert")) == [no_dates]

    ann = cast.ann.open_tab("/trips/{cast.out}")
    ann.click("Add a start date")
    ann.click("Sat 12 Jun 2027")
    ann.click("Save")
    wait(3s)
    expect ann.texts(css("article .alert")) == [wait_or_decline] and bo.screen() == bos_screen

    lay_up_both(cast, true)
    wait(3s)
    expect broker.texts(css("dialog form .alert")) == [no_yacht]
    lay_up_both(cast, false)
    wait(3s)
    broker.click("12 Jun and 23 Jun 2027")
    broker.click("Send the new offer")
    expect cast.offer(:outbound).terms.schedule == weeks_from(12, 23)
  })
}

test "a party is told to wait through its last start date, and then to add one"
    with scenarios, test_tabs {
  play(() => {
    var cast = lapsed_with([5, 6])
    expect lapsed_advice(cast, :outbound) == advice_to_wait()
    cast.skip_to(june(7))
    expect lapsed_advice(cast, :outbound) == advice_to_add()
  })
}

test "a broker who can't propose anything is told whether it's for want of dates or of a yacht"
    with scenarios, test_tabs {
  play(() => {
    cast = Cast()
    lay_up_both(cast, true)
    tab = cast.broker.open_tab("/propose/{cast.out}/{cast.home}")
    expect tab.texts(css(".alert")) == [no_yacht]
    cast.edit_trip(:homeward, it => { it.plan.starts = [june(30)] })
    wait(3s)
    expect tab.texts(css(".alert")) == [no_dates]
  })
}
