// What the trip forms keep of an edit that hasn't been saved.
import test_tabs { BrowserTab, css }
import server/scenarios
import ../share/dates { june }
import ./account { joined }
import ./cast { Cast }
import ./main { play }

fn chosen_dates(tab: BrowserTab) -> List<Text> { tab.texts(css("form .chips button")) }

fn turn_months(tab: BrowserTab, count: Int) {
  for _ in 0..count.abs() {
    tab.click(if count > 0 { "Later month" } else { "Earlier month" })
  }
}

type Interruption = reload | link_and_back

fn interrupt(tab: BrowserTab, how: Interruption) {
  if how is :reload { return tab.reload() }
  tab.click("Your trips")
  tab.back()
}

// Ann makes it 3 people, on 19 June in place of the 12th, and turns the month forward.
fn anns_edit(cast: Cast) -> BrowserTab {
  tab = cast.ann.open_tab("/trips/{cast.out}/edit")
  tab.type("People", "3")
  tab.click(css("input[value='2027-06-12']"))
  tab.click(css("input[value='2027-06-19']"))
  turn_months(tab, 1)
  tab
}

test "an edit comes back with its dates, whichever month the calendar was left on"
    with scenarios, test_tabs {
  (how, last_turn) = (each(Interruption.reload, Interruption.link_and_back), each(-1, 1))
  play(() => {
    cast = Cast()
    tab = anns_edit(cast)
    turn_months(tab, last_turn)
    interrupt(tab, how)
    tab.click("Save")
    plan = cast.details(:outbound).plan
    expect plan.people == 3 and plan.starts == [june(5), june(19)]
  })
}

test "Cancel discards an edit that has come back" with scenarios, test_tabs {
  play(() => {
    tab = anns_edit(Cast())
    turn_months(tab, -1)
    tab.reload()
    tab.click("Cancel")
    tab.click("Edit")
    expect tab.value("People") == "4"
    expect chosen_dates(tab) == ["Sat 5 Jun 2027", "Sat 12 Jun 2027"]
  })
}

test "a new trip comes back with its dates, until it's sent or canceled" with scenarios, test_tabs {
  last_press = each("Send to the broker", "Cancel")
  play(() => {
    tab = joined("ann").open_tab("/trips/new")
    tab.type("From", "Athens")
    tab.type("To", "Mykonos")
    tab.type("People", "4")
    tab.type("Party name", "The Lindqvists")
    tab.click("Sat 3 Apr 2027")
    turn_months(tab, 2)
    tab.click("Sat 5 Jun 2027")
    turn_months(tab, -2)
    tab.reload()
    expect chosen_dates(tab) == ["Sat 3 Apr 2027", "Sat 5 Jun 2027"]

    tab.click(last_press)
    tab.click("Your trips")
    expect tab.count(css(".cards li")) == if last_press == "Cancel" { 0 } else { 1 }
    tab.click("Plan a trip")
    expect chosen_dates(tab).is_empty() and tab.value("Party name") == ""
  })
}
