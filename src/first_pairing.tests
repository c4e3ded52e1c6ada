// Follows the example in README.md.
import test_tabs { BrowserTab, css, open_tab }
import time { Date, days_between }
import server/scenarios
import server/scenarios { move_clock }
import ../share/dates
import ../share/dates { date, march }
import ./account { join_by_form, sign_in_by_form }
import ./main { play }

test "an empty server reaches a firm pairing, whatever the date" with scenarios, test_tabs {
  set_time_limit(3m)
  today = date(each("2027-03-01", "2027-12-31", "2028-02-22"))
  play(() => {
    move_clock(24h * days_between(march(1), today))
    tab = open_tab("/")
    sign_in_by_form(tab, "admin", "a-password")
    for target in ["Fleet", "Add a yacht"] { tab.click(target) }
    tab.type("Name", "Kyma")
    tab.type(css("input[placeholder^=Bavaria]"), "Bavaria 46")
    tab.type("Based at", "Athens")
    tab.type("Number of berths", "6")
    tab.click("Add to the fleet")
    join_and_ask(tab, "ann", "Athens", "Mykonos", 4, dates.after(today, 7))
    join_and_ask(tab, "bo", "Mykonos", "Athens", 6, dates.after(today, 16))

    sign_out(tab)
    sign_in_by_form(tab, "admin", "a-password")
    expect tab.texts(css(".match .saving")) == ["Saves €1,484"]
    for target in ["Propose to ann and bo", "Send to both parties"] { tab.click(target) }
    for name in ["ann", "bo"] {
      sign_out(tab)
      sign_in_by_form(tab, name, "a-password")
      tab.click(css(".cards h2 a"))
      tab.click("Accept these dates")
    }

    tab.click("Your trips")
    expect tab.texts(css(".cards .badge, .cards li > p")) == ["Firm", "You've saved €742."]
  })
}

fn sign_out(tab: BrowserTab) {
  for target in ["Account menu", "Sign out"] { tab.click(target) }
}

fn join_and_ask(tab: BrowserTab, name: Str, from: Str, to: Str, people: Int, start: Date) {
  sign_out(tab)
  join_by_form(tab, name)
  tab.click("Plan a trip")
  tab.type("From", from)
  tab.type("To", to)
  tab.type("People", "{people}")
  tab.type("Nights aboard", "7")
  tab.click(dates.long(start))
  tab.type("Party name", name)
  tab.click("Send to the broker")
}
