// What the trip forms keep of an edit that hasn't been saved.
import test_tabs { BrowserTab, css }
import time { Date }
import server/scenarios
import server/scenarios { move_clock }
import ../share/dates
import ../share/dates { june, march }
import ../share/plans { HeadCount, Nights }
import ./account { joined, sign_in_by_form }
import ./cast { anns_trip, Cast }
import ./main { play }
import ./trips { Details }

fn chosen_dates(tab: BrowserTab) -> List<Text> { tab.texts(css("form .chips button")) }

fn turn_months(tab: BrowserTab, count: Int) {
  for _ in 0..count.abs() {
    tab.click(if count > 0 { "Later month" } else { "Earlier month" })
  }
}

type Interruption = reload | link_and_back

fn interrupt(tab: BrowserTab, how: Interruption) {
  if how is :reload { return tab.reload() }
  tab.click("Your trips")
  tab.back()
}

// Ann makes it 3 people, on 19 June in place of the 12th, and turns the month forward.
fn anns_edit(cast: Cast) -> BrowserTab {
  tab = cast.ann.open_tab("/trips/{cast.out}/edit")
  tab.type("People", "3")
  tab.click(css("input[value='2027-06-12']"))
  tab.click(css("input[value='2027-06-19']"))
  turn_months(tab, 1)
  tab
}

test "an edit comes back with its dates, whichever month the calendar was left on"
    with scenarios, test_tabs {
  (how, last_turn) = (each(Interruption.reload, Interruption.link_and_back), each(-1, 1))
  play(() => {
    cast = Cast()
    tab = anns_edit(cast)
    turn_months(tab, last_turn)
    interrupt(tab, how)
    tab.click("Save")
    plan = cast.details(:outbound).plan
    expect plan.people == 3 and plan.starts == [june(5), june(19)]
  })
}

test "Cancel discards an edit that has come back" with scenarios, test_tabs {
  play(() => {
    tab = anns_edit(Cast())
    turn_months(tab, -1)
    tab.reload()
    tab.click("Cancel")
    tab.click("Edit")
    expect tab.value("People") == "4"
    expect chosen_dates(tab) == ["Sat 5 Jun 2027", "Sat 12 Jun 2027"]
  })
}

test "Discard drops an edit that has come back, for good" with scenarios, test_tabs {
  play(() => {
    cast = Cast()
    tab = cast.ann.open_tab("/trips/{cast.out}/edit")
    tab.type("People", "3")
    click_day(tab, june(19))
    tab.reload()
    expect tab.has_text(css("form"), "You typed this earlier, and it hasn't been saved.")
    tab.click("Discard")
    for _ in 0..2 {
      expect tab.value("People") == "4" and not tab.is_visible("Discard")
      expect chosen_dates(tab) == ["Sat 5 Jun 2027", "Sat 12 Jun 2027"]
      tab.reload()
    }
  })
}

test "an edit comes back beside what another device has saved since" with scenarios, test_tabs {
  play(() => {
    cast = Cast()
    tab = cast.ann.open_tab("/trips/{cast.out}/edit")
    tab.type("People", "3")
    click_day(tab, june(19))
    tab.click("Your trips")
    cast.edit_trip(:outbound, it => { it.party.phone = "+46 70 123" })
    for target in ["Athens → Mykonos", "Edit", "Save"] { tab.click(target) }
    saved = cast.details(:outbound)
    expect saved.plan.people == 3 and saved.plan.starts == [june(5), june(12), june(19)]
    expect saved.party.phone == "+46 70 123"
  })
}

test "an edit of the dates is stopped if another device has changed them since"
    with scenarios, test_tabs {
  play(() => {
    cast = Cast()
    tab = cast.ann.open_tab("/trips/{cast.out}/edit")
    click_day(tab, june(19))
    tab.click("Your trips")
    cast.edit_trip(:outbound, it => { it.plan.starts = [june(5)] })
    for target in ["Athens → Mykonos", "Edit", "Save"] { tab.click(target) }
    expect tab.has_text(css("form"), "This changed while you were editing.")
    expect cast.details(:outbound).plan.starts == [june(5)]
  })
}

test "a new trip comes back with its dates, until it's sent or canceled" with scenarios, test_tabs {
  last_press = each("Send to the broker", "Cancel")
  play(() => {
    tab = joined("ann").open_tab("/trips/new")
    tab.type("From", "Athens")
    tab.type("To", "Mykonos")
    tab.type("People", "4")
    tab.type("Party name", "The Lindqvists")
    tab.click("Sat 3 Apr 2027")
    turn_months(tab, 2)
    tab.click("Sat 5 Jun 2027")
    turn_months(tab, -2)
    tab.reload()
    expect chosen_dates(tab) == ["Sat 3 Apr 2027", "Sat 5 Jun 2027"]

    tab.click(last_press)
    tab.click("Your trips")
    expect tab.count(css(".cards li")) == if last_press == "Cancel" { 0 } else { 1 }
    tab.click("Plan a trip")
    expect chosen_dates(tab).is_empty() and tab.value("Party name") == ""
  })
}

test "an edit comes back when some of the calendar's days have passed" with scenarios, test_tabs {
  play(() => {
    var cast = Cast()
    cast.skip_to(june(6))
    tab = anns_edit(cast)
    tab.reload()
    expect tab.value("People") == "3" and chosen_dates(tab) == ["Sat 5 Jun 2027", "Sat 19 Jun 2027"]
    expect tab.is_disabled(css(".month [aria-label='Sat 5 Jun 2027']"))
    expect tab.is_checked(css(".month [aria-label='Sat 5 Jun 2027']"))
  })
}

test "what one account entered isn't shown to the next at the same device"
    with scenarios, test_tabs {
  play(() => {
    cast = Cast()
    tab = anns_edit(cast)
    tab.type("Party name", "Larks")
    tab.visit("/trips/new")
    tab.type("Party name", "Larks")
    tab.click("Sat 3 Apr 2027")
    tab.click("Account menu")
    tab.click("Sign out")

    // A broker can open Ann's Edit page, though not save it.
    sign_in_by_form(tab, "admin", "a-password")
    tab.visit("/trips/new")
    expect chosen_dates(tab).is_empty() and not tab.screen().contains("Larks")
    tab.visit("/trips/{cast.out}/edit")
    expect tab.value("People") == "4" and not tab.screen().contains("Larks")
    expect chosen_dates(tab) == ["Sat 5 Jun 2027", "Sat 12 Jun 2027"]
  })
}

const not_all_kept =
  "This device couldn't keep all that you entered, so check the whole form before you send it."

test "a form says so if the device had no room for part of it" with scenarios, test_tabs {
  (is_new, how) = (each(true, false), each(Interruption.reload, Interruption.link_and_back))
  play(() => {
    cast = Cast()
    tab = cast.ann.open_tab(if is_new { "/trips/new" } else { "/trips/{cast.out}/edit" })
    tab.set_allowed(:dialogs, true)
    tab.type("People", "3")
    interrupt(tab, how)
    expect not tab.is_visible(not_all_kept)

    tab.set_storage_full(true)
    click_day(tab, june(19))
    interrupt(tab, how)
    expect tab.value("People") == "3" and tab.is_visible(not_all_kept)
  })
}

// ## Any entries, with any interruptions

// A Saturday, counted from 6 March.
type Week = Int where 0 <= it <= 20
type DaysLater = Int where 0 <= it <= 5
type Turn = Int where -2 <= it <= 2

type FormStep =
  | set_people(HeadCount)
  | set_nights(Nights)
  | sail_to_paros
  | add_phone
  | add_note
  | tick_or_untick(Week)
  | remove_first_date
  | turn(Turn)
  | fill_device
  | interrupt(Interruption)

type FormSteps = List<FormStep> where it.size <= 8

test "however a trip form is interrupted, it saves all that was entered or says that it can't" (
  steps: FormSteps,
  day: DaysLater,
  is_new: Bool,
  last: Interruption,
) with scenarios, test_tabs {
  set_time_limit(5m)
  play(() => {
    move_clock(24h * day)
    (ann, start) = (joined("ann"), anns_trip())
    tab = ann.open_tab(
      if is_new { "/trips/new" } else { "/trips/{ann.send(Server.trips.add(start))}/edit" }
    )
    if is_new { fill_in_anns_trip(tab) }
    tab.set_allowed(:dialogs, true)
    var entered = copy start, is_device_full = false
    for step in steps + [FormStep.interrupt(last)] {
      enter(tab, edit entered, step)
      if step is :fill_device { is_device_full = true }
      if step is :interrupt(_) and tab.is_visible(not_all_kept) {
        expect is_device_full
        return
      }

      expect chosen_dates(tab) == entered.plan.starts.map(it => dates.long(it))
      expect tab.value("People") == "{entered.plan.people}"
    }

    tab.click(if is_new { "Send to the broker" } else { "Save" })
    expect ann.send(Server.trips.mine()).map(it => it.details) == [entered]
  })
}

fn fill_in_anns_trip(tab: BrowserTab) {
  tab.type("From", "Athens")
  tab.type("To", "Mykonos")
  tab.type("People", "4")
  tab.type("Party name", "The Lindqvists")
  for day in [june(5), june(12)] { click_day(tab, day) }
}

fn click_day(tab: BrowserTab, day: Date) {
  box = css("input[value='{day}']")
  while tab.count(box) == 0 and tab.is_enabled("Earlier month") { turn_months(tab, -1) }
  while tab.count(box) == 0 { turn_months(tab, 1) }
  tab.click(box)
}

// A trip needs a start date, so the last one is left.
fn enter(tab: BrowserTab, edit entered: Details, step: FormStep) {
  starts = copy entered.plan.starts
  match step {
    :set_people(people) => {
      tab.type("People", "{people}")
      entered.plan.people = people
    }
    :set_nights(nights) => {
      tab.type("Nights aboard", "{nights}")
      entered.plan.nights = nights
    }
    :sail_to_paros => {
      tab.type("To", "Paros")
      entered.plan.route.to = :paros
    }
    :add_phone => {
      tab.type("Phone (optional)", "+46 70 123")
      entered.party.phone = "+46 70 123"
    }
    :add_note => {
      tab.type(css("textarea"), "We have a dog.")
      entered.party.note = "We have a dog."
    }
    :tick_or_untick(week) => {
      day = dates.after(march(6), 7 * week)
      if starts == [day] { return }
      click_day(tab, day)
      entered.plan.starts = if starts.has(day) {
        starts.filter(it => it != day)
      } else {
        (starts + [day]).sorted()
      }
    }
    :remove_first_date => {
      if starts.size == 1 { return }
      tab.click("Remove {dates.long(starts[0])}")
      entered.plan.starts = starts.filter(it => it != starts[0])
    }
    :turn(count) => {
      button = if count > 0 { "Later month" } else { "Earlier month" }
      for _ in 0..count.abs() {
        if tab.is_enabled(button) { tab.click(button) }
      }
    }
    :fill_device => tab.set_storage_full(true)
    :interrupt(how) => interrupt(tab, how)
  }
}
