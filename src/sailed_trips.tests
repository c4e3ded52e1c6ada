// Editing a trip whose pairing is under way or sailed.
import test_tabs { css }
import server/scenarios
import server/scenarios { move_clock }
import ../share/dates { date, june }
import ./cast { Cast, bos_trip }
import ./main { play }

pub const plan_a_new_trip = "Plan a new trip for other dates."

const too_late =
  "This pairing's first day has passed, so no start date can be added. {plan_a_new_trip}"

test "a firm trip takes new start dates through its pairing's first day, and then refuses them"
    with scenarios, test_tabs {
  play(() => {
    var cast = Cast()
    _ = cast.make_firm()
    cast.skip_to_last_minutes_of(june(5))
    cast.edit_trip(:outbound, it => { it.plan.starts = [june(5), june(12), date("2027-08-07")] })

    cast.pass_midnight()
    expect cast.edit_trip(:homeward, it => {
      it.plan.starts = [june(14), june(23), date("2027-08-16")]
      it.party.phone = "+353 21 123"
    }) fails e and e.message == too_late

    expect cast.details(:homeward) == bos_trip()
    cast.edit_trip(:homeward, it => { it.party.phone = "+353 21 123" })
    expect cast.details(:homeward).party.phone == "+353 21 123"

    cast.skip_to(date("2027-07-06"))
    tab = cast.ann.open_tab("/trips/{cast.out}/edit")
    expect tab.has_text(css(".alert"), plan_a_new_trip)
    expect not tab.screen().contains("likelier a match")
    tab.click("Sat 14 Aug 2027")
    tab.click("Save")
    expect tab.has_text(css("form"), too_late)
    tab.click("Remove Sat 14 Aug 2027")
    tab.type(css("textarea"), "We left a hat aboard.")
    tab.click("Save")
    expect tab.is_visible("We left a hat aboard.")
    expect tab.texts(css("dd .badge")) == ["Sat 5 Jun 2027", "Sat 12 Jun 2027", "Sat 7 Aug 2027"]
  })
}

test "the advice is the same whatever else is wrong with the edit, and a date can still be removed"
    with scenarios {
  play(() => {
    var cast = Cast()
    _ = cast.make_firm()
    cast.skip_to(june(6))
    for other in [june(1), june(30), date("2037-06-14")] {
      expect cast.edit_trip(:homeward, it => {
        it.plan.starts = [june(14), other]
        it.plan.people = 2
      }) fails e and e.message == too_late
    }

    cast.edit_trip(:homeward, it => { it.plan.starts = [june(14)] })
    expect cast.details(:homeward).plan.starts == [june(14)]
  })
}
