import test_tabs
import server/scenarios
import ./account { joined, signed_in }
import ./main { play }

test "a broker sets the fee, and a sailor can read it but not change it" with scenarios, test_tabs {
  play(() => {
    (ann, tab) = (joined("ann"), signed_in("admin").open_tab("/fleet"))
    expect tab.is_visible("Athens → Mykonos is 82 miles, so its fee is €742.")
    tab.type("Call-out charge (€)", "300")
    tab.type("Per nautical mile (€)", "10")
    expect tab.is_visible("Athens → Mykonos is 82 miles, so its fee is €1,120.")
    tab.click("Save the fee")

    saved = ann.send(Server.tariff.current())
    expect saved == Tariff { call_out: 300, per_mile: 10 }
    expect ann.send(Server.tariff.update(Edit.of(saved, Tariff {}))) fails e
      and e.kind is :forbidden
  })
}
