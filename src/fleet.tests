import test_tabs { css }
import server/scenarios
import ../share/ports { Port }
import ../share/yachts { Berths, YachtName }
import ./account { joined, signed_in }
import ./cast { Cast }
import ./main { play }

pub fn yacht(name: YachtName, berths: Berths, home: Port) -> Yacht {
  Yacht { name, model: "Bavaria 46", berths, home }
}

test "a sailor can't see or change the fleet" with scenarios {
  play(() => {
    (ann, kyma) = (joined("ann"), yacht("Kyma", 6, :paros))
    id = signed_in("admin").send(Server.fleet.add(kyma))
    expect ann.send(Server.fleet.list()) fails e and e.kind is :forbidden
    expect ann.send(Server.fleet.add(kyma)) fails e and e.kind is :forbidden
    expect ann.send(Server.fleet.update(id, Edit.of(kyma, kyma))) fails e and e.kind is :forbidden
  })
}

test "two yachts can't share a name, however it's typed" with scenarios {
  play(() => {
    (broker, avra) = (signed_in("admin"), yacht("Avra", 6, :kos))
    _ = broker.send(Server.fleet.add(yacht("Kyma", 6, :paros)))
    id = broker.send(Server.fleet.add(avra))
    twin = yacht(" KYMA", 8, :kos)
    expect broker.send(Server.fleet.add(twin)) fails e and e.message.contains("already has")
    expect broker.send(Server.fleet.update(id, Edit.of(avra, twin))) fails e
      and e.message.contains("already has")
  })
}

test "a broker adds a yacht, corrects it and lays it up" with scenarios, test_tabs {
  play(() => {
    tab = signed_in("admin").open_tab("/fleet")
    expect tab.is_visible("Add your first yacht, and matching can begin.")
    tab.click("Add a yacht")
    tab.type("Name", "Kyma")
    tab.type(css("input[placeholder^=Bavaria]"), "Dufour 390")
    tab.type("Based at", "Paros")
    tab.type("Number of berths", "0")
    tab.click("Add to the fleet")
    expect tab.is_visible("Enter from 1 to 12 berths.")
    tab.type("Number of berths", "6")
    tab.click("Add to the fleet")
    expect tab.texts(css("tbody td")) == ["Kyma", "Dufour 390", "Paros", "6", "Free", ""]

    tab.click("Edit Kyma")
    tab.type("Number of berths", "8")
    tab.click("Laid up, and not to be offered")
    tab.click("Save")
    expect tab.texts(css("tbody td")) == ["Kyma Laid up", "Dufour 390", "Paros", "8", "Free", ""]
  })
}

test "the fleet shows the dates that each yacht is held for" with scenarios, test_tabs {
  play(() => {
    cast = Cast()
    _ = cast.propose()
    tab = cast.broker.open_tab("/fleet")
    expect tab.texts(css("tbody .chips")) == ["Free", "Proposed: 5 Jun – 21 Jun 2027"]
    cast.decline(:outbound)
    tab.reload()
    expect tab.texts(css("tbody .chips")) == ["Free", "Free"]
  })
}
