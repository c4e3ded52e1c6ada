// The people, trips and yachts that most scenes start with.
import server/scenarios { TestClient }
import ../share/dates { june }
import ../share/schedules { weeks_from }
import ./account { joined, signed_in }
import ./fleet { yacht }
import ./pairing { Offer }
import ./proposals
import ./trips { Details, trip_of }

// `out` is Ann's trip and `home` is Bo's. Kyma has 6 berths and Avra 8, and both are in Athens.
pub data Cast {
  broker: TestClient,
  ann: TestClient,
  bo: TestClient,
  out: Text,
  home: Text,
  kyma: Text,
  avra: Text,
}

pub fn anns_trip() -> Details {
  trip_of("The Lindqvists", :athens, :mykonos, [june(5), june(12)])
}

pub fn bos_trip() -> Details {
  trip_of("Cork Sailing Club", :mykonos, :athens, [june(14), june(23)], people: 6)
}

pub fn Cast.new() -> Cast {
  (broker, ann, bo) = (signed_in("admin"), joined("ann"), joined("bo"))
  avra = broker.send(Server.fleet.add(yacht("Avra", 8, :athens)))
  kyma = broker.send(Server.fleet.add(yacht("Kyma", 6, :athens)))
  out = ann.send(Server.trips.add(anns_trip()))
  home = bo.send(Server.trips.add(bos_trip()))
  Cast { broker, ann, bo, out, home, kyma, avra }
}

pub fn Cast.first_offer(self) -> Offer { Offer { yacht_id: @kyma, schedule: weeks_from(5, 14) } }
pub fn Cast.later_offer(self) -> Offer { Offer { yacht_id: @kyma, schedule: weeks_from(12, 23) } }

// Returns the pairing's id.
pub fn Cast.propose(self) -> Text {
  @broker.send(Server.proposals.propose(@out, @home, @first_offer()))
}
