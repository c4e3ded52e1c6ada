// Opens a data folder that was written by the last release in which a paired head count had to
// stay. It has an admin, and Ann's and Bo's usual trips in a firm pairing on Kyma.
import server/scenarios
import server/scenarios { TestClient, anonymous, checkpoint, kill, start }
import ./account { mailed_code, signed_in }
import ./cast { Cast }
import ./main { play_on }
import ./pairings
import ./reset

const state_0: [u8] = embed "../test/before_head_counts/state.0"
const state_1: [u8] = embed "../test/before_head_counts/state.1"
const state_end: [u8] = embed "../test/before_head_counts/state.end"

// No password in a scene matches a real server's hash.
fn with_new_password(name: Str) -> TestClient {
  since = checkpoint()
  anonymous().send(Server.reset.send_link("{name}@example.com"))
  anonymous().send(Server.reset.set_password(mailed_code(name, since), "a-password"))
  signed_in(name)
}

test "an earlier release's firm pairing takes new head counts, and keeps them after a restart"
    with scenarios {
  files: [(Str, [u8])] = [
    ("data/state.0", state_0),
    ("data/state.1", state_1),
    ("data/state.end", state_end),
  ]
  play_on(files, () => {
    broker = with_new_password("admin")
    saved = copy broker.send(Server.pairings.list())[0]
    cast = Cast {
      broker,
      ann: with_new_password("ann"),
      bo: with_new_password("bo"),
      out: saved.outbound.trip_id,
      home: saved.homeward.trip_id,
      kyma: saved.offer.yacht_id,
      avra: "",
    }

    expect cast.trip_statuses() == [:firm, :firm]
    cast.set_people(:outbound, 3)
    cast.set_people(:outbound, 4)
    kill()
    start([])
    expect cast.trip_statuses() == [:firm, :firm]
    expect cast.people_on_trips() == [4, 6] and cast.people_on_pairing(saved.standing.id) == [4, 6]
    expect cast.history(saved.standing.id) == [
      "Offered Kyma from 5 Jun and 14 Jun 2027",
      "The Lindqvists accepted",
      "Cork Sailing Club accepted",
      "The Lindqvists went from 4 people to 3",
      "The Lindqvists went from 3 people to 4",
    ]
  })
}
