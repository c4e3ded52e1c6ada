#!/usr/bin/env python3
# Has a paired party change its head count 2,000 times on the built server,
# with the largest edit that there is. A broker then reads the history and
# calls the pairing off.
import time
from harness import PORTS, START_DATES, book_fleet, day, with_server

CHANGES = 2_000


def change_often(broker, sailors):
    yacht = {"name": "Kyma", "model": "Bavaria", "berths": 12, "home": PORTS[0]}
    ann, bo = next(sailors), next(sailors)
    book_fleet(broker, [broker.call("fleet/add", yacht=yacht)], iter([ann, bo]), 30)
    [trip] = ann.call("trips/mine")

    details, starts = trip["details"], [day(30 + n) for n in range(START_DATES)]
    party = {"name": "🌊" * 60, "phone": "🌊" * 30, "note": "🌊" * 500}
    began = time.monotonic()
    for i in range(CHANGES):
        plan = {**details["plan"], "people": 11 + i % 2, "starts": starts}
        change = {"was": details, "now": {"party": party, "plan": plan}}
        details = ann.call("trips/update", id=trip["id"], change=change)
    print(f"{CHANGES} changes in {time.monotonic() - began:.2f} s")

    [pairing] = broker.call("pairings/list")
    assert pairing["outbound"]["people"] == 12
    history = broker.call("pairings/one", id=pairing["standing"]["id"])["history"]
    assert len(history) == 1 + CHANGES
    assert history[-1]["text"] == party["name"] + " went from 11 people to 12"
    broker.call("proposals/call_off", seen=pairing["standing"], reason="")


with_server(change_often)
