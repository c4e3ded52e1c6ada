#!/usr/bin/env python3
# Has the built server match 400 trips before and after its 50 yachts get 50
# entries each. Then it fills every calendar with the largest pastes there are.
import time
from harness import PORTS, START_DATES, TRIPS_EACH, add_trip, day, match, with_server

ACCOUNTS = 40
FLEET = [f"{i} ".ljust(40, "Σ") for i in range(50)]
NOTE = "🌊" * 200


def timed(broker, export, **arguments):
    began = time.monotonic()
    reply = broker.call(export, **arguments)
    print(f"{export} in {time.monotonic() - began:.2f} s")
    return reply


def let_fleet(broker, starts):
    lines = [f"{name}\t{day(n)}\t{day(n + 5)}\tcharter\t{NOTE}" for n in starts for name in FLEET]
    for at in range(0, len(lines), 500):
        pasted = timed(broker, "seasons/paste", text="\n".join(lines[at : at + 500]))
        assert pasted == {"saved": [500, 0]}, pasted


def fill_calendars(broker, sailors):
    for i, name in enumerate(FLEET):
        yacht = {"name": name, "model": "Bavaria", "berths": 4 + i % 8, "home": PORTS[i % 2]}
        broker.call("fleet/add", yacht=yacht)

    starts, trip_ids = [day(30 + n) for n in range(START_DATES)], []
    for i in range(ACCOUNTS):
        sailor = next(sailors)
        trip_ids.append([add_trip(sailor, i % 2, 3 + n, starts) for n in range(TRIPS_EACH)])
    found, time_when_free = match(broker)
    assert found["ready_count"] > 0

    # The slowest to match is a season that's let until its last few starts, which nobody can follow.
    let_fleet(broker, [1 + 7 * week for week in [*range(12), *range(25, 63)]])
    found, time_when_let = match(broker)
    assert found["ready_count"] == 0
    assert time_when_let < 4 * time_when_free, "matching slows down as the calendars fill"

    let_fleet(broker, range(500, 650))
    assert [yacht["entry_count"] for yacht in timed(broker, "fleet/list")] == [200] * 50
    month = timed(broker, "fleet/month", day=day(570))
    assert all(len(yacht["entries"]) > 28 for yacht in month["yachts"])
    trips = {"outbound_id": trip_ids[0][0], "homeward_id": trip_ids[1][0]}
    assert timed(broker, "proposals/choices", **trips) == {"has_dates": True, "free": []}
    assert match(broker)[0]["ready_count"] == 0
    assert "refused" in broker.call("seasons/paste", text=f"{FLEET[0]},{day(700)},{day(700)},yard")


with_server(fill_calendars)
