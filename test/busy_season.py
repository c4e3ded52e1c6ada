#!/usr/bin/env python3
# Starts the built server, and gives it the hardest season to match: every
# trip is between the same two ports, with as many start dates as it may have,
# and then the yachts are booked until none is free. Last, some accounts try to
# bury those trips under their own.
import itertools
from harness import PORTS, START_DATES, TRIPS_EACH, add_trip, book_fleet, day, match, with_server

ACCOUNTS, YACHTS = 40, 40


def add_and_withdraw(sailor):
    trip_id = add_trip(sailor, 0, 2, [day(30)])
    plan = sailor.call("trips/one", id=trip_id)["details"]["plan"]
    sailor.call("trips/withdraw", seen={"id": trip_id, "plan": plan})


def play(broker, sailors):
    yacht_ids = []
    for i in range(YACHTS):
        yacht = {"name": f"Yacht {i}", "model": "Bavaria", "berths": 4 + i % 8, "home": PORTS[i % 2]}
        yacht_ids.append(broker.call("fleet/add", yacht=yacht))

    for i in range(ACCOUNTS):
        sailor = next(sailors)
        for people in range(3, 3 + TRIPS_EACH):
            add_trip(sailor, i % 2, people, [day(30 + n) for n in range(START_DATES)])

    # The largest yacht in Athens suits 8 of each account's trips, and the largest in Mykonos 9.
    found, time_when_free = match(broker)
    assert found["ready_count"] == (ACCOUNTS // 2) ** 2 * (8 * 8 + 9 * 9)
    assert len(found["ready"]) == len(found["near_misses"]) == 30

    # The season fills from its start, so ever more dates have to be tried.
    for days_ahead, expected in [(30, found["ready_count"]), (55, found["ready_count"]), (80, 0)]:
        book_fleet(broker, yacht_ids, sailors, days_ahead)
        left, time_when_booked = match(broker)
        assert left["ready_count"] == expected
        assert time_when_booked < 4 * time_when_free, "matching slows down as the fleet is booked"

    current = {trip["id"] for trip in broker.call("trips/everyones")}
    for sailor in itertools.islice(sailors, 10):
        for _ in range(200):
            add_and_withdraw(sailor)
    listed = {trip["id"] for trip in broker.call("trips/everyones")}
    assert current <= listed, f"{len(current - listed)} current trips aren't listed"


with_server(play)
