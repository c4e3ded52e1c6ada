#!/usr/bin/env python3
# Has a second admin invite 5,000 more on the built server, which mustn't keep
# her from being disabled, or leave any of them.
import time
from harness import with_server

INVITATIONS = 5_000


def invite_many(first, sailors):
    eve = next(sailors)
    eve_id = first.call("people/list")[1]["id"]
    first.call("people/set_role", id=eve_id, role="admin")
    for i in range(INVITATIONS):
        eve.call("people/invite", name="🌊" * 100, email=f"friend{i}@example.com", role="admin")

    began = time.monotonic()
    first.call("people/set_disabled", id=eve_id, is_disabled=True)
    print(f"{INVITATIONS} invitations ended in {time.monotonic() - began:.2f} s")
    assert [person["is_disabled"] for person in first.call("people/list")] == [False, True]


with_server(invite_many)
