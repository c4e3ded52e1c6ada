#!/usr/bin/env python3
# Starts the built server, and gives it the hardest season to match: every
# trip is between the same two ports, with as many start dates as it may have,
# and then the yachts are booked until none is free. Last, some accounts try to
# bury those trips under their own.
import datetime, http.client, itertools, json, os, re, subprocess, tempfile, time, uuid

ACCOUNTS, TRIPS_EACH, START_DATES, YACHTS = 40, 10, 60, 40
PORTS, TODAY = ["athens", "mykonos"], datetime.date.today()
PASSWORD = "a-long-password"
PORT = int(os.environ["PORT"])


class Client:
    # Each has an address of its own, since the server limits the sign-ins from any one.
    def __init__(self, number):
        self.headers = {"Content-Type": "application/json"}
        self.address = f"127.0.0.{number + 1}"

    def call(self, export, **arguments):
        connection = http.client.HTTPConnection("127.0.0.1", PORT, 60, (self.address, 0))
        headers = {**self.headers, "Idempotency-Key": str(uuid.uuid4())}
        connection.request("POST", f"/_calls/{export}", json.dumps(arguments), headers)
        reply = connection.getresponse()
        body = reply.read()
        assert reply.status < 300, (export, reply.status, body)
        if cookies := reply.headers.get_all("Set-Cookie"):
            self.headers["Cookie"] = "; ".join(cookie.split(";")[0] for cookie in cookies)
        return json.loads(body or "null")


def wait_for(attempt):
    for _ in range(600):
        try:
            return attempt()
        except (ConnectionError, IndexError):
            time.sleep(0.05)
    return attempt()


def invited(broker, number, log):
    sailor, email = Client(number + 1), f"sailor{number}@example.com"
    broker.call("people/invite", name=f"Sailor {number}", email=email, role="sailor")
    code = wait_for(lambda: re.findall(r"/reset#([\w.-]+)", open(log).read())[number])
    sailor.call("reset/set_password", code=code, password=PASSWORD)
    sailor.call("account/sign_in", email=email, password=PASSWORD)
    return sailor


def day(days_ahead):
    return str(TODAY + datetime.timedelta(days_ahead))


def add_trip(sailor, port, people, starts):
    route = {"from": PORTS[port], "to": PORTS[1 - port]}
    plan = {"route": route, "people": people, "nights": 7, "starts": starts}
    return sailor.call("trips/add", details={"party": {"name": "A party"}, "plan": plan})


# Holds every yacht for a new pairing.
def book_fleet(broker, yacht_ids, sailors, days_ahead):
    starts = day(days_ahead), day(days_ahead + 9)
    outbound, homeward = ({"start": start, "nights": 7} for start in starts)
    for i, yacht_id in enumerate(yacht_ids):
        if i % TRIPS_EACH == 0:
            first, second = next(sailors), next(sailors)
        broker.call(
            "proposals/propose",
            outbound_id=add_trip(first, i % 2, 2, [starts[0]]),
            homeward_id=add_trip(second, 1 - i % 2, 2, [starts[1]]),
            offer={"yacht_id": yacht_id, "schedule": {"outbound": outbound, "homeward": homeward}},
        )


def add_and_withdraw(sailor):
    trip_id = add_trip(sailor, 0, 2, [day(30)])
    plan = sailor.call("trips/one", id=trip_id)["details"]["plan"]
    sailor.call("trips/withdraw", seen={"id": trip_id, "plan": plan})


# Gives the best time of three, so that a busy machine doesn't count.
def match(broker):
    times = []
    for _ in range(3):
        began = time.monotonic()
        found = broker.call("matches/list", trip_id=None)
        times.append(time.monotonic() - began)
    print(f"{found['ready_count']} matches in {min(times):.2f} s")
    return found, min(times)


def play(log):
    broker = Client(0)
    wait_for(lambda: broker.call("account/sign_in", email="admin@example.com", password=PASSWORD))
    sailors = (invited(broker, number, log) for number in itertools.count())
    yacht_ids = []
    for i in range(YACHTS):
        yacht = {"name": f"Yacht {i}", "model": "Bavaria", "berths": 4 + i % 8, "home": PORTS[i % 2]}
        yacht_ids.append(broker.call("fleet/add", yacht=yacht))

    for i in range(ACCOUNTS):
        sailor = next(sailors)
        for people in range(3, 3 + TRIPS_EACH):
            add_trip(sailor, i % 2, people, [day(30 + n) for n in range(START_DATES)])

    # The largest yacht in Athens suits 8 of each account's trips, and the largest in Mykonos 9.
    found, time_when_free = match(broker)
    assert found["ready_count"] == (ACCOUNTS // 2) ** 2 * (8 * 8 + 9 * 9)
    assert len(found["ready"]) == len(found["near_misses"]) == 30

    # The season fills from its start, so ever more dates have to be tried.
    for days_ahead, expected in [(30, found["ready_count"]), (55, found["ready_count"]), (80, 0)]:
        book_fleet(broker, yacht_ids, sailors, days_ahead)
        left, time_when_booked = match(broker)
        assert left["ready_count"] == expected
        assert time_when_booked < 4 * time_when_free, "matching slows down as the fleet is booked"

    current = {trip["id"] for trip in broker.call("trips/everyones")}
    for sailor in itertools.islice(sailors, 10):
        for _ in range(200):
            add_and_withdraw(sailor)
    listed = {trip["id"] for trip in broker.call("trips/everyones")}
    assert current <= listed, f"{len(current - listed)} current trips aren't listed"


def with_server(scene):
    with tempfile.TemporaryDirectory() as folder, open(f"{folder}/log", "w") as output:
        settings = {
            "PORT": str(PORT),
            "SMTP": "log",
            "DATA": f"{folder}/data",
            "ADMIN_EMAIL": "admin@example.com",
            "ADMIN_PASSWORD": PASSWORD,
        }
        server = subprocess.Popen([os.environ["PROGRAM"]], env=settings, stdout=output, stderr=output)
        try:
            scene(output.name)
        finally:
            server.terminate()
            server.wait()


if __name__ == "__main__":
    with_server(play)
