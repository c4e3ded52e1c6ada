#!/usr/bin/env python3
# Starts the built server, and gives it the hardest season to match: every
# trip is between the same two ports, with as many start dates as it may have.
import datetime, http.client, json, os, re, subprocess, tempfile, time, uuid

ACCOUNTS, TRIPS_EACH, START_DATES, YACHTS = 40, 10, 60, 40
PASSWORD = "a-long-password"
PORT = int(os.environ["PORT"])


class Client:
    # Each has an address of its own, since the server limits the sign-ins from any one.
    def __init__(self, number):
        self.headers = {"Content-Type": "application/json"}
        self.address = f"127.0.0.{number + 1}"

    def call(self, export, **arguments):
        connection = http.client.HTTPConnection("127.0.0.1", PORT, 60, (self.address, 0))
        headers = {**self.headers, "Idempotency-Key": str(uuid.uuid4())}
        connection.request("POST", f"/_calls/{export}", json.dumps(arguments), headers)
        reply = connection.getresponse()
        body = reply.read()
        assert reply.status < 300, (export, reply.status, body)
        if cookies := reply.headers.get_all("Set-Cookie"):
            self.headers["Cookie"] = "; ".join(cookie.split(";")[0] for cookie in cookies)
        return json.loads(body or "null")


def wait_for(attempt):
    for _ in range(600):
        try:
            return attempt()
        except (ConnectionError, IndexError):
            time.sleep(0.05)
    return attempt()


def invited(broker, number, log):
    sailor, email = Client(number + 1), f"sailor{number}@example.com"
    broker.call("people/invite", name=f"Sailor {number}", email=email, role="sailor")
    code = wait_for(lambda: re.findall(r"/reset#([\w.-]+)", open(log).read())[number])
    sailor.call("reset/set_password", code=code, password=PASSWORD)
    sailor.call("account/sign_in", email=email, password=PASSWORD)
    return sailor


def play(log):
    broker = Client(0)
    wait_for(lambda: broker.call("account/sign_in", email="admin@example.com", password=PASSWORD))
    ports = ["athens", "mykonos"]
    for i in range(YACHTS):
        yacht = {"name": f"Yacht {i}", "model": "Bavaria", "berths": 4 + i % 8, "home": ports[i % 2]}
        broker.call("fleet/add", yacht=yacht)

    starts = [str(datetime.date.today() + datetime.timedelta(30 + i)) for i in range(START_DATES)]
    for i in range(ACCOUNTS):
        sailor = invited(broker, i, log)
        route = {"from": ports[i % 2], "to": ports[1 - i % 2]}
        for people in range(3, 3 + TRIPS_EACH):
            plan = {"route": route, "people": people, "nights": 7, "starts": starts}
            sailor.call("trips/add", details={"party": {"name": f"Party {i}"}, "plan": plan})

    began = time.time()
    found = broker.call("matches/list", trip_id=None)
    print(f"{found['ready_count']} matches in {time.time() - began:.2f} s")

    # The largest yacht in Athens suits 8 of each account's trips, and the largest in Mykonos 9.
    assert found["ready_count"] == (ACCOUNTS // 2) ** 2 * (8 * 8 + 9 * 9)
    assert len(found["ready"]) == len(found["near_misses"]) == 30


with tempfile.TemporaryDirectory() as folder, open(f"{folder}/log", "w") as output:
    settings = {
        "PORT": str(PORT),
        "SMTP": "log",
        "DATA": f"{folder}/data",
        "ADMIN_EMAIL": "admin@example.com",
        "ADMIN_PASSWORD": PASSWORD,
    }
    server = subprocess.Popen([os.environ["PROGRAM"]], env=settings, stdout=output, stderr=output)
    try:
        play(output.name)
    finally:
        server.terminate()
        server.wait()
