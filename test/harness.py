# What the scripts share: the built server, its people and their trips. With no
# #! line, this isn't run as a test itself.
import datetime, http.client, itertools, json, os, re, subprocess, tempfile, time, uuid

TRIPS_EACH, START_DATES = 10, 60  # the most that an account and a trip may have
PORTS, TODAY = ["athens", "mykonos"], datetime.date.today()
ADMIN_EMAIL, PASSWORD = "admin@example.com", "a-long-password"
PORT = int(os.environ["PORT"])


class Client:
    # Each has an address of its own, since the server limits the sign-ins from any one.
    def __init__(self, number):
        self.headers = {"Content-Type": "application/json"}
        self.address = f"127.0.0.{number + 1}"

    def call(self, export, **arguments):
        connection = http.client.HTTPConnection("127.0.0.1", PORT, 60, (self.address, 0))
        headers = {**self.headers, "Idempotency-Key": str(uuid.uuid4())}
        connection.request("POST", f"/_calls/{export}", json.dumps(arguments), headers)
        reply = connection.getresponse()
        body = reply.read()
        assert reply.status < 300, (export, reply.status, body)
        if cookies := reply.headers.get_all("Set-Cookie"):
            self.headers["Cookie"] = "; ".join(cookie.split(";")[0] for cookie in cookies)
        return json.loads(body or "null")


def wait_for(attempt):
    for _ in range(600):
        try:
            return attempt()
        except (ConnectionError, IndexError):
            time.sleep(0.05)
    return attempt()


def invited(admin, number, log):
    sailor, email = Client(number + 1), f"sailor{number}@example.com"
    admin.call("people/invite", name=f"Sailor {number}", email=email, role="sailor")
    code = wait_for(lambda: re.findall(r"/reset#([\w.-]+)", open(log).read())[number])
    sailor.call("reset/set_password", code=code, password=PASSWORD)
    sailor.call("account/sign_in", email=email, password=PASSWORD)
    return sailor


# Starts an empty server, and gives the scene its admin, who is signed in, and
# an iterator that invites a new sailor each time that it's asked for one.
def with_server(scene):
    with tempfile.TemporaryDirectory() as folder, open(f"{folder}/log", "w") as output:
        settings = {
            "PORT": str(PORT),
            "SMTP": "log",
            "DATA": f"{folder}/data",
            "ADMIN_EMAIL": ADMIN_EMAIL,
            "ADMIN_PASSWORD": PASSWORD,
        }
        server = subprocess.Popen([os.environ["PROGRAM"]], env=settings, stdout=output, stderr=output)
        try:
            admin = Client(0)
            wait_for(lambda: admin.call("account/sign_in", email=ADMIN_EMAIL, password=PASSWORD))
            scene(admin, (invited(admin, number, output.name) for number in itertools.count()))
        finally:
            server.terminate()
            server.wait()


def day(days_ahead):
    return str(TODAY + datetime.timedelta(days_ahead))


def add_trip(sailor, port, people, starts):
    route = {"from": PORTS[port], "to": PORTS[1 - port]}
    plan = {"route": route, "people": people, "nights": 7, "starts": starts}
    return sailor.call("trips/add", details={"party": {"name": "A party"}, "plan": plan})


# Holds every yacht for a new pairing.
def book_fleet(broker, yacht_ids, sailors, days_ahead):
    starts = day(days_ahead), day(days_ahead + 9)
    outbound, homeward = ({"start": start, "nights": 7} for start in starts)
    for i, yacht_id in enumerate(yacht_ids):
        if i % TRIPS_EACH == 0:
            first, second = next(sailors), next(sailors)
        broker.call(
            "proposals/propose",
            outbound_id=add_trip(first, i % 2, 2, [starts[0]]),
            homeward_id=add_trip(second, 1 - i % 2, 2, [starts[1]]),
            offer={"yacht_id": yacht_id, "schedule": {"outbound": outbound, "homeward": homeward}},
        )


# Gives the best time of three, so that a busy machine doesn't count.
def match(broker):
    times = []
    for _ in range(3):
        began = time.monotonic()
        found = broker.call("matches/list", trip_id=None)
        times.append(time.monotonic() - began)
    print(f"{found['ready_count']} matches in {min(times):.2f} s")
    return found, min(times)
