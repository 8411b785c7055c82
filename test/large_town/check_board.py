"""Enters a large town over HTTP, and compares the board with a plain model, hour by hour."""
import datetime
import http.client
import json
import os
import random
import socket
import subprocess
import sys
import tempfile
import time
import uuid

STREETS, RESERVOIRS, LOOPS, JOBS, HOURS = 1000, 3, 250, 40, 96
SAST = datetime.timezone(datetime.timedelta(hours=2))
TODAY = datetime.datetime.now(SAST).replace(hour=0, minute=0, second=0, microsecond=0)
ADMIN = {"email": "admin@example.com", "password": "a-password"}


def at_hour(hour):
    return TODAY + datetime.timedelta(days=2, hours=hour)


class Client:
    def __init__(self, port):
        self.port, self.cookie = port, ""

    def call(self, export, **arguments):
        headers = {
            "content-type": "application/json",
            "cookie": self.cookie,
            "idempotency-key": str(uuid.uuid4()),
        }
        connection = http.client.HTTPConnection("127.0.0.1", self.port, timeout=60)
        connection.request("POST", f"/_calls/{export}", json.dumps(arguments), headers)
        reply = connection.getresponse()
        body = reply.read()
        connection.close()
        assert reply.status == 200, (export, reply.status, body)
        if cookies := reply.headers.get_all("set-cookie"):
            self.cookie = "; ".join(cookie.split(";")[0] for cookie in cookies)
        return json.loads(body)


def enter_network(admin):
    """Returns the reservoirs' ids, and each valve's two ends."""
    reservoirs = [
        admin.call("network/add_place", details={"name": f"Dam {i}", "kind": "reservoir"})
        for i in range(RESERVOIRS)
    ]
    places, pipes = list(reservoirs), {}
    for i in range(STREETS):
        feed = {"from": random.choice(places[-30:]), "valve": f"V{i}"}
        places.append(admin.call("network/add_place", details={"name": f"Street {i}"}, feed=feed))
        pipes[feed["valve"]] = (feed["from"], places[-1])
    for i in range(LOOPS):
        start = random.randrange(len(places) - 20)
        one, other = pipes[f"L{i}"] = random.sample(places[start:start + 20], 2)
        admin.call("network/add_pipe", **{"from": one, "to": other, "valve": f"L{i}"})
    return reservoirs, pipes


def publish_job(admin, pipes):
    """Returns the job's valves, and the hours for which they're closed."""
    valves, start = random.sample(sorted(pipes), 4), random.randrange(HOURS - 24)
    hours = range(start, start + random.randint(1, 24))
    publish_closure(admin, valves, hours)
    return valves, hours


def publish_closure(admin, valves, hours):
    typed = {"title": "Repair", "valves": valves}
    for name, moment in [("start", at_hour(hours.start)), ("end", at_hour(hours.stop))]:
        typed[f"{name}_date"], typed[f"{name}_time"] = f"{moment:%Y-%m-%d}", f"{moment:%H:%M}"
    job = admin.call("drafting/add", typed=typed)
    admin.call("publishing/publish", id=job, seen=admin.call("publishing/preview", id=job))


def supplied(reservoirs, pipes, closed):
    """Spreads water along the open pipes until it reaches nowhere new."""
    wet, size = set(reservoirs), 0
    while len(wet) > size:
        size = len(wet)
        for valve, ends in pipes.items():
            if valve not in closed and not wet.isdisjoint(ends):
                wet.update(ends)
    return wet


def is_listed(street, hour):
    moment = f"{at_hour(hour).astimezone(datetime.timezone.utc):%Y-%m-%dT%H:%M}:00.000Z"
    return any(period["start"] <= moment < period["end"] for period in street["dry"])


def check_board(port):
    admin = Client(port)
    admin.call("account/sign_in", **ADMIN)
    reservoirs, pipes = enter_network(admin)
    jobs = [publish_job(admin, pipes) for _ in range(JOBS)]

    began = time.monotonic()
    board = Client(port).call("board/streets")
    print(f"The board took {time.monotonic() - began:.3f} s.")
    assert len(board) == STREETS and any(street["dry"] for street in board)
    for hour in range(HOURS):
        closed = {valve for valves, hours in jobs if hour in hours for valve in valves}
        wet = supplied(reservoirs, pipes, closed)
        for street in board:
            assert is_listed(street, hour) == (street["id"] not in wet), (street, hour)

    numbers = [job["reference"]["number"] for job in admin.call("jobs/list")]
    assert numbers == list(range(1001, 1001 + JOBS))


def wait_for(port):
    for _ in range(300):
        with socket.socket() as probe:
            if probe.connect_ex(("127.0.0.1", port)) == 0:
                return
        time.sleep(0.1)
    sys.exit("The server didn't start.")


def with_server(check):
    random.seed(1)
    port = int(os.environ["PORT"])
    with tempfile.TemporaryDirectory() as folder:
        settings = {
            "DATA": f"{folder}/data",
            "ADMIN_EMAIL": ADMIN["email"],
            "ADMIN_PASSWORD": ADMIN["password"],
        }
        server = subprocess.Popen(sys.argv[1], env=os.environ | settings, stderr=subprocess.DEVNULL)
        try:
            wait_for(port)
            check(port)
        finally:
            server.terminate()
            server.wait()


if __name__ == "__main__":
    with_server(check_board)
