"""Enters a large town over HTTP, and compares the board with a plain model, hour by hour."""
import datetime
import time

from server import Client, with_server
from towns import HOURS, STREETS, at_hour, enter_random_network, publish_random_job

JOBS = 40


def supplied(reservoirs, pipes, closed):
    """Spreads water along the open pipes until it reaches nowhere new."""
    wet, size = set(reservoirs), 0
    while len(wet) > size:
        size = len(wet)
        for valve, ends in pipes.items():
            if valve not in closed and not wet.isdisjoint(ends):
                wet.update(ends)
    return wet


def is_listed(street, hour):
    moment = f"{at_hour(hour).astimezone(datetime.timezone.utc):%Y-%m-%dT%H:%M}:00.000Z"
    return any(period["start"] <= moment < period["end"] for period in street["dry"])


def check_board(admin):
    reservoirs, pipes = enter_random_network(admin)
    jobs = [publish_random_job(admin, pipes) for _ in range(JOBS)]

    began = time.monotonic()
    board = Client(admin.port).call("board/streets")
    print(f"The board took {time.monotonic() - began:.3f} s.")
    assert len(board) == STREETS and any(street["dry"] for street in board)
    for hour in range(HOURS):
        closed = {valve for valves, hours in jobs if hour in hours for valve in valves}
        wet = supplied(reservoirs, pipes, closed)
        for street in board:
            assert is_listed(street, hour) == (street["id"] not in wet), (street, hour)

    numbers = [job["reference"]["number"] for job in admin.call("jobs/list")]
    assert numbers == list(range(1001, 1001 + JOBS))


with_server(check_board)
