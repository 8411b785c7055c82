"""Enters the large towns and their jobs."""
import datetime
import random

STREETS, RESERVOIRS, LOOPS, HOURS = 1000, 3, 250, 96
BUSY_JOBS = 120
SAST = datetime.timezone(datetime.timedelta(hours=2))
TODAY = datetime.datetime.now(SAST).replace(hour=0, minute=0, second=0, microsecond=0)
LONG_SUBURB = "Ṱ" * 60


def at_hour(hour):
    return TODAY + datetime.timedelta(days=2, hours=hour)


def enter_random_network(admin):
    """Returns the reservoirs' ids, and each valve's two ends."""
    reservoirs = [
        admin.call("network/add_place", details={"name": f"Dam {i}", "kind": "reservoir"})
        for i in range(RESERVOIRS)
    ]
    places, pipes = list(reservoirs), {}
    for i in range(STREETS):
        feed = {"from": random.choice(places[-30:]), "valve": f"V{i}"}
        places.append(admin.call("network/add_place", details={"name": f"Street {i}"}, feed=feed))
        pipes[feed["valve"]] = (feed["from"], places[-1])
    for i in range(LOOPS):
        start = random.randrange(len(places) - 20)
        one, other = pipes[f"L{i}"] = random.sample(places[start:start + 20], 2)
        admin.call("network/add_pipe", **{"from": one, "to": other, "valve": f"L{i}"})
    return reservoirs, pipes


def publish_random_job(admin, pipes):
    """Returns the job's valves, and the hours for which they're closed."""
    valves, start = random.sample(sorted(pipes), 4), random.randrange(HOURS - 24)
    hours = range(start, start + random.randint(1, 24))
    publish_closure(admin, valves, hours)
    return valves, hours


def publish_closure(admin, valves, hours):
    typed = {"title": "Repair", "valves": valves}
    for name, moment in [("start", at_hour(hours.start)), ("end", at_hour(hours.stop))]:
        typed[f"{name}_date"], typed[f"{name}_time"] = f"{moment:%Y-%m-%d}", f"{moment:%H:%M}"
    job = admin.call("drafting/add", typed=typed)
    admin.call("publishing/publish", id=job, seen=admin.call("publishing/preview", id=job))


def long_name(number):
    return f"Street {number:04} ".ljust(60, "ḓ")


def enter_chain(admin):
    """Every street hangs from two mains. Without B, its first dry period is an hour longer."""
    dam = admin.call("network/add_place", details={"name": "Dam", "kind": "reservoir"})
    chamber = {"name": "Chamber", "kind": "junction"}
    last = admin.call("network/add_place", details=chamber, feed={"from": dam, "valve": "A"})
    admin.call("network/add_pipe", **{"from": dam, "to": last, "valve": "B"})
    for i in range(STREETS):
        street = {"name": long_name(i), "suburb": LONG_SUBURB}
        last = admin.call("network/add_place", details=street, feed={"from": last, "valve": f"V{i}"})
    publish_closure(admin, ["A"], range(0, 1))
    for i in range(BUSY_JOBS):
        publish_closure(admin, ["V0"], range(2 * i + 1, 2 * i + 2))
