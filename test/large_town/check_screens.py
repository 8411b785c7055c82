"""Fails if a screen freezes the browser in a large, busy town."""
from screens import MOST_SECONDS, busy_seconds, open_screen, wait_for_text
from server import give_up_after, with_server
from towns import BUSY_JOBS, enter_random_network, publish_random_job


def check_screen(admin, path, last_to_fill):
    """Opens a screen, and waits until the element that `last_to_fill` selects has some text."""
    with open_screen(admin, path) as tab:
        wait_for_text(tab, last_to_fill)
        seconds = busy_seconds(tab)

    print(f"{path} kept the page busy for {seconds:.2f} s.")
    assert seconds < MOST_SECONDS


def check_screens(admin):
    _, pipes = enter_random_network(admin)
    for _ in range(BUSY_JOBS):
        publish_random_job(admin, pipes)

    job, other = [it["id"] for it in admin.call("jobs/list")[:2]]
    was = admin.call("amending/to_edit", id=other)
    now = {"plan": was["plan"] | {"valves": ["V1"]}, "reason": "The leak is elsewhere"}
    admin.call("amending/save", id=other, typed={"was": was, "now": now})
    street = next(street for street in admin.call("board/streets") if street["dry"])["id"]
    check_screen(admin, "/", ".street")
    check_screen(admin, f"/streets/{street}", "article")
    check_screen(admin, "/network", ".place")
    check_screen(admin, f"/jobs/{job}", ".effects")
    check_screen(admin, f"/new-job?like={job}", ".effects")
    check_screen(admin, f"/jobs/{other}/amend", ".effects")
    check_screen(admin, "/jobs", "tbody td:nth-child(5)")


give_up_after(300, "A screen never finished.")
with_server(check_screens)
