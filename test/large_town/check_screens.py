"""Fails if a screen freezes the browser in a large, busy town."""
import contextlib
import signal
import sys
import time

from check_board import ADMIN, Client, enter_network, publish_job, with_server
from chromium import open_tab

JOBS = 120

# This is the page's own processor time, so a busy machine doesn't add to it.
MOST_SECONDS = 5


def is_following_changes(message):
    return message.get("params", {}).get("request", {}).get("url", "").endswith("/_calls/live")


@contextlib.contextmanager
def open_screen(admin, path):
    url = f"http://127.0.0.1:{admin.port}{path}"
    with open_tab() as tab:
        for cookie in admin.cookie.split("; "):
            name, value = cookie.split("=", 1)
            tab.call("Network.setCookie", url=url, name=name, value=value, secure=True)
        tab.call("Network.enable")
        tab.call("Performance.enable", timeDomain="threadTicks")
        tab.call("Page.navigate", url=url)
        tab.wait_for(is_following_changes)  # The page's script has then taken over.
        yield tab


def wait_for_text(tab, selector):
    while not (text := tab.evaluate(f"document.querySelector('{selector}')?.textContent")):
        time.sleep(0.1)
    return text


def busy_seconds(tab):
    metrics = tab.call("Performance.getMetrics")["metrics"]
    [seconds] = [metric["value"] for metric in metrics if metric["name"] == "TaskDuration"]
    return seconds


def check_screen(admin, path, last_to_fill):
    """Opens a screen, and waits until the element that `last_to_fill` selects has some text."""
    with open_screen(admin, path) as tab:
        wait_for_text(tab, last_to_fill)
        seconds = busy_seconds(tab)

    print(f"{path} kept the page busy for {seconds:.2f} s.")
    assert seconds < MOST_SECONDS


def check_screens(port):
    admin = Client(port)
    admin.call("account/sign_in", **ADMIN)
    _, pipes = enter_network(admin)
    for _ in range(JOBS):
        publish_job(admin, pipes)

    job, other = [it["id"] for it in admin.call("jobs/list")[:2]]
    was = admin.call("amending/to_edit", id=other)
    now = {"plan": was["plan"] | {"valves": ["V1"]}, "reason": "The leak is elsewhere"}
    admin.call("amending/save", id=other, typed={"was": was, "now": now})
    street = next(street for street in admin.call("board/streets") if street["dry"])["id"]
    check_screen(admin, "/", ".street")
    check_screen(admin, f"/streets/{street}", "article")
    check_screen(admin, "/network", ".place")
    check_screen(admin, f"/jobs/{job}", ".effects")
    check_screen(admin, f"/new-job?like={job}", ".effects")
    check_screen(admin, f"/jobs/{other}/amend", ".effects")
    check_screen(admin, "/jobs", "tbody td:nth-child(5)")


if __name__ == "__main__":
    signal.signal(signal.SIGALRM, lambda *_: sys.exit("A screen never finished."))
    signal.alarm(300)
    with_server(check_screens)
