"""Fails unless a planner can read and confirm a warning about a whole town."""
import signal
import sys
import time

from check_board import ADMIN, STREETS, Client, publish_closure, with_server
from check_screens import JOBS, MOST_SECONDS, busy_seconds, open_screen, wait_for_text

SUBURB = "Ṱ" * 60


def name_of(number):
    return f"Street {number:04} ".ljust(60, "ḓ")


def enter_town(admin):
    """Every street hangs from two mains. Without B, its first dry period is an hour longer."""
    dam = admin.call("network/add_place", details={"name": "Dam", "kind": "reservoir"})
    chamber = {"name": "Chamber", "kind": "junction"}
    last = admin.call("network/add_place", details=chamber, feed={"from": dam, "valve": "A"})
    admin.call("network/add_pipe", **{"from": dam, "to": last, "valve": "B"})
    for i in range(STREETS):
        street = {"name": name_of(i), "suburb": SUBURB}
        last = admin.call("network/add_place", details=street, feed={"from": last, "valve": f"V{i}"})
    publish_closure(admin, ["A"], range(0, 1))
    for i in range(JOBS):
        publish_closure(admin, ["V0"], range(2 * i + 1, 2 * i + 2))


def press(tab, label):
    button = f"[...document.querySelectorAll('button')].find(it => it.textContent == '{label}')"
    while not tab.evaluate(f"!!{button}"):
        time.sleep(0.1)
    tab.evaluate(f"{button}.click()")


def is_in_sight(tab, selector):
    return tab.evaluate(
        f"(box => box.top >= 0 && box.bottom <= innerHeight)"
        f"(document.querySelector('{selector}').getBoundingClientRect())"
    )


def check_warning(port):
    admin = Client(port)
    admin.call("account/sign_in", **ADMIN)
    enter_town(admin)
    shown = admin.call("board/streets")

    with open_screen(admin, "/network") as tab:
        began = busy_seconds(tab)
        for label in ["B", "Remove pipe", "Remove"]:
            press(tab, label)
        assert "of 1,000 streets" in wait_for_text(tab, ".network-warning hgroup p")
        assert wait_for_text(tab, ".network-warning td") == f"{name_of(0)}, {SUBURB}"
        assert is_in_sight(tab, ".network-warning h2")
        assert is_in_sight(tab, ".network-warning button.danger")
        assert admin.call("board/streets") == shown

        press(tab, "Confirm the change")
        while "1,001 pipes" not in wait_for_text(tab, "main hgroup p"):
            assert not (notice := tab.evaluate("document.querySelector('#notices')?.textContent")), notice
            time.sleep(0.1)
        seconds = busy_seconds(tab) - began

    print(f"The warning kept the page busy for {seconds:.2f} s.")
    assert seconds < MOST_SECONDS
    for was, street in zip(shown, admin.call("board/streets"), strict=True):
        assert street["dry"][0]["start"] < was["dry"][0]["start"]


if __name__ == "__main__":
    signal.signal(signal.SIGALRM, lambda *_: sys.exit("The warning was never confirmed."))
    signal.alarm(300)
    with_server(check_warning)
