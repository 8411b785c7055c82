"""Fails unless a planner can read and confirm a warning about a whole town."""
import time

from screens import MOST_SECONDS, busy_seconds, is_in_sight, open_screen, press, wait_for_text
from server import give_up_after, with_server
from towns import LONG_SUBURB, enter_chain, long_name


def check_warning(admin):
    enter_chain(admin)
    shown = admin.call("board/streets")

    with open_screen(admin, "/network") as tab:
        began = busy_seconds(tab)
        for label in ["B", "Remove pipe", "Remove"]:
            press(tab, label)
        assert "of 1,000 streets" in wait_for_text(tab, ".network-warning hgroup p")
        assert wait_for_text(tab, ".network-warning td") == f"{long_name(0)}, {LONG_SUBURB}"
        assert is_in_sight(tab, ".network-warning h2")
        assert is_in_sight(tab, ".network-warning button.danger")
        assert admin.call("board/streets") == shown

        press(tab, "Confirm the change")
        while "1,001 pipes" not in wait_for_text(tab, "main hgroup p"):
            assert not (notice := tab.evaluate("document.querySelector('#notices')?.textContent")), notice
            time.sleep(0.1)
        seconds = busy_seconds(tab) - began

    print(f"The warning kept the page busy for {seconds:.2f} s.")
    assert seconds < MOST_SECONDS
    for was, street in zip(shown, admin.call("board/streets"), strict=True):
        assert street["dry"][0]["start"] < was["dry"][0]["start"]


give_up_after(300, "The warning was never confirmed.")
with_server(check_warning)
