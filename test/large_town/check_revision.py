"""Fails unless a supervisor can amend and finish a job that dries a whole town."""
import datetime
import signal
import sys
import time

from check_board import ADMIN, SAST, Client, with_server
from check_screens import JOBS, MOST_SECONDS, busy_seconds, open_screen, wait_for_text
from check_warning import SUBURB, enter_town, is_in_sight, name_of, press


def bring_forward(admin, job):
    """The amended job has already begun, and closes both mains."""
    was = admin.call("amending/to_edit", id=job)
    start = datetime.datetime.now(SAST) - datetime.timedelta(hours=1)
    changes = {"start_date": f"{start:%Y-%m-%d}", "start_time": f"{start:%H:%M}", "valves": ["A", "B"]}
    now = {"plan": was["plan"] | changes, "reason": "The main has burst"}
    admin.call("amending/save", id=job, typed={"was": was, "now": now})


def revise(admin, job, look, go_ahead, step):
    shown = admin.call("board/streets")
    with open_screen(admin, f"/jobs/{job}") as tab:
        began = busy_seconds(tab)
        press(tab, look)
        assert "of 1,000 streets" in wait_for_text(tab, ".revision hgroup p")
        assert wait_for_text(tab, ".affected-streets td").startswith(f"{name_of(0)}, {SUBURB}")
        assert is_in_sight(tab, ".revision h2") and is_in_sight(tab, ".revision button.primary")
        assert admin.call("board/streets") == shown

        press(tab, go_ahead)
        while step not in wait_for_text(tab, ".history"):
            assert not (error := tab.evaluate("document.querySelector('.form-error')?.textContent")), error
            time.sleep(0.1)
        seconds = busy_seconds(tab) - began

    print(f"{look} kept the page busy for {seconds:.2f} s.")
    assert seconds < MOST_SECONDS


def check_revision(port):
    admin = Client(port)
    admin.call("account/sign_in", **ADMIN)
    enter_town(admin)
    shown = admin.call("board/streets")
    [job] = [it["id"] for it in admin.call("jobs/list") if it["plan"]["closure"]["valves"] == ["A"]]

    bring_forward(admin, job)
    revise(admin, job, "Preview the amendment", "Publish", "Amendment published")
    for was, street in zip(shown, admin.call("board/streets"), strict=True):
        assert len(street["dry"]) == JOBS and street["dry"][0]["start"] < was["dry"][0]["start"]

    revise(admin, job, "Finish early", "Finish it", "Finished early")
    assert admin.call("board/streets") == shown


signal.signal(signal.SIGALRM, lambda *_: sys.exit("The job was never revised."))
signal.alarm(300)
with_server(check_revision)
