"""Fails unless a supervisor can amend and finish a job that dries a whole town."""
import datetime
import time

from screens import MOST_SECONDS, busy_seconds, is_in_sight, open_screen, press, wait_for_text
from server import give_up_after, with_server
from towns import BUSY_JOBS, LONG_SUBURB, SAST, enter_chain, long_name


def bring_forward(admin, job):
    """The amended job has already begun, and closes both mains."""
    was = admin.call("amending/to_edit", id=job)
    start = datetime.datetime.now(SAST) - datetime.timedelta(hours=1)
    changes = {"start_date": f"{start:%Y-%m-%d}", "start_time": f"{start:%H:%M}", "valves": ["A", "B"]}
    now = {"plan": was["plan"] | changes, "reason": "The main has burst"}
    admin.call("amending/save", id=job, typed={"was": was, "now": now})


def revise(admin, job, look, go_ahead, step):
    shown = admin.call("board/streets")
    with open_screen(admin, f"/jobs/{job}") as tab:
        began = busy_seconds(tab)
        press(tab, look)
        assert "of 1,000 streets" in wait_for_text(tab, ".revision hgroup p")
        assert wait_for_text(tab, ".affected-streets td").startswith(f"{long_name(0)}, {LONG_SUBURB}")
        assert is_in_sight(tab, ".revision h2") and is_in_sight(tab, ".revision button.primary")
        assert admin.call("board/streets") == shown

        press(tab, go_ahead)
        while step not in wait_for_text(tab, ".history"):
            assert not (error := tab.evaluate("document.querySelector('.form-error')?.textContent")), error
            time.sleep(0.1)
        seconds = busy_seconds(tab) - began

    print(f"{look} kept the page busy for {seconds:.2f} s.")
    assert seconds < MOST_SECONDS


def check_revision(admin):
    enter_chain(admin)
    shown = admin.call("board/streets")
    [job] = [it["id"] for it in admin.call("jobs/list") if it["plan"]["closure"]["valves"] == ["A"]]

    bring_forward(admin, job)
    revise(admin, job, "Preview the amendment", "Publish", "Amendment published")
    for was, street in zip(shown, admin.call("board/streets"), strict=True):
        assert len(street["dry"]) == BUSY_JOBS and street["dry"][0]["start"] < was["dry"][0]["start"]

    revise(admin, job, "Finish early", "Finish it", "Finished early")
    assert admin.call("board/streets") == shown


give_up_after(300, "The job was never revised.")
with_server(check_revision)
