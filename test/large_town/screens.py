"""Opens the app's screens in Chromium, and reads and presses what's on them."""
import contextlib
import time

from chromium import open_tab

# This is the page's own processor time, so a busy machine doesn't add to it.
MOST_SECONDS = 5


def is_following_changes(message):
    return message.get("params", {}).get("request", {}).get("url", "").endswith("/_calls/live")


@contextlib.contextmanager
def open_screen(admin, path):
    url = f"http://127.0.0.1:{admin.port}{path}"
    with open_tab() as tab:
        for cookie in admin.cookie.split("; "):
            name, value = cookie.split("=", 1)
            tab.call("Network.setCookie", url=url, name=name, value=value, secure=True)
        tab.call("Network.enable")
        tab.call("Performance.enable", timeDomain="threadTicks")
        tab.call("Page.navigate", url=url)
        tab.wait_for(is_following_changes)  # The page's script has then taken over.
        yield tab


def wait_for_text(tab, selector):
    while not (text := tab.evaluate(f"document.querySelector('{selector}')?.textContent")):
        time.sleep(0.1)
    return text


def busy_seconds(tab):
    metrics = tab.call("Performance.getMetrics")["metrics"]
    [seconds] = [metric["value"] for metric in metrics if metric["name"] == "TaskDuration"]
    return seconds


def press(tab, label):
    button = f"[...document.querySelectorAll('button')].find(it => it.textContent == '{label}')"
    while not tab.evaluate(f"!!{button}"):
        time.sleep(0.1)
    tab.evaluate(f"{button}.click()")


def is_in_sight(tab, selector):
    return tab.evaluate(
        f"(box => box.top >= 0 && box.bottom <= innerHeight)"
        f"(document.querySelector('{selector}').getBoundingClientRect())"
    )
