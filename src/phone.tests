// On a phone, nothing that people have to read is cut short, or off the edge.
import test_tabs { BrowserTab, css, open_tab }
import server/scenarios
import ../share/place { PlaceDetails }
import ../share/plan { PlanForm }
import ./following
import ./helpers/accounts { joined, signed_in }
import ./helpers/days { tuesday_job }
import ./helpers/job_calls { amend, revise }
import ./helpers/utility { Utility }
import ./helpers/village { daisy, dam }
import ./main { play }
import ./network { Feed }
import ./people

with scenarios, test_tabs

const width = 390

test "all of the reason that a job was called off can be read" {
  play(() => {
    reason = each(
      Text(
        "The parts are late. The work will now be done on Friday 15 January, at the same times."
      ),
      "x".repeat(200),
    )
    utility = Utility()
    utility.call_off(utility.published(tuesday_job("Leak", ["V5"], 8, 14)), reason: reason)
    tab = open_tab("/")
    tab.resize(width, 800)
    expect tab.texts(css(".called-off small")) == ["Was Tue 2 Mar, 08:00 to 14:00. {reason}"]
    expect not tab.overflows_horizontally(css("html, .called-off, .called-off small"))
  })
}

// ## Every text at its longest

// Each of these is repeated to fill a field. The last has nowhere to break, and the widest letter.
fn filler() -> Text {
  each("The parts are late, so ", "https://example.com/a-long-link/", "W")
}

fn longest(filler: Str, size: Int) -> Text { "{filler.repeat(size).first_bytes(size - 1)}." }

const text_boxes = "html, main :is(h1, h2, h3, p, a, li, li div, span, small, button, article)"

// This asks of every element, since one that cuts its text short doesn't widen the page.
fn expect_whole(tab: BrowserTab, texts: [Text]) {
  for text in texts { expect tab.has_text(css("main"), text) }
  for narrow in [width, 320] {
    tab.resize(narrow, 800)
    expect not tab.overflows_horizontally(css(text_boxes))
  }
}

test "all that's said of a job can be read, on the board, a street's page and its own screen" {
  set_time_limit(2m)
  play(() => {
    (utility, rita, fill) = (Utility(), joined("rita"), filler())
    (title, advice, reason) = (longest(fill, 100), longest(fill, 500), longest(fill, 200))
    details = PlaceDetails { name: longest(fill, 60), suburb: longest(fill, 60) }
    street = utility.pam.send(Server.network.add_place(details, Feed { from: dam, valve: "V6" }))
    rita.send(Server.following.set(street, true))
    typed = PlanForm { ..tuesday_job(title, ["V6"], 8, 14), advice }
    (id, cancelled) = (utility.published(typed), utility.published(typed))
    amend(utility.pam, id, PlanForm { ..tuesday_job(title, ["V6"], 9, 15), advice }, reason: reason)
    revise(utility.sam, id, :amend)
    utility.call_off(cancelled, reason: reason)

    expect_whole(rita.open_tab("/"), [details.full_name(), "{title} (J1002)", reason])
    expect_whole(rita.open_tab("/streets/{street}"), [
      details.name,
      "{title} (J1001)",
      advice,
      reason,
    ])
    expect_whole(utility.sam.open_tab("/jobs/{id}"), [title, advice, reason])
  })
}

test "each name, address and button in the list of people can be read" {
  play(() => {
    (admin, name) = (signed_in("admin"), longest(filler(), 100))
    address = "{"w".repeat(64)}@{"{"w".repeat(58)}.".repeat(3)}example.com"
    admin.send(Server.people.invite(name, address, :planner))
    admin.send(Server.people.invite("Ann", "ann@example.com", :resident))
    expect_whole(admin.open_tab("/people"), [name, address, "Make supervisor", "Delete"])
  })
}

test "advice keeps its line breaks" {
  play(() => {
    _ = Utility().published(PlanForm { ..tuesday_job("Leak", ["V5"], 8, 14), advice: "A\nB\nC" })
    tab = open_tab("/streets/{daisy}")
    (title, advice) = (tab.bounding_box(css("article li span")), tab.bounding_box(css(".advice")))
    expect advice.height > 2.0 * title.height
  })
}
