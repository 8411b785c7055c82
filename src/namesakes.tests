// In this town every place is called Church Street, so that name never says enough by itself.
import test_tabs { css }
import server/scenarios { checkpoint, wait }
import ../share/place { PlaceDetails }
import ./following
import ./helpers/accounts { invited }
import ./helpers/days { tuesday_job }
import ./helpers/utility { Utility }
import ./main { play }
import ./network { Feed }

with scenarios, test_tabs

// The reservoir in Ward 1 feeds Ward 2 through V2, and that feeds Ward 3 through V3.
fn utility_with_namesakes() -> Utility {
  pam = invited("pam", :planner).0
  reservoir = PlaceDetails { name: "Church Street", suburb: "Ward 1", kind: :reservoir }
  _ = pam.send(Server.network.add_place(reservoir, none))
  for id in 2..=3 {
    street = PlaceDetails { name: "Church Street", suburb: "Ward {id}" }
    _ = pam.send(Server.network.add_place(street, Feed { from: id - 1, valve: "V{id}" }))
    pam.send(Server.following.set(id, true))
  }

  Utility { pam, sam: invited("sam", :supervisor).0 }
}

fn check_suburbs(texts: [Text]) {
  all = texts.join(" ")
  expect all.contains("Church Street")
  for after in all.split_text("Church Street").list()[1..] {
    expect (after.strip_prefix(",") else after).trim().starts_with("Ward")
  }
}

test "every mail gives a street's suburb with its name" {
  play(() => {
    (utility, since) = (utility_with_namesakes(), checkpoint())
    id = utility.published(tuesday_job("Leak", ["V2"], 8, 14))
    wait(1m)
    utility.call_off(id)
    wait(1m)
    check_suburbs(since.outgoing_calls("MAIL").map(mail => mail.body))
  })
}

test "every screen gives a place's suburb with its name" {
  play(() => {
    utility = utility_with_namesakes()
    id = utility.published(tuesday_job("Leak", ["V2"], 8, 14))
    tab = utility.pam.open_tab("/")
    check_suburbs(tab.texts(css("main")))
    tab.visit("/streets/2")
    check_suburbs(tab.texts(css("main")) + [tab.title()])
    tab.visit("/jobs/{id}")
    check_suburbs(tab.texts(css(".effects, aside")))
    tab.visit("/new-job")
    tab.type("Valves to close", "V")
    check_suburbs(tab.texts(css("[role=option]")))
  })
}

test "so does every panel, question and refusal about the network" {
  play(() => {
    tab = utility_with_namesakes().pam.open_tab("/network")
    tab.press_in("Valve V2", "enter")
    check_suburbs(tab.texts(css("aside, tbody")))
    tab.press_in(css("[aria-label='Church Street, Ward 2']"), "enter")
    check_suburbs(tab.texts(css("aside")))
    tab.click("Remove place")
    check_suburbs(tab.texts(css("dialog")))
    tab.click("Remove")
    check_suburbs(tab.texts(css("[role=alert]")))
  })
}
