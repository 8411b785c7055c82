// Crowded diagrams, as a browser draws them.
import test_tabs { BrowserTab, css }
import server/scenarios
import ../share/place { PlaceDetails }
import ./helpers/accounts { invited }
import ./helpers/village { add_street, daisy, planner_with_village }
import ./main { play }
import ./network { Feed }

with scenarios, test_tabs

fn expect_clear(tab: BrowserTab, valve_count: Int) {
  (valves, places) = (tab.bounding_boxes(css(".valve")), tab.bounding_boxes(css(".place")))
  expect valves.size == valve_count
  for valve in valves {
    expect (valves + places).count(other => other.overlaps(valve)) == 1
  }
}

test "with 14 streets off a main, each valve is clear, and a click on it closes it" {
  set_time_limit(2m)
  play(() => {
    (pam, _) = invited("pam", :planner)
    dam = pam.send(Server.network.add_place(PlaceDetails { name: "Dam", kind: :reservoir }, none))
    add_street(pam, "Main Road", Feed { from: dam, valve: "V1" })
    for i in 1..=14 {
      add_street(pam, "Street {i}", Feed { from: dam + 1, valve: "V{i + 1}" })
    }

    tab = pam.open_tab("/new-job")
    expect_clear(tab, 15)
    for i in 1..=15 {
      tab.click("Valve V{i}")
      expect tab.texts(css(".shut text")) == ["V{i}"]
      if i > 1 { expect tab.texts(css(".effects li")) == ["Street {i - 1}"] }
      tab.press_in("Valve V{i}", "enter")
    }
  })
}

test "the longest tags and the widest names leave each valve clear" {
  play(() => {
    pam = planner_with_village()
    for i in 0..6 {
      details = PlaceDetails { name: "{i}{"W".repeat(59)}", suburb: "W".repeat(60) }
      _ = pam.send(Server.network.add_place(details, Feed { from: daisy, valve: "WWWWWWW{i}" }))
    }

    expect_clear(pam.open_tab("/network"), 11)
  })
}
