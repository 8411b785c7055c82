// Every field that searches, in a town where each name is part of many others.
import test_tabs { BrowserTab, css }
import server/scenarios { TestClient }
import ../share/place { PlaceDetails }
import ./helpers/village { dam, planner_with_village }
import ./main { play }
import ./network { Feed }

with scenarios, test_tabs

const confusable: List<PlaceDetails> = [
  PlaceDetails { name: "22nd Avenue", suburb: "Alexandra" },
  PlaceDetails { name: "2nd Avenue East", suburb: "Alexandra" },
  PlaceDetails { name: "2nd Avenue", suburb: "Alexandra East" },
  PlaceDetails { name: "2nd Avenue", suburb: "Alexandra" },
  PlaceDetails { name: "Park Road", suburb: "Kempton Park" },
  PlaceDetails { name: "Môre Street", suburb: "Alexandra" },
  PlaceDetails { name: "More Street", suburb: "Alexandra" },
  PlaceDetails { name: "Kempton Road" },
]

// Kempton Park has more roads than a list has room for. The others' valves are tagged 0, 1 and so
// on, which is part of those roads' names too.
fn planner_with_town() -> TestClient {
  pam = planner_with_village()
  for i in 0..55 {
    road = PlaceDetails { name: "Acacia Road {i}", suburb: "Kempton Park" }
    _ = pam.send(Server.network.add_place(road, Feed { from: dam, valve: "0-{i}" }))
  }

  for i, street in confusable {
    _ = pam.send(Server.network.add_place(street, Feed { from: dam, valve: "{i}" }))
  }

  pam
}

fn first_offered(tab: BrowserTab, field: Str, typed: Str) -> Text {
  tab.type(field, typed)
  tab.texts(css("[role=option]"))[0]
}

test "the board offers first the street whose name was typed" {
  set_time_limit(2m)
  play(() => {
    tab = planner_with_town().open_tab("/")
    for street in confusable {
      expect first_offered(tab, "Find your street", street.full_name())
        == "{street.name} {street.suburb}".trim()
    }

    expect first_offered(tab, "Find your street", "park road") == "Park Road Kempton Park"
    expect first_offered(tab, "Find your street", "park ro") == "Park Road Kempton Park"
    expect first_offered(tab, "Find your street", "2nd avenue alexandra") == "2nd Avenue Alexandra"
    expect first_offered(tab, "Find your street", "alex 2nd").starts_with("2nd Avenue")
  })
}

test "a planner is offered first the place whose name was typed" {
  set_time_limit(2m)
  play(() => {
    tab = planner_with_town().open_tab("/network")
    tab.click("Add a pipe")
    for name in confusable.map(street => street.full_name()) {
      expect first_offered(tab, "To", name) == name
    }

    expect first_offered(tab, "To", "2nd avenue").starts_with("2nd Avenue, ")
  })
}

test "a planner is offered first the valve whose tag was typed" {
  set_time_limit(2m)
  play(() => {
    tab = planner_with_town().open_tab("/new-job")
    for tag in 0..confusable.size {
      expect first_offered(tab, "Valves to close", "{tag}").cut(':').0 == "{tag}"
    }
  })
}
