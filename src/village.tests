// The small network that most scenes use, and the people who look after it.
//
//     Dam ──V1── Aloe Street ──V3── Church Street ──V5── Daisy Close
//      └────V2── Baobab Road ──V4──────┘
import time { Date, TimeOfDay }
import server/scenarios { TestClient, wait }
import ../share/place { PlaceDetails, PlaceName }
import ../share/plan { PlanForm, Title }
import ./network
import ./network { Feed }
import ./people { invited }

pub const dam = 1
pub const aloe = 2
pub const baobab = 3
pub const church = 4
pub const daisy = 5

// Invites Pam as a planner, and has her enter the network.
pub fn planner_with_village() -> TestClient {
  (pam, _) = invited("pam", :planner)
  _ = pam.send(Server.network.add_place(PlaceDetails { name: "Dam", kind: :reservoir }, none))
  add_street(pam, "Aloe Street", Feed { from: dam, valve: "V1" })
  add_street(pam, "Baobab Road", Feed { from: dam, valve: "V2" })
  add_street(pam, "Church Street", Feed { from: aloe, valve: "V3" })
  add_street(pam, "Daisy Close", Feed { from: church, valve: "V5" })
  pam.send(Server.network.add_pipe(baobab, church, "V4"))
  pam
}

pub fn add_street(planner: TestClient, name: PlaceName, feed: Feed) {
  _ = planner.send(Server.network.add_place(PlaceDetails { name }, feed))
}

// A scene starts on the Monday before this, at 11:00 in South Africa.
const tuesday = Date { year: 2027, month: 3, day: 2 }

fn o_clock(hour: Int) -> TimeOfDay { TimeOfDay.of(hour, 0, 0) else panic("that isn't an hour") }

pub fn tuesday_job(title: Title, valves: List<Text>, start: Int, end: Int) -> PlanForm {
  PlanForm {
    title,
    valves,
    start_date: tuesday,
    start_time: o_clock(start),
    end_date: tuesday,
    end_time: o_clock(end),
  }
}

pub fn wait_until_tuesday(hour: Int) { wait(tuesday.at(o_clock(hour)) - 2h - Clock.now()) }
