// The small network that most scenes use.
//
//     Dam ──V1── Aloe Street ──V3── Church Street ──V5── Daisy Close
//      └────V2── Baobab Road ──V4──────┘
import server/scenarios { TestClient }
import ../../share/place { PlaceDetails, PlaceName }
import ../network
import ../network { Feed }
import ./accounts { invited }

pub const dam = 1
pub const aloe = 2
pub const baobab = 3
pub const church = 4
pub const daisy = 5

// Invites Pam as a planner, and has her enter the network.
pub fn planner_with_village() -> TestClient {
  (pam, _) = invited("pam", :planner)
  _ = pam.send(Server.network.add_place(PlaceDetails { name: "Dam", kind: :reservoir }, none))
  add_street(pam, "Aloe Street", Feed { from: dam, valve: "V1" })
  add_street(pam, "Baobab Road", Feed { from: dam, valve: "V2" })
  add_street(pam, "Church Street", Feed { from: aloe, valve: "V3" })
  add_street(pam, "Daisy Close", Feed { from: church, valve: "V5" })
  pam.send(Server.network.add_pipe(baobab, church, "V4"))
  pam
}

pub fn add_street(planner: TestClient, name: PlaceName, feed: Feed) {
  _ = planner.send(Server.network.add_place(PlaceDetails { name }, feed))
}
