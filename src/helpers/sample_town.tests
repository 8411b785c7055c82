// The sample town, for scenes. It's loaded on Monday 1 March.
import ../../share/supply { Pipe }
import ../following
import ../jobs
import ../sample
import ./accounts { invited, joined, signed_in }
import ./utility { Utility }

pub const aloe = 7
pub const fynbos = 8
pub const meul = 12
pub const hospital = 13
pub const biko = 14
pub const sisulu = 16
pub const plaatje = 17

pub const v5 = Pipe { valve: "V5", from: aloe, to: fynbos }
pub const v17 = Pipe { valve: "V17", from: biko, to: hospital }

pub const hydrant = "Fit a hydrant in Fynbos Close"
pub const river = "Replace the main at the river"
pub const leak = "Repair a leak in Sisulu Street"

pub fn town_with(published: [Str]) -> Utility {
  signed_in("admin").send(Server.sample.load())
  town = Utility { pam: invited("pam", :planner).0, sam: invited("sam", :supervisor).0 }
  for title in published { publish_titled(town, title) }
  town
}

// Rita follows these streets.
pub fn town_followed(published: [Str], streets: [Int]) -> Utility {
  (town, rita) = (town_with(published), joined("rita"))
  for street in streets { rita.send(Server.following.set(street, true)) }
  town
}

pub fn job_id(town: Utility, title: Str) -> Text {
  town.sam.send(Server.jobs.list()).first_where(job => job.plan.title == title)?.id
    else panic("there's no such job")
}

pub fn publish_titled(town: Utility, title: Str) { town.publish(job_id(town, title)) }
