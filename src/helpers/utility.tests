// The utility's staff, and short ways for them to set up a scene's jobs.
import calls { Seen }
import server/scenarios { TestClient }
import ../../share/plan { PlanForm }
import ../drafting
import ../jobs
import ../network
import ../publishing { Standing }
import ./accounts { invited }
import ./job_calls { plan_of, preview_draft, publish_draft }
import ./village { planner_with_village }

// Pam is a planner, and Sam is a supervisor.
pub data Utility { pam: TestClient, sam: TestClient }

// They look after the village.
pub fn Utility.new() -> Utility {
  Utility { pam: planner_with_village(), sam: invited("sam", :supervisor).0 }
}

pub fn Utility.drafted(self, typed: PlanForm) -> Text { @pam.send(Server.drafting.add(typed)) }

pub fn Utility.published(self, typed: PlanForm) -> Text {
  id = @drafted(typed)
  @publish(id)
  id
}

pub fn Utility.publish(self, id: Str) { publish_draft(@sam, id, preview_draft(@sam, id)) }

pub fn Utility.call_off(
  self,
  id: Str,
  is_published: Bool = true,
  reason: Str = "The parts are late.",
) {
  seen = Seen.of(Standing { plan: plan_of(@sam, id), is_published })
  @sam.send(Server.publishing.cancel(id, seen, reason))
}

pub fn Utility.reference_of(self, id: Str) -> Text {
  @sam.send(Server.jobs.one(id)).reference?.text() else "none"
}

pub fn Utility.has_valve(self, valve: Str) -> Bool {
  @pam.send(Server.network.mains()).network.pipes.any(pipe => pipe.valve == valve)
}
