// Whoever is making a change. The roles are spelled out again here, and not taken from
// access.stet, so that a slip in one is caught by the other.
import ../roles { Role }

pub data Actor { id: Text, rank: Int }

pub fn Actor.is_admin(self) -> Bool { @rank >= Role.admin.rank }
pub fn Actor.may_plan(self) -> Bool { @rank == Role.planner.rank or @is_admin() }
pub fn Actor.may_decide(self) -> Bool { @rank == Role.supervisor.rank or @is_admin() }
