// Who may see and do what. Queries and mutations ask these functions, and don't test the user
// themselves.
import server/backend { User }
import ./roles
import ./roles { Role }

// To `see_works` is to see the pipes, the valves and the drafts. To `plan` is to change those, and
// to `decide` is to preview, publish or cancel a job.
pub type Action = see_works | plan | decide | manage_people

table role_may(role: Role, action: Action) -> Bool {
  :admin      | _                     => true
  :planner    | :see_works or :plan   => true
  :supervisor | :see_works or :decide => true
  _           | _                     => false
}

pub fn may(user: User, action: Action) -> Bool { role_may(roles.with_rank(user.role), action) }
