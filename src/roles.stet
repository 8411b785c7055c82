// Each account has one role, which is saved as its rank (`user.role`). A supervisor isn't a planner
// with more rights, so it's access.stet that says what each role may do, and not the rank.

pub table Role | label: Str   | rank: Int {
  resident     | "Resident"   | 0
  planner      | "Planner"    | 1
  supervisor   | "Supervisor" | 2
  admin        | "Admin"      | 5
}

pub fn with_rank(rank: Int) -> Role {
  Role.all.first_where(role => role.rank == rank) else :resident
}
