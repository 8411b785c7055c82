// The rules about what's saved for each person.
part of state

fn keep_people_rules(before: State, after: State, actor: Actor, edit tx: saved_state.Tx) {
  own_name = after.names.all_changes(before.names, (id, _, _) => id == actor.id or actor.is_admin())
  tx.guard_rule("only an admin can set someone else's name", own_name)

  own_streets = after.following.all_changes(before.following, (id, _, _) => id == actor.id)
  tx.guard_rule("nobody changes which streets someone else follows", own_streets)
}
