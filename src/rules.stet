// The rules that every change has to follow, whichever mutation makes it. If one is broken, nothing
// is saved. The mutations check first, so that they can say what's wrong.
part of state

pub State is saved_state.Stored {
  keeps_members = true
  keeps_jobs = true
  staff_role = Role.accountant.rank()  // The lowest rank for an export that takes `Staff`.

  fn rules(before: State, after: State, edit tx: saved_state.Tx) {
    State { names, machines, jobs } = after
    is_accountant = tx.role >= Role.accountant.rank()

    only_own_name = names.all_changes(before.names, (user_id, _, _) => user_id == tx.user_id)
    tx.guard_rule("only an accountant sets someone else's name", only_own_name or is_accountant)

    may_manage = machines.all_changes(before.machines, (_, _, _) => is_accountant)
      and jobs.all_changes(before.jobs, (_, _, _) => is_accountant)
    kept_managers = tx.keeps_rule("only an accountant manages machines, rates and jobs", may_manage)
    proved require kept_managers
  }
}
