// The rules that every change has to follow, whichever mutation makes it. If one is broken, nothing
// is saved. The mutations check first, so that they can say what's wrong.
part of state

pub State is saved_state.Stored {
  keeps_members = true
  keeps_jobs = true
  staff_role = Role.accountant.rank()  // The lowest rank for an export that takes `Staff`.

  fn rules(before: State, after: State, edit tx: saved_state.Tx) {
    State { names, machines, jobs, stays } = after
    is_accountant = tx.role >= Role.accountant.rank()

    only_own_name = names.all_changes(before.names, (user_id, _, _) => user_id == tx.user_id)
    tx.guard_rule("only an accountant sets someone else's name", only_own_name or is_accountant)

    may_manage = machines.all_changes(before.machines, (_, _, _) => is_accountant)
      and jobs.all_changes(before.jobs, (_, _, _) => is_accountant)
    kept_managers = tx.keeps_rule("only an accountant manages machines, rates and jobs", may_manage)
    proved require kept_managers

    only_own_jobs = stays.all_old_rows(
      before.stays,
      stay => before.is_foreman(tx.user_id, stay.job_id),
    )
      and stays.all_new_values(
        before.stays,
        stay => stay.job_id,
        id => before.is_foreman(tx.user_id, id),
      )
    kept_foremen =
      tx.keeps_rule("a foreman only records their own jobs' moves", is_accountant or only_own_jobs)
    proved require kept_foremen

    // Only the tests that break a rule on purpose skip this.
    if not tx.skips_proof {
      proved require if before.charges_no_day_twice() { after.charges_no_day_twice() }
    }
  }

  // These are true of all the rows, and a new release checks them before it starts.
  fn invariants(before: State, after: State, edit checks: saved_state.Checks) {
    no_clashes = after.stays.all_changes(before.stays, (id, _, new_stay) => {
      stay = new_stay else return true
      after.clashes(id, stay).is_empty()
    })

    kept_apart = checks.keeps_rule("a machine is charged to only one job on any day", no_clashes)
    proved require kept_apart
  }
}

fn State.is_foreman(self, user_id: Str, job_id: Str) -> Bool {
  @jobs.get(job_id) is some(job) and job.details.foreman_ids.has(user_id)
}

// This is the harm that the rule about clashes is there to prevent, in terms that don't rely on it.
spec fn State.charges_no_day_twice(self) -> Bool {
  every id: Text, other_id: Text, day: Date {
    if @stays.row(id) is some(stay) and @stays.row(other_id) is some(other) and id != other_id {
      not (stay.machine_id == other.machine_id and pays_for(stay, day) and pays_for(other, day))
    }
  }
}

spec fn pays_for(stay: Stay, day: Date) -> Bool {
  stay.period.first_day <= day <= (stay.period.last_day else day)
}

pub proof fn a_new_server_starts_right() { claim State {}.charges_no_day_twice() }
