// The rules that every change has to follow, whichever mutation makes it. If one is broken, nothing
// is saved. The mutations check first, so that they can say what's wrong.
part of state

pub State is saved_state.Stored {
  keeps_members = true
  keeps_jobs = true
  staff_role = Role.accountant.rank()  // The lowest rank for an export that takes `Staff`.

  // The log is written here, so that no mutation can forget it.
  fn add_to_change(before: State, edit after: State, edit tx: saved_state.Tx) {
    reason = after.reason_to_log.take()
    is_carrying_on = replace(edit after.is_carrying_on, false)
    var entries = List<(Text, LogEntry)>()
    _ = after.stays.all_changes(before.stays, (_, old_stay, new_stay) => {
      stay = new_stay else old_stay else return true
      event = event_between(old_stay, new_stay, is_carrying_on) else return true
      entry = LogEntry {
        user_id: tx.user_id,
        at: tx.now,
        machine_id: stay.machine_id,
        event,
        reason,
      }

      entries.push((stay.job_id, entry))
      true
    })

    for (job_id, entry) in entries { after.log_entries.insert((job_id, tx.new_id()), entry) }
  }

  fn rules(before: State, after: State, edit tx: saved_state.Tx) {
    State {
      names,
      machines,
      jobs,
      closed_through,
      stays,
      closings,
      log_entries,
      reason_to_log: _,
      is_carrying_on: _,
    } = after

    is_accountant = tx.role >= Role.accountant.rank()

    only_own_name = names.all_changes(before.names, (user_id, _, _) => user_id == tx.user_id)
    tx.guard_rule("only an accountant sets someone else's name", only_own_name or is_accountant)

    may_manage = machines.all_changes(before.machines, (_, _, _) => is_accountant)
      and jobs.all_changes(before.jobs, (_, _, _) => is_accountant)
    kept_managers = tx.keeps_rule("only an accountant manages machines, rates and jobs", may_manage)
    proved require kept_managers

    // A closed month's statement couldn't be shown without them.
    none_removed = machines.all_changes(before.machines, (_, _, machine) => machine is not none)
      and jobs.all_changes(before.jobs, (_, _, job) => job is not none)
    kept_rows = tx.keeps_rule("machines and jobs are never removed", none_removed)
    proved require kept_rows

    only_own_jobs = stays.all_changes(before.stays, (_, old_stay, new_stay) => {
      before.is_foremans(old_stay, tx.user_id) and before.is_foremans(new_stay, tx.user_id)
    })

    kept_foremen =
      tx.keeps_rule("a foreman only records their own jobs' moves", is_accountant or only_own_jobs)
    proved require kept_foremen

    only_in_use = stays.all_changes(before.stays, (_, old_stay, new_stay) => {
      before.is_in_use(old_stay) and before.is_in_use(new_stay)
    })

    kept_still = tx.keeps_rule(
      "a foreman can't change a finished job's or a retired machine's stays",
      is_accountant or only_in_use,
    )
    proved require kept_still

    right_rates = stays.all_changes(before.stays, (_, old_stay, new_stay) => {
      after.has_given_rates(old_stay, new_stay)
    })

    kept_rates =
      tx.keeps_rule("a foreman can't choose a stay's rates", is_accountant or right_rates)
    proved require kept_rates

    is_closing = closed_through != before.closed_through
    only_moves_on = closed_through is some(day) and not before.is_closed(day) and is_accountant
    remains_closed =
      (not is_closing or only_moves_on) and closings.all_old_rows(before.closings, _ => false)
    kept_closed =
      tx.keeps_rule("only an accountant closes a month, and nobody reopens one", remains_closed)
    proved require kept_closed

    none_revived = stays.all_changes(before.stays, (_, was, now) => remains_deleted(was, now))
    kept_deleted = tx.keeps_rule("a deleted stay can't be changed again", none_revived)
    proved require kept_deleted

    // This goes by `after`, so that a close can't bring a move of its own into the month.
    same_closed_moves = stays.all_changes(before.stays, (_, old_stay, new_stay) => {
      after.closed_moves(old_stay) == after.closed_moves(new_stay)
    })

    kept_moves = tx.keeps_rule(
      "no move in a closed month is added or changed by a foreman, or by a close",
      same_closed_moves or (is_accountant and not is_closing),
    )
    proved require kept_moves

    logs_no_reason =
      log_entries.all_changes(before.log_entries, (_, _, entry) => entry?.reason is none)
    tx.guard_rule(
      "the log has the reason for a late correction",
      same_closed_moves or not logs_no_reason,
    )

    by_first_day = stays.all_changes(before.stays, (_, old_stay, new_stay) => {
      after.has_given_rates(old_stay, new_stay) or after.has_first_days_rates(new_stay)
    })

    all_repriced =
      machines.all_changes(before.machines, (id, was, now) => after.has_repriced(id, was, now))
    kept_prices = tx.keeps_rule("a stay is priced by its first day", by_first_day and all_repriced)
    proved require kept_prices

    charges_are_kept = stays.all_changes(before.stays, (_, old_stay, new_stay) => {
      keeps_charges(old_stay, new_stay, if is_closing { closed_through } else { none })
    })

    tx.guard_rule("a charge is only made by a close, and never changes", charges_are_kept)

    same_lines = stays.all_changes(before.stays, (_, old_stay, new_stay) => {
      before.keeps_closed_lines(old_stay, new_stay)
    })

    tx.guard_rule("a closed statement keeps its lines", same_lines)

    all_settled = not is_closing
      or stays
        .all_with_key(it => it.corrected_late, true)
        .values()
        .all(stay => after.is_fully_charged(stay))
    tx.guard_rule("a close makes every stay's charges add up", all_settled)

    kept_log = tx.keeps_rule(
      "the log is never rewritten",
      log_entries.all_old_rows(before.log_entries, _ => false),
    )
    proved require kept_log

    // Only the tests that break a rule on purpose skip these.
    if not tx.skips_proof {
      proved require if before.charges_no_day_twice() { after.charges_no_day_twice() }
      proved require if before.has_right_charges() { after.has_right_charges() }
      proved require if before.has_right_charges() and is_closing {
        closed_through is some(day) and before.is_next_close(day) and after.all_are_settled()
      }

      proved require misprices_no_stay(before, after)
      proved require if before.has_right_charges() { charges_are_kept and same_lines }
      proved require if before.has_right_charges() {
        harms_no_stay(before, after, tx.user_id, tx.role)
      }
    }
  }

  // These are true of all the rows, and a new release checks them before it starts.
  fn invariants(before: State, after: State, edit checks: saved_state.Checks) {
    no_clashes = after.stays.all_changes(before.stays, (id, old_stay, new_stay) => {
      stay = new_stay else return true
      if old_stay is some(was)
          and was.machine_id == stay.machine_id
          and (was.period, was.is_deleted) == (stay.period, stay.is_deleted) {
        return true
      }

      after.clashes(id, stay).is_empty()
    })

    kept_one_job = checks.keeps_rule("a machine is charged to only one job on any day", no_clashes)
    proved require kept_one_job

    // After a late correction, they only do so with the first open month's.
    add_up = all_affected_stays(
      before,
      after,
      stay => stay.late_reason is not none or after.is_fully_charged(stay),
    )
    checks.guard_rule("a stay's charges add up to its cheapest price", add_up)

    as_due = all_affected_stays(before, after, stay => stay.is_charged_as_due(after.closed_through))
    checks.guard_rule("each charge is in its own month", as_due)

    all_in_use = after.unreleased().all(stay => {
      after.machines.get(stay.machine_id)?.is_retired == false
        and after.jobs.get(stay.job_id)?.is_finished == false
    })

    checks.guard_rule("nothing runs up charges on a retired machine or a finished job", all_in_use)
  }
}
