// The longer conditions of the rules in rules.stet. A stay is none before it's added, and after
// it's removed. Deleting one only removes it if it has no charges, and otherwise sets `is_deleted`.
part of state

fn State.is_foremans(self, found: Stay?, user_id: Str) -> Bool {
  stay = found else return true
  @jobs.get(stay.job_id) is some(job) and job.details.foreman_ids.has(user_id)
}

fn State.is_in_use(self, found: Stay?) -> Bool {
  stay = found else return true
  @jobs.get(stay.job_id)?.is_finished != true and @machines.get(stay.machine_id)?.is_retired != true
}

// A stay that's new, or has a new first day, gets that day's rates. Any other keeps its own.
fn State.has_given_rates(self, old_stay: Stay?, new_stay: Stay?) -> Bool {
  stay = new_stay else return true
  if old_stay is some(was) and was.period.first_day == stay.period.first_day {
    return stay.rates == was.rates
  }

  @has_first_days_rates(stay)
}

fn State.has_first_days_rates(self, found: Stay?) -> Bool {
  stay = found else return true
  @machines.get(stay.machine_id)?.rates_on(stay.period.first_day) == stay.rates
}

// Each of a machine's stays has followed any change to the rates of its first day.
fn State.has_repriced(self, machine_id: Str, was: Machine?, now: Machine?) -> Bool {
  (some(earlier), some(machine)) = (was, now) else return true
  @stays.all_with_key(it => it.machine, machine_id).values().all(stay => {
    rates = machine.rates_on(stay.period.first_day)
    stay.is_deleted or rates == stay.rates or rates == earlier.rates_on(stay.period.first_day)
  })
}

// All that the closed months know of a stay. To them, one that's released later is still going on.
fn State.closed_moves(self, found: Stay?) -> Stay? {
  var stay = try found
  if stay.is_deleted or not @is_closed(stay.period.first_day) { return none }
  if stay.period.last_day is some(day) and not @is_closed(day) { stay.period.last_day = none }
  Stay { ..stay, charges: [], late_reason: none, kept_bases: [] }
}

// `closing` is the last day of the month that this change closes, if it closes one.
fn keeps_charges(old_stay: Stay?, new_stay: Stay?, closing: Date?) -> Bool {
  (was, now) = (old_stay?.charges else [], new_stay?.charges else [])
  now == was
    or (now.size == was.size + 1 and now[..was.size] == was and now[was.size].through == closing)
}

// Its lines in closed months are worked out from what they were before, unless all that has changed
// is a last day among the open days.
fn State.keeps_closed_lines(self, old_stay: Stay?, new_stay: Stay?) -> Bool {
  was = old_stay else return true
  now = new_stay else return was.charges.is_empty()
  if (now.job_id, now.machine_id) != (was.job_id, was.machine_id) { return false }
  now.kept_bases == was.closed_bases()
    or (now.kept_bases == was.kept_bases
      and now.late_reason == was.late_reason
      and @closed_moves(was) == @closed_moves(now)
      and (@is_closed(was.period.first_day) or now.basis() == was.basis()))
}

// All that can happen to a deleted stay is that a close credits it.
fn remains_deleted(old_stay: Stay?, new_stay: Stay?) -> Bool {
  was = old_stay else return true
  not was.is_deleted or (new_stay is some(now) and now == Stay { ..was, charges: now.charges })
}

// A close affects every stay, and any other change just those that it edits.
fn all_affected_stays(before: State, after: State, is_right: fn(Stay) -> Bool) -> Bool {
  if after.closed_through == before.closed_through {
    after.stays.all_new_values(before.stays, stay => stay, stay => is_right(stay))
  } else {
    after.stays.all().values().all(stay => is_right(stay))
  }
}

fn State.is_fully_charged(self, stay: Stay) -> Bool {
  day = @closed_through else return stay.charges.is_empty()
  stay.charged() == pricing.price(stay.rates, stay.basis().days_through(day))
}
