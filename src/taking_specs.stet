// What taking a machine ought to do. None of this is run.
part of state

// `is_excused` is whether it may be a late correction.
spec data Taking { machine_id: Text, job_id: Text, period: Period, is_excused: Bool }

spec fn is_excused(user: User, reason: Str?) -> Bool {
  user.role >= Role.accountant.rank() and reason_in(reason) is not none
}

spec fn State.may_record(self, user: User, job_id: Str) -> Bool {
  @jobs.row(job_id) is some(job) and may_work_on(user, job)
}

spec fn State.is_at_work(self, machine_id: Str, job_id: Str) -> Bool {
  @machines.row(machine_id)?.is_retired == false and @jobs.row(job_id)?.is_finished == false
}

spec fn State.is_free_for(self, id: Str, stay: Stay) -> Bool {
  every other_id: Text {
    if @stays.row(other_id) is some(other) and other_id != id { not stay.clashes_with(other) }
  }
}

// Nothing stands in the way of giving a stay these new dates.
spec fn State.allows_dates(self, user: User, id: Text, period: Period, reason: Str?) -> Bool {
  @stays.row(id) is some(stay)
    and not stay.is_deleted
    and @is_at_work(stay.machine_id, stay.job_id)
    and @may_record(user, stay.job_id)
    and @is_free_for(id, Stay { ..stay, period })
    and stay.period.earliest_change(period) is some(day)
    and (if @is_closed(day) { is_excused(user, reason) })
}

// The machine is in service, the job isn't finished, and no stay has the machine on those days.
spec fn State.has_room_for(self, taking: Taking) -> Bool {
  @is_at_work(taking.machine_id, taking.job_id) and every id: Text, day: Date {
    if @stays.row(id) is some(stay) and stay.machine_id == taking.machine_id {
      not (pays_for(stay, day) and taking.period.has(day))
    }
  }
}

spec fn State.has_stay_to_carry_on(self, taking: Taking) -> Bool {
  any id: Text { @stays.row(id) is some(stay) and @may_carry_on(stay, taking) }
}

spec fn State.may_carry_on(self, stay: Stay, taking: Taking) -> Bool {
  follows(taking, stay)
    and stay.period.last_day is some(last)
    and (taking.is_excused or not @is_closed(last))
}

spec fn State.has_stay_before(self, taking: Taking) -> Bool {
  any id: Text { @stays.row(id) is some(stay) and follows(taking, stay) }
}

// The same job had the same machine until the day before.
spec fn follows(taking: Taking, stay: Stay) -> Bool {
  (stay.machine_id, stay.job_id) == (taking.machine_id, taking.job_id)
    and not stay.is_deleted
    and stay.period.last_day is some(last)
    and time.days_between(last, taking.period.first_day) == 1
}

// Only a close stops a taking from carrying on a stay that it follows.
spec fn State.right_outcome(self, taking: Taking) -> Outcome {
  if @has_stay_to_carry_on(taking) { return :carried_on }
  if @has_stay_before(taking) { :kept_apart } else { :started }
}

// It has the days and rates that it would have had without the earlier release, and so that price.
spec fn has_only_new_last_day(was: Stay, now: Stay, last_day: Date?) -> Bool {
  (now.period.first_day, now.period.last_day) == (was.period.first_day, last_day)
    and now == Stay {
      ..was,
      period: now.period,
      late_reason: now.late_reason,
      kept_bases: now.kept_bases,
    }
}

spec fn State.has_started(self, id: Text, taking: Taking) -> Bool {
  @stays.row(id) is some(stay)
    and (stay.machine_id, stay.job_id, stay.period)
      == (taking.machine_id, taking.job_id, taking.period)
    and not stay.is_deleted
    and not @is_mispriced(stay)
}
