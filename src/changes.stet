// The only ways in which stays change. Each says what's wrong if the change would break a rule.
// `reason` is what was typed, and only counts if the change turns out to be a late correction.
part of state

// What a taking did. It's `kept_apart` if it started a new stay only because the one before ended
// in a closed month.
pub type Outcome = started | kept_apart | carried_on

// Returns the id of the stay that gets these days, which is `new_id` unless one is carried on.
pub fn State.record_taking(
  edit self,
  user: User,
  new_id: Str,
  machine_id: Str,
  job_id: Str,
  period: Period,
  reason: Str?,
) -> (Text, Outcome) {
  spec taking = Taking { machine_id, job_id, period, is_excused: is_excused(user, reason) }

  // It carries on a stay just if there's one to carry on, and changes no other.
  claim if succeeds {
    if (old self).has_stay_to_carry_on(taking) {
      (old @stays).row(result.0) is some(was)
        and (old self).may_carry_on(was, taking)
        and @stays.row(result.0) is some(now)
        and has_only_new_last_day(was, now, period.last_day)
    } else {
      result.0 == new_id and (old @stays).row(result.0) is none and @has_started(new_id, taking)
    }
  }

  claim if succeeds {
    every id: Text {
      id == result.0 or identical(@stays.row(id), (old @stays).row(id))
    }
  }

  claim if succeeds { result.1 == (old self).right_outcome(taking) }

  // Whether it's accepted depends on the days that were entered, and not on any stay before them.
  claim if succeeds { (old self).has_room_for(taking) }
  claim if (old self).has_room_for(taking)
      and (old self).charges_no_day_twice()
      and (old self).may_record(user, job_id)
      and (if (old self).is_closed(period.first_day) { taking.is_excused }) {
    succeeds
  }

  (id, earlier) = @stay_before(machine_id, job_id, period.first_day) else {
    @add_stay(new_id, machine_id, job_id, period, reason)
    return (new_id, :started)
  }

  // Carrying it on removes its release, so in a closed month that has to be a late correction.
  may_be_late = may_correct_late(user) and reason_in(reason) is not none
  if earlier.period.last_day is some(day) and @is_closed(day) and not may_be_late {
    @add_stay(new_id, machine_id, job_id, period, reason)
    return (new_id, :kept_apart)
  }

  @check_both_in_use(earlier)
  @set_period(user, id, Period { ..period, first_day: earlier.period.first_day }, reason)
  @is_carrying_on = true  // for the log
  (id, :carried_on)
}

// The job's own stay of the machine that ended on the day before, with its id.
fn State.stay_before(self, machine_id: Str, job_id: Str, first_day: Date) -> (Text, Stay)? {
  spec taking = Taking { machine_id, job_id, period: Period { first_day }, is_excused: false }

  claim match result {
    some((id, stay)) => identical(@stays.row(id), some(stay)) and follows(taking, stay)
    none => not @has_stay_before(taking)
  }

  ended = @stays.all_with_key(it => it.last_day, first_day.day_number() - 1).to_list()
  ended.first_where(((_, stay)) => (stay.machine_id, stay.job_id) == (machine_id, job_id))
}

fn State.add_stay(edit self, id: Str, machine_id: Str, job_id: Str, period: Period, reason: Str?) {
  rates = @machine(machine_id).rates_on(period.first_day)
  late_reason = @note_if_late(period.first_day, reason)
  stay = Stay { machine_id, job_id, period, rates, late_reason }
  @check_both_in_use(stay)
  @check_machine_is_free(id, stay)
  @stays.insert(id, stay)
}

pub fn State.set_period(edit self, user: User, id: Str, period: Period, reason: Str?) {
  claim if succeeds and (old self).has_right_charges() { @has_right_charges() }
  claim if succeeds {
    every other: Text {
      other == id or identical(@stays.row(other), (old @stays).row(other))
    }
  }

  claim if succeeds
      and (old @stays).row(id) is some(earlier)
      and earlier.period.first_day == period.first_day {
    @stays.row(id) is some(now) and has_only_new_last_day(earlier, now, period.last_day)
  }

  claim if succeeds and (old @stays).row(id) is some(earlier) and earlier.period != period {
    (old self).is_free_for(id, Stay { ..earlier, period })
  }

  claim if (old self).allows_dates(user, id, period, reason) { succeeds }

  var stay = @stay_to_change(user, id)
  spec was = stay
  day = stay.period.earliest_change(period) else return
  has_new_start = period.first_day != stay.period.first_day
  @check_may_move(user, day, field: if has_new_start { "first_day" } else { "last_day" })
  late_reason = @note_if_late(day, reason)
  @prepare_to_change(edit stay, late_reason)
  if has_new_start {
    stay.rates = @machine(stay.machine_id).rates_on(period.first_day)
  }

  stay.period = period
  prove stay.is_correction_of(was, @closed_through)
  proof a_correction_leaves_charges_right(was, stay, @closed_through)
  if period.last_day is none { @check_both_in_use(stay) }
  @check_machine_is_free(id, stay)
  @stays.put(id, stay)
}

pub fn State.remove_stay(edit self, user: User, id: Str, reason: Str?) {
  var stay = @stay_to_change(user, id)
  @check_may_move(user, stay.period.first_day)
  late_reason = @note_if_late(stay.period.first_day, reason)
  if stay.charges.is_empty() {
    @stays.remove(id)
  } else {
    @prepare_to_change(edit stay, late_reason)
    @stays.put(id, Stay { ..stay, is_deleted: true })
  }
}

// Gives a machine these rates from a day on, along with its stays that begin on that day or later.
pub fn State.change_rates(
  edit self,
  _: Staff,
  machine_id: Str,
  since: Date,
  rates: Rates,
  reason: Str?,
) {
  claim if succeeds { has_new_rates(old self, self, machine_id, since, rates) }

  claim if succeeds {
    every id: Text {
      if (old @stays).row(id) is some(was) and @stays.row(id) is some(now) {
        now.is_correction_of(was, @closed_through)
      }
    }
  }

  claim if succeeds and (old self).has_right_charges() { @has_right_charges() }

  late_reason = @note_if_late(since, reason)
  var machine = @machine(machine_id)
  machine.set_rates(since, rates)
  @machines.put(machine_id, machine)
  spec earlier = @stays
  ids = @stays.all_with_key(it => it.machine, machine_id).keys()
  for done, id in ids {
    invariant every key: Text {
      (was, now) = (earlier.row(key), @stays.row(key))
      if ids[..done].has(key) {
        is_repriced(was, now, machine_id, since, rates)
          and (if was is some(stay) and now is some(changed) {
            changed.is_correction_of(stay, @closed_through)
          })
      } else {
        identical(now, was)
      }
    }

    var stay = @stays.get(id) else continue
    if stay.is_deleted or stay.period.first_day < since or stay.rates == rates { continue }
    @prepare_to_change(edit stay, late_reason)
    @stays.put(id, Stay { ..stay, rates })
  }
}

// Saves what the month that ends on `last_day` charges each stay, and locks its days.
pub fn State.close_through(edit self, last_day: Date, take closing: Closing) {
  claim if succeeds {
    @closed_through == last_day
      and only_adds_charges(old self, self)
      and closes_each_stay(old self, self, last_day)
  }

  claim if succeeds and (old self).has_right_charges() and (old self).is_next_close(last_day) {
    @has_right_charges() and @all_are_settled()
  }

  if @is_closed(last_day) { fail calls.invalid("That month has already been closed.") }
  spec earlier = @stays
  ids = @stays.keys_in(:all)
  for done, id in ids {
    invariant every key: Text {
      if ids[..done].has(key) {
        earlier.row(key) is some(was)
          and @stays.row(key) is some(now)
          and was_closed(was, now, @closed_through, last_day)
      } else {
        identical(@stays.row(key), earlier.row(key))
      }
    }

    var stay = @stays.get(id) else continue
    stay.charges.push(stay.charge_due(last_day, @closed_through) else continue)
    @stays.put(id, stay)
  }

  @closings.insert(last_day, closing)
  @closed_through = last_day
}

// A change that reaches back to a closed day is a late correction. This has the log show its
// reason, and returns that. It's none for any other change.
fn State.note_if_late(edit self, day: Date, typed: Str?) -> Reason? {
  if not @is_closed(day) { return none }
  month = dates.month_in_words(day.year_month())
  reason = reason_in(typed) else fail calls.invalid(
    "{month} is closed, so give a reason of up to 200 characters.",
    field: "reason",
  )

  @reason_to_log = reason
  some(reason)
}

// Closed statements go on following a stay only while all that changes is its last day, among the
// open days. One that begins on an open day has closed lines only if it has been moved there.
fn State.prepare_to_change(self, edit stay: Stay, late_reason: Reason?) {
  if late_reason is not none or not @is_closed(stay.period.first_day) {
    stay.kept_bases = stay.closed_bases()
  }

  if late_reason is not none { stay.late_reason = late_reason }
}

fn State.check_both_in_use(self, stay: Stay) {
  if @why_not_in_use(stay) is some(reason) { fail calls.invalid("{reason}.") }
}

fn State.why_not_in_use(self, stay: Stay) -> Text? {
  (machine, job) = (@machine(stay.machine_id), @job(stay.job_id))
  if machine.is_retired { return "{machine.details.tag} has been retired" }
  if job.is_finished { return "{job.details.name} has been marked as finished" }
  none
}

fn State.check_machine_is_free(self, id: Str, stay: Stay) {
  other = @clashes(id, stay).first() else return
  (tag, job) = (@machine(other.machine_id).details.tag, @job(other.job_id).details.name)
  since = dates.in_words(other.period.first_day)
  fail calls.invalid(match other.period.last_day {
    some(last) => "{tag} is charged to {job} from {since} through {dates.in_words(last)}."
    none => "{tag} is charged to {job} from {since}, and hasn't been released."
  })
}

// The other stays that have this one's machine on any of its days.
fn State.clashes(self, id: Str, stay: Stay) -> List<Stay> {
  claim result.is_empty() == every other_id: Text {
    if @stays.row(other_id) is some(other) and other_id != id { not stay.clashes_with(other) }
  }

  rows = @stays.all_with_key(it => it.machine, stay.machine_id).to_list()
  rows.filter(((other_id, other)) => other_id != id and stay.clashes_with(other)).map(row => row.1)
}
