// The only ways in which stays change. Each says what's wrong if the change would break a rule.
part of state

pub fn State.add_stay(edit self, id: Str, machine_id: Str, job_id: Str, period: Period) {
  rates = @machine(machine_id).rates_on(period.first_day)
  stay = Stay { machine_id, job_id, period, rates }
  @check_is_open(period.first_day, field: "first_day")
  @check_both_in_use(stay)
  @check_machine_is_free(id, stay)
  @stays.insert(id, stay)
}

pub fn State.set_period(edit self, user: User, id: Str, period: Period) {
  claim if succeeds and (old self).has_right_charges() { @has_right_charges() }

  var stay = @stay_to_change(user, id)
  @check_can_move(stay.period.first_day, period.first_day, field: "first_day")
  @check_can_move(stay.period.last_day, period.last_day, field: "last_day")
  if period.first_day != stay.period.first_day {
    stay.rates = @machine(stay.machine_id).rates_on(period.first_day)
  }

  stay.period = period
  if period.last_day is none { @check_both_in_use(stay) }
  @check_machine_is_free(id, stay)
  @stays.put(id, stay)
}

pub fn State.remove_stay(edit self, user: User, id: Str) {
  @check_is_open(@stay_to_change(user, id).period.first_day)
  @stays.remove(id)
}

// Gives a machine these rates from a day on, along with its stays that begin on that day or later.
pub fn State.change_rates(edit self, _: Staff, machine_id: Str, since: Date, rates: Rates) {
  claim if succeeds {
    every id: Text {
      @stays.row(id) == repriced((old @stays).row(id), machine_id, since, rates)
    }
  }

  if @is_closed(since) {
    month = dates.month_in_words(since.year_month())
    fail calls.invalid("{month} is closed, so its rates can't change.", field: "rates_from")
  }

  var machine = @machine(machine_id)
  machine.set_rates(since, rates)
  @machines.put(machine_id, machine)
  spec earlier = @stays
  ids = @stays.all_with_key(it => it.machine, machine_id).keys()
  for done, id in ids {
    invariant every key: Text {
      was = earlier.row(key)
      identical(
        @stays.row(key),
        if ids[..done].has(key) { repriced(was, machine_id, since, rates) } else { was },
      )
    }

    stay = @stays.get(id) else continue
    if since <= stay.period.first_day { @stays.put(id, Stay { ..stay, rates }) }
  }
}

// Saves what the month that ends on `last_day` charges each stay, and locks its days.
pub fn State.close_through(edit self, last_day: Date, take closing: Closing) {
  claim if succeeds {
    @closed_through == last_day and only_adds_charges(old self, self)
  }

  claim if succeeds and (old self).has_right_charges() and (old self).is_next_close(last_day) {
    @has_right_charges()
  }

  @check_is_open(last_day)
  spec earlier = @stays
  ids = @stays.keys_in(:all)
  for done, id in ids {
    invariant every key: Text {
      if ids[..done].has(key) {
        earlier.row(key) is some(was)
          and @stays.row(key) is some(now)
          and was_closed(was, now, @closed_through, last_day)
      } else {
        identical(@stays.row(key), earlier.row(key))
      }
    }

    var stay = @stays.get(id) else continue
    stay.charges.push(stay.charge_due(last_day, @closed_through) else continue)
    @stays.put(id, stay)
  }

  @closings.insert(last_day, closing)
  @closed_through = last_day
}

// A move can be neither taken out of a closed month nor put into one.
fn State.check_can_move(self, was: Date?, wanted: Date?, field: Str) {
  if was == wanted { return }
  if was is some(day) { @check_is_open(day, field: field) }
  if wanted is some(day) { @check_is_open(day, field: field) }
}

fn State.check_is_open(self, day: Date, field: Str? = none) {
  if not @is_closed(day) { return }
  month = dates.month_in_words(day.year_month())
  fail calls.invalid("{month} is closed, so no move in it can be added or changed.", field: field)
}

fn State.check_both_in_use(self, stay: Stay) {
  if @why_not_in_use(stay) is some(reason) { fail calls.invalid("{reason}.") }
}

fn State.why_not_in_use(self, stay: Stay) -> Text? {
  (machine, job) = (@machine(stay.machine_id), @job(stay.job_id))
  if machine.is_retired { return "{machine.details.tag} has been retired" }
  if job.is_finished { return "{job.details.name} has been marked as finished" }
  none
}

fn State.check_machine_is_free(self, id: Str, stay: Stay) {
  other = @clashes(id, stay).first() else return
  (tag, job) = (@machine(other.machine_id).details.tag, @job(other.job_id).details.name)
  since = dates.in_words(other.period.first_day)
  fail calls.invalid(match other.period.last_day {
    some(last) => "{tag} is charged to {job} from {since} through {dates.in_words(last)}."
    none => "{tag} is charged to {job} from {since}, and hasn't been released."
  })
}

// The other stays that have this one's machine on any of its days.
fn State.clashes(self, id: Str, stay: Stay) -> List<Stay> {
  claim result.is_empty() == every other_id: Text {
    if @stays.row(other_id) is some(other) and other_id != id { not stay.clashes_with(other) }
  }

  rows = @stays.all_with_key(it => it.machine, stay.machine_id).to_list()
  rows.filter(((other_id, other)) => other_id != id and stay.clashes_with(other)).map(row => row.1)
}
