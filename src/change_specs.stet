// The harm that no change may do to a stay, in terms that don't rely on rule_helpers.stet. None of
// this is run. Each lemma ties a check there to its spec, so that loosening the check fails a proof
// even while no mutation takes advantage of it.
part of state

// A stay is none before it's added, and after it's removed. A deleted one that has charges is kept,
// with `is_deleted`.
spec fn harms_no_stay(before: State, after: State, user_id: Str, role: Int) -> Bool {
  keeps_the_past(before, after) and every id: Text {
    (was, now) = (before.stays.row(id), after.stays.row(id))
    is_foreman = role == Role.foreman.rank()
    (if is_foreman or after.closed_through != before.closed_through {
      keeps_closed_days(was, now, after.closed_through)
    })
      and (if was is some(stay) and stay.is_deleted { now?.basis() == stay.basis() })
      and (if is_foreman and was != now {
        before.answers_to(was, user_id)
          and before.answers_to(now, user_id)
          and not after.has_chosen_rates(was, now)
          and not before.is_wound_up(was)
          and not before.is_wound_up(now)
      })
  }
}

// ## Closed months

// No month is reopened, and no closed statement changes.
pub spec fn keeps_the_past(before: State, after: State) -> Bool {
  (if before.closed_through is some(was) { after.closed_through is some(now) and was <= now })
    and every id: Text {
      (was, now) = (before.stays.row(id), after.stays.row(id))
      keeps_the_books(was, now, before.closed_through, after.closed_through)
        and keeps_its_lines(was, now, before.closed_through)
    }
}

// Each of its closed lines is worked out from the same days and rates. A change to its closed days
// fixes the dates that they show, for good.
spec fn keeps_its_lines(was: Stay?, now: Stay?, closed_through: Date?) -> Bool {
  stay = was else return true
  kept = now else return stay.charges.is_empty()
  is_late = not keeps_closed_days(was, now, closed_through)
  (kept.job_id, kept.machine_id) == (stay.job_id, stay.machine_id)
    and every i in 0..stay.charges.size {
      if is_late or i < stay.kept_bases.size {
        i < kept.kept_bases.size and kept.basis_of(i) == stay.basis_of(i)
      } else {
        kept.basis_of(i).differs_only_after(stay.basis_of(i), closed_through)
      }
    }
}

// Where a stay had its machine on one day, at what rates, and whether it was moved on that day.
spec data DayRecord {
  machine_id: Text,
  job_id: Text,
  rates: Rates,
  is_taken: Bool,
  is_released: Bool,
}

spec fn record_of(found: Stay?, day: Date) -> DayRecord? {
  stay = try found
  if not pays_for(stay, day) { return none }
  DayRecord {
    machine_id: stay.machine_id,
    job_id: stay.job_id,
    rates: stay.rates,
    is_taken: stay.period.first_day == day,
    is_released: stay.period.last_day == day,
  }
}

// Every closed day reads just as it did.
pub spec fn keeps_closed_days(was: Stay?, now: Stay?, closed_through: Date?) -> Bool {
  end = closed_through else return true
  every day: Date {
    if day <= end { record_of(was, day) == record_of(now, day) }
  }
}

pub proof fn the_check_of_moves_is_exact(db: State, was: Stay?, now: Stay?) {
  claim (db.closed_moves(was) == db.closed_moves(now))
    == keeps_closed_days(was, now, db.closed_through)
}

pub proof fn the_checks_of_lines_are_enough(db: State, was: Stay?, now: Stay?) {
  claim if remains_deleted(was, now) and db.keeps_closed_lines(was, now) returns true {
    keeps_its_lines(was, now, db.closed_through)
  }
}

// ## Charges

// Each charge stays as it was, and the only new one is for the month that has just been closed.
spec fn keeps_the_books(was: Stay?, now: Stay?, last_close: Date?, closed_through: Date?) -> Bool {
  (old_charges, charges) = (was?.charges else [], now?.charges else [])
  (every i, charge in old_charges { charges.get(i) == charge })
    and every i in old_charges.size..charges.size {
      i == old_charges.size
        and charges[i].through == closed_through
        and closed_through != last_close
    }
}

pub proof fn the_check_of_charges_is_exact(was: Stay?, now: Stay?, last_close: Date?, day: Date) {
  claim keeps_charges(was, now, closing: none) == keeps_the_books(was, now, last_close, last_close)
  claim if last_close != day {
    keeps_charges(was, now, closing: day) == keeps_the_books(was, now, last_close, day)
  }
}

spec fn only_adds_charges(before: State, after: State) -> Bool {
  every id: Text {
    match (before.stays.row(id), after.stays.row(id)) {
      (some(was), some(now)) => now == Stay { ..was, charges: now.charges }
        and was.charges.size <= now.charges.size
        and now.charges[..was.charges.size] == was.charges
      (was, now) => was == now
    }
  }
}

// ## Rates

// The only stay that lacks its first day's rates is one that lacked them already, and it still has
// the same machine, first day and rates. So only another release can have saved it. A deleted stay
// costs nothing, so it isn't repriced.
spec fn misprices_no_stay(before: State, after: State) -> Bool {
  every id: Text {
    if after.stays.row(id) is some(now) and not now.is_deleted and after.is_mispriced(now) {
      before.stays.row(id) is some(was)
        and not was.is_deleted
        and before.is_mispriced(was)
        and (was.machine_id, was.period.first_day, was.rates)
          == (now.machine_id, now.period.first_day, now.rates)
    }
  }
}

spec fn State.is_mispriced(self, stay: Stay) -> Bool {
  @rates_of(stay.machine_id, stay.period.first_day) != stay.rates
}

spec fn State.rates_of(self, machine_id: Str, day: Date) -> Rates? {
  @machines.row(machine_id)?.rates_on(day)
}

// Its rates have never been changed, and no job pays for any of its days.
pub spec fn State.has_no_history(self, machine_id: Str) -> Bool {
  @machines.row(machine_id) is some(machine)
    and machine.earlier_rates.is_empty()
    and every id: Text {
      if @stays.row(id) is some(stay) and stay.machine_id == machine_id { stay.is_deleted }
    }
}

pub spec fn keeps_all_rates(before: State, after: State, machine_id: Str) -> Bool {
  (every id: Text { after.stays.row(id) == before.stays.row(id) }) and every day: Date {
    after.rates_of(machine_id, day) == before.rates_of(machine_id, day)
  }
}

pub spec fn has_new_rates(
  before: State,
  after: State,
  machine_id: Str,
  since: Date,
  rates: Rates,
) -> Bool {
  (every id: Text {
    is_repriced(before.stays.row(id), after.stays.row(id), machine_id, since, rates)
  })
    and every day: Date {
      after.rates_of(machine_id, day)
        == if day < since { before.rates_of(machine_id, day) } else { some(rates) }
    }
}

// What a change of rates makes of any one stay.
spec fn is_repriced(was: Stay?, now: Stay?, machine_id: Str, since: Date, rates: Rates) -> Bool {
  (some(stay), some(changed)) = (was, now) else return was == now
  is_covered =
    stay.machine_id == machine_id and not stay.period.first_day < since and not stay.is_deleted
  if not is_covered { return changed == stay }
  changed
    == Stay { ..stay, rates, late_reason: changed.late_reason, kept_bases: changed.kept_bases }
}

// ## Foremen

spec fn State.answers_to(self, found: Stay?, user_id: Str) -> Bool {
  if found is some(stay) {
    @jobs.row(stay.job_id) is some(job) and any id in job.details.foreman_ids { id == user_id }
  }
}

// Its job is finished, or its machine is retired.
spec fn State.is_wound_up(self, found: Stay?) -> Bool {
  stay = found else return false
  @jobs.row(stay.job_id)?.is_finished == true or @machines.row(stay.machine_id)?.is_retired == true
}

// It still begins on the same day but has other rates, or else it hasn't got its first day's.
spec fn State.has_chosen_rates(self, was: Stay?, now: Stay?) -> Bool {
  stay = now else return false
  if was?.period.first_day == stay.period.first_day {
    was?.rates != stay.rates
  } else {
    @is_mispriced(stay)
  }
}

pub proof fn the_checks_of_foremen_are_exact(db: State, was: Stay?, now: Stay?, user_id: Str) {
  claim db.is_foremans(now, user_id) == db.answers_to(now, user_id)
  claim db.is_in_use(now) != db.is_wound_up(now)
  claim db.has_given_rates(was, now) != db.has_chosen_rates(was, now)
}
