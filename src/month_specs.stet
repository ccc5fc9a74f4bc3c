// What a month's statement has to show. None of this is run.
part of months

// It has one line for each stay that should have one, and no others.
spec fn is_statement_of(lines: [StatementLine], db: State, month: YearMonth, today: Date) -> Bool {
  (every line in lines { is_right_line(line, db, month, today) }) and every id: Text {
    if db.stay_row(id) is some(stay) and stay.has_line_in(month, db.closed_through, today) {
      lines.count(line => line.stay_id == id) == 1
    }
  }
}

spec fn is_right_line(line: StatementLine, db: State, month: YearMonth, today: Date) -> Bool {
  stay = db.stay_row(line.stay_id) else return false
  job = db.jobs.row(stay.job_id)?.details else return false
  machine = db.machines.row(stay.machine_id)?.details else return false
  stay.has_line_in(month, db.closed_through, today)
    and (line.job_id, line.job_number, line.job_name) == (stay.job_id, job.number, job.name)
    and (line.tag, line.machine_name, line.charge.month) == (machine.tag, machine.name, month)
    and stay.is_right_line(line.charge, line.period, db.closed_through, today)
}

// Each job that has a line has one total, which is the sum of its lines.
spec fn are_totals_of(jobs: [JobTotal], lines: [StatementLine]) -> Bool {
  (every line in lines {
    any job in jobs { job.job_id == line.job_id }
  })
    and (every i, job in jobs {
      every j in 0..i { jobs[j].job_id != job.job_id }
    })
    and every job in jobs { is_total_of(job, lines) }
}

spec fn is_total_of(job: JobTotal, lines: [StatementLine]) -> Bool {
  job.days == lines.sum(line => if line.job_id == job.job_id { line.charge.days } else { 0 })
    and job.amount.units
      == lines.sum(line => if line.job_id == job.job_id { line.charge.amount.units } else { 0 })
}

// Each line has become its stay's charge for the month, and no other stay has changed.
spec fn saves_just(lines: [StatementLine], before: State, after: State, month: YearMonth) -> Bool {
  (every line in lines { was_saved(line, before, after, month) }) and every id: Text {
    if lines.count(line => line.stay_id == id) == 0 { after.stay_row(id) == before.stay_row(id) }
  }
}

spec fn was_saved(line: StatementLine, before: State, after: State, month: YearMonth) -> Bool {
  was = before.stay_row(line.stay_id) else return false
  now = after.stay_row(line.stay_id) else return false
  MonthlyCharge { amount, late_correction, .. } = line.charge
  now.charges == was.charges + [Charge { through: month.last_day(), amount, late_correction }]
}

// Two statements that a close can't tell apart have the same stays, with the same moves in the
// month and the same charges, marks and reasons. So it locks nothing that the accountant didn't
// see.
pub proof fn a_close_notices_any_change(
  month: YearMonth,
  seen_lines: [StatementLine],
  lines: [StatementLine],
) {
  claim if review_of(month, seen_lines) returns seen and review_of(month, lines) returns current {
    if seen == current {
      (every line in lines { has_match(line, seen_lines, month) })
        and every line in seen_lines { has_match(line, lines, month) }
    }
  }
}

spec fn has_match(line: StatementLine, lines: [StatementLine], month: YearMonth) -> Bool {
  any other in lines {
    (other.stay_id, other.charge.amount) == (line.stay_id, line.charge.amount)
      and other.charge.late_correction == line.charge.late_correction
      and other.period.first_day == line.period.first_day
      and every day: Date {
        if day <= month.last_day() {
          (other.period.last_day == day) == (line.period.last_day == day)
        }
      }
  }
}

// A closed month's statement has the same stays, jobs, figures, marks and reasons after any change,
// and on any day. The rules prove `keeps_the_past` of every change.
pub proof fn a_closed_statement_never_changes(
  before: State,
  after: State,
  month: YearMonth,
  lines: [StatementLine],
  today: Date,
  later_lines: [StatementLine],
  later_day: Date,
) {
  require before.is_closed(month.last_day()) and state.keeps_the_past(before, after)
  require before.has_right_charges() and after.has_right_charges()
  require is_statement_of(lines, before, month, today)
  require is_statement_of(later_lines, after, month, later_day)

  claim every line in lines {
    any later in later_lines { reads_the_same(line, later, before, after) }
  } by {
    prove later_lines.count(it => it.stay_id == line.stay_id) == 1
    if later_lines.first_where(it => it.stay_id == line.stay_id) is some(later) {
      line_is_kept(before, after, month, line, today, later, later_day)
    }
  }

  claim every later in later_lines {
    any line in lines { line.stay_id == later.stay_id }
  } by {
    prove lines.count(it => it.stay_id == later.stay_id) == 1
  }
}

// Only the last day that it shows can differ, and not if the change was to the stay's closed days.
spec fn reads_the_same(
  line: StatementLine,
  later: StatementLine,
  before: State,
  after: State,
) -> Bool {
  (was, now) = (before.stay_row(line.stay_id), after.stay_row(line.stay_id))
  (later.stay_id, later.job_id, later.charge) == (line.stay_id, line.job_id, line.charge)
    and later.period.first_day == line.period.first_day
    and (later.period == line.period or state.keeps_closed_days(was, now, before.closed_through))
}

// ## Steps toward those claims

proof fn line_is_kept(
  before: State,
  after: State,
  month: YearMonth,
  line: StatementLine,
  today: Date,
  later: StatementLine,
  later_day: Date,
) {
  require before.is_closed(month.last_day()) and state.keeps_the_past(before, after)
  require before.has_right_charges() and after.has_right_charges()
  require is_right_line(line, before, month, today)
  require is_right_line(later, after, month, later_day) and later.stay_id == line.stay_id

  claim reads_the_same(line, later, before, after)
}

proof fn a_close_saves_its_statement(
  lines: [StatementLine],
  before: State,
  after: State,
  month: YearMonth,
  today: Date,
) {
  require before.has_right_charges() and after.has_right_charges()
  require before.is_next_close(month.last_day()) and after.closed_through == month.last_day()
  require state.closes_each_stay(before, after, month.last_day())
  require month.last_day() < today and is_statement_of(lines, before, month, today)
  claim saves_just(lines, before, after, month)

  prove every line in lines { was_saved(line, before, after, month) }
}
