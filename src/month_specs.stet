// What a month's statement has to show. None of this is run.
part of months

// It has one line for each stay with days in the month, and no others.
spec fn is_statement_of(lines: [StatementLine], db: State, month: YearMonth, today: Date) -> Bool {
  (every line in lines { is_right_line(line, db, month, today) }) and every id: Text {
    if db.stay_row(id) is some(stay) and belongs_in(stay, db, month, today) {
      lines.count(line => line.stay_id == id) == 1
    }
  }
}

spec fn belongs_in(stay: Stay, db: State, month: YearMonth, today: Date) -> Bool {
  end = if db.is_closed(month.last_day()) { month.last_day() } else { min(month.last_day(), today) }
  max(stay.period.first_day, month.first_day()) <= min(stay.period.last_day else end, end)
}

spec fn is_right_line(line: StatementLine, db: State, month: YearMonth, today: Date) -> Bool {
  stay = db.stay_row(line.stay_id) else return false
  belongs_in(stay, db, month, today)
    and line.job_id == stay.job_id
    and is_right_charge(line.charge, stay, db, month, today)
}

spec fn is_right_charge(
  charge: MonthlyCharge,
  stay: Stay,
  db: State,
  month: YearMonth,
  today: Date,
) -> Bool {
  charge.month == month
    and charge.is_closed == db.is_closed(month.last_day())
    and stay.is_explained_by(charge, today)
}

// Each job that has a line has one total, which is the sum of its lines.
spec fn are_totals_of(jobs: [JobTotal], lines: [StatementLine]) -> Bool {
  (every line in lines {
    any job in jobs { job.job_id == line.job_id }
  })
    and (every i, job in jobs {
      every j in 0..i { jobs[j].job_id != job.job_id }
    })
    and every job in jobs { is_total_of(job, lines) }
}

spec fn is_total_of(job: JobTotal, lines: [StatementLine]) -> Bool {
  job.days == lines.sum(line => if line.job_id == job.job_id { line.charge.days } else { 0 })
    and job.amount.units
      == lines.sum(line => if line.job_id == job.job_id { line.charge.amount.units } else { 0 })
}

// Which of a stay's months a statement has to show, and which of those have been charged.
proof fn belongs_by_its_number(stay: Stay, db: State, month: YearMonth, today: Date) {
  require stay.is_charged_monthly(db.closed_through)
  require if db.closed_through is some(day) { ends_a_month(day) }

  spec number = stay.month_number(month)
  claim belongs_in(stay, db, month, today)
    == (0 <= number < max(stay.charges.size, stay.months_through(today)))
  claim if belongs_in(stay, db, month, today) {
    db.is_closed(month.last_day()) == (number < stay.charges.size)
  }
}
