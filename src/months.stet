// Each month's statement, and closing it.
part month_specs

import calls { Seen }
import time { Date, YearMonth }
import server/backend { Now, ServerZone, Staff, Tx }
import ../share/period { Period }
import ../share/rates { Money }
import ./account
import ./dates
import ./state { Closing, State }
import ./stay { Charge, LateCorrection, MonthlyCharge }

// A month that has ended is `waiting` while an earlier one is still open.
pub type MonthStatus = running | waiting | ready | closed

pub data StatementLine {
  key stay_id: Text,
  job_id: Text,
  job_number: Text,
  job_name: Text,
  tag: Text,
  machine_name: Text,
  period: Period,
  charge: MonthlyCharge,
}

pub data JobTotal { key job_id: Text, days: Int, amount: Money }

// A stay as one month knows it. Its period has no last day if it was released in a later month.
pub data StayInMonth {
  key stay_id: Text,
  period: Period,
  amount: Money,
  late_correction: LateCorrection?,
}

// What an accountant agrees to by closing a month.
pub data Review { month: YearMonth, jobs: List<JobTotal>, stays: List<StayInMonth> }

pub data Statement {
  review: Review,
  lines: List<StatementLine>,
  status: MonthStatus,
  closed_by: Signature?,
}

pub data Signature { name: Text, at: Moment }

pub data MonthSummary { month: YearMonth, status: MonthStatus, days: Int = 0, amount: Money = 0 }

// Every month from the earliest stay's to this one.
export query list(staff: Staff, zone: ServerZone, now: Now, db: State) -> List<MonthSummary> {
  today = db.today(zone, now)
  (first, first_open) = (earliest_month(db, staff, today), first_open_month(db, staff, today))
  var summaries = first.through(today.year_month()).map(month => {
    MonthSummary { month, status: status_of(db, month, first_open, today) }
  })

  for charge in db.all_stays(staff)
      .flat_map(stay => stay.monthly_charges(db.closed_through, today)) {
    edit summary = summaries[first.months_until(charge.month)]
    summary.days += charge.days
    summary.amount += charge.amount
  }

  summaries
}

export query ready_to_close(staff: Staff, zone: ServerZone, now: Now, db: State) -> YearMonth? {
  today = db.today(zone, now)
  month = first_open_month(db, staff, today)
  if status_of(db, month, month, today) is :ready { month } else { none }
}

export query statement(
  staff: Staff,
  zone: ServerZone,
  now: Now,
  db: State,
  month: YearMonth,
) -> Statement {
  claim if succeeds and db.has_right_charges() {
    is_statement_of(result.lines, db, month, db.today(zone, now))
  }

  claim if succeeds {
    result.review.month == month and are_totals_of(result.review.jobs, result.lines)
  }

  claim if succeeds {
    result.review.stays == result.lines.map(line => stay_in(month, line))
  }

  today = db.today(zone, now)
  lines = lines_of(db, staff, month, today)
  closed_by = db.closing(staff, month)
    .map(it => Signature { name: account.name_of(db, it.user_id), at: it.at })
  status = status_of(db, month, first_open_month(db, staff, today), today)
  Statement { review: review_of(month, lines), lines, status, closed_by }
}

export mutation close(
  staff: Staff,
  zone: ServerZone,
  edit db: State,
  edit tx: Tx,
  seen: Seen<Review>,
) {
  // It closes the month that was asked for, and only after that month has ended.
  claim if succeeds { db.closed_through == seen.value.month.last_day() }
  claim if succeeds {
    seen.value.month.last_day() < dates.day_on_clock(zone, tx.now)
  }

  // It saves just what the statement shows, and that is what the accountant saw.
  claim if succeeds and (old db).has_right_charges() {
    if lines_of(old db, staff, seen.value.month, (old db).today(zone, tx.now)) returns shown {
      are_totals_of(seen.value.jobs, shown)
        and seen.value.stays == shown.map(line => stay_in(seen.value.month, line))
        and saves_just(shown, old db, db, seen.value.month)
    }
  }

  (month, today) = (seen.value.month, db.today(zone, tx.now))
  (name, first_open) = (dates.month_in_words(month), first_open_month(db, staff, today))
  match status_of(db, month, first_open, today) {
    :closed => fail calls.invalid("{name} has already been closed.")
    :running => fail calls.invalid("{name} can't be closed until it has ended.")
    :waiting => fail calls.invalid("The next month to close is {dates.month_in_words(first_open)}.")
    :ready => {}
  }

  lines = lines_of(db, staff, month, today)
  seen.check_unchanged(
    review_of(month, lines),
    message: "{name}'s statement has changed since you saw it. Check it, and close it again.",
  )
  db.close_through(month.last_day(), Closing { user_id: staff.id, at: tx.now })
  prove if (old db).has_right_charges() { saves_just(lines, old db, db, month) } by {
    a_close_saves_its_statement(lines, old db, db, month, today)
  }
}

// Until a month has been closed, the books begin with the earliest stay.
fn first_open_month(db: State, staff: Staff, today: Date) -> YearMonth {
  if db.closed_through is some(day) { return period.day_after(day).year_month() }
  earliest_month(db, staff, today)
}

fn earliest_month(db: State, staff: Staff, today: Date) -> YearMonth {
  claim db.has_no_stay_before(result)

  // A stay that has been moved to a later month still has its charges in the earlier ones.
  days = db.all_stays(staff)
    .map(stay => min(stay.period.first_day, stay.charges.first()?.through else today))
  earliest = days.min() else today
  min(earliest, today).year_month()
}

fn status_of(db: State, month: YearMonth, first_open: YearMonth, today: Date) -> MonthStatus {
  if db.is_closed(month.last_day()) { return :closed }
  if today <= month.last_day() { return :running }
  if month == first_open { :ready } else { :waiting }
}

pub fn lines_of(db: State, staff: Staff, month: YearMonth, today: Date) -> List<StatementLine> {
  claim if succeeds and db.has_right_charges() { is_statement_of(result, db, month, today) }

  var lines = List<StatementLine>()
  stays = db.stays_since(staff, month.first_day())
  for stay_id, stay in stays {
    invariant if db.has_right_charges() {
      every line in lines { is_right_line(line, db, month, today) }
    }

    invariant if db.has_right_charges() {
      every id: Text {
        is_listed = stays.get(id) is some(it)
          and not _rest.has(id)
          and it.has_line_in(month, db.closed_through, today)
        lines.count(line => line.stay_id == id) == if is_listed { 1 } else { 0 }
      }
    }

    charge = stay.charge_in(month, db.closed_through, today) else continue
    (job, machine) = (db.job(stay.job_id).details, db.machine(stay.machine_id).details)
    lines.push(StatementLine {
      stay_id,
      job_id: stay.job_id,
      job_number: job.number,
      job_name: job.name,
      tag: machine.tag,
      machine_name: machine.name,
      period: stay.period_in(month),
      charge,
    })
  }

  // The id settles a tie, so that a later correction can't reorder a closed month's lines.
  lines.sort_by(
    line => (line.job_number[..], line.tag[..], line.period.first_day, line.stay_id[..])
  )
  lines
}

fn review_of(month: YearMonth, lines: [StatementLine]) -> Review {
  claim result.month == month and are_totals_of(result.jobs, lines)
  claim result.stays == lines.map(line => stay_in(month, line))

  var jobs = Map<Text, JobTotal>()
  for at, line in lines {
    invariant every done in lines[..at] { jobs.has(done.job_id) }
    invariant every id, job in jobs { job.job_id == id and is_total_of(job, lines[..at]) }

    prove if not jobs.has(line.job_id) {
      is_total_of(JobTotal { job_id: line.job_id, days: 0, amount: 0 }, lines[..at])
    }

    edit total =
      jobs.get_or_insert(line.job_id, JobTotal { job_id: line.job_id, days: 0, amount: 0 })
    total.days += line.charge.days
    total.amount += line.charge.amount
  }

  Review { month, jobs: jobs.values(), stays: lines.map(line => stay_in(month, line)) }
}

fn stay_in(month: YearMonth, line: StatementLine) -> StayInMonth {
  var period = line.period
  if period.last_day is some(day) and month.last_day() < day { period.last_day = none }
  MonthlyCharge { amount, late_correction, .. } = line.charge
  StayInMonth { stay_id: line.stay_id, period, amount, late_correction }
}
