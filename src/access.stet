// Who may see and do what. An export that takes `Staff` is only for accountants and admins.
part of state

// Everyone who is signed in may see every machine.
pub fn State.machine(self, id: Str) -> Machine {
  @machines.get(id) else fail calls.not_found("There's no such machine.")
}

// They may also see each job's number, name and foremen, so that they know whom to ask for a
// machine.
pub fn State.job(self, id: Str) -> Job {
  @jobs.get(id) else fail calls.not_found("There's no such job.")
}

// The part of a stay that everyone may see.
pub data Whereabouts { stay_id: Text, machine_id: Text, job_id: Text, period: Period }

// The stays that hadn't ended before this day, apart from deleted ones.
pub fn State.whereabouts_since(self, day: Date) -> List<Whereabouts> {
  @stays
    .all_by(it => it.last_day)
    .from(day.day_number())
    .map(row => whereabouts(row.key(), row.value()))
}

pub fn State.unreleased(self) -> List<Whereabouts> { @whereabouts_since(end_of_time) }

fn whereabouts(stay_id: Str, stay: Stay) -> Whereabouts {
  Whereabouts { stay_id, machine_id: stay.machine_id, job_id: stay.job_id, period: stay.period }
}

// Whether someone may see a job's charges, and record its moves.
pub fn may_work_on(user: User, job: Job) -> Bool {
  claim if user.role == Role.foreman.rank() { result == job.details.foreman_ids.has(user.id) }

  user.role >= Role.accountant.rank() or job.details.foreman_ids.has(user.id)
}

pub fn State.own_job(self, user: User, id: Str) -> Job {
  job = @job(id)
  if not may_work_on(user, job) {
    fail calls.forbidden("You aren't one of that job's foremen.")
  }

  job
}

// The jobs that someone may work on, with their ids, in the order of their numbers.
pub fn State.own_jobs(self, user: User) -> List<(Text, Job)> {
  all_jobs = @jobs.all_by(it => it.number).map(row => (row.key(), row.value()))
  all_jobs.filter(((_, job)) => may_work_on(user, job))
}

pub fn State.own_stay(self, user: User, id: Str) -> Stay {
  claim if succeeds { @stays.row(id) == result and @may_see(user, result) }

  stay = @stays.get(id) else fail calls.not_found("That stay has been deleted.")
  _ = @own_job(user, stay.job_id)
  stay
}

pub fn State.stay_to_change(self, user: User, id: Str) -> Stay {
  stay = @own_stay(user, id)
  if @why_locked(user, stay) is some(reason) { fail calls.forbidden(reason) }
  stay
}

// Says why someone may not correct or delete one of their own stays, or gives none if they may.
pub fn State.why_locked(self, user: User, stay: Stay) -> Text? {
  if stay.is_deleted { return "This stay has been deleted, so it can't be changed." }
  if user.role >= Role.accountant.rank() { return none }
  reason = try @why_not_in_use(stay)
  "{reason}, so only an accountant can change this stay."
}

pub fn may_correct_late(user: User) -> Bool { user.role >= Role.accountant.rank() }

// Refuses a foreman who would add or remove a move on a closed day.
pub fn State.check_may_move(self, user: User, day: Date, field: Str? = none) {
  if not @is_closed(day) or may_correct_late(user) { return }
  month = dates.month_in_words(day.year_month())
  fail calls.invalid("{month} is closed, so ask the accountant to make this change.", field: field)
}

spec fn State.may_see(self, user: User, stay: Stay) -> Bool {
  if user.role == Role.foreman.rank() { @answers_to(stay, user.id) }
}

// A job's stays, with their ids.
pub fn State.own_stays(self, user: User, job_id: Str) -> List<(Text, Stay)> {
  claim if succeeds {
    every row in result {
      identical(@stays.row(row.0), some(row.1)) and row.1.job_id == job_id and @may_see(user, row.1)
    }
  }

  _ = @own_job(user, job_id)
  @stays.all_with_key(it => it.job, job_id).to_list()
}

pub fn State.own_log(
  self,
  user: User,
  job_id: Str,
) -> store.Iter<(Text, Text), LogEntry, store.InMemory, store.ByKey> {
  from self
  claim if succeeds { not result.has_started }

  _ = @own_job(user, job_id)
  @log_entries.all().under(job_id)
}

// ## Only for accountants

pub fn State.all_stays(self, _: Staff) -> List<Stay> { @stays.all().values() }

// The stays that may have a line in a month that begins on this day, by their ids. One that has
// been corrected late may have a line in any month.
pub fn State.stays_since(self, _: Staff, day: Date) -> Map<Text, Stay> {
  claim every id, stay in result { identical(@stay_row(id), some(stay)) }
  claim every id: Text {
    if @stay_row(id) is some(stay) {
      if (not stay.is_deleted and day <= (stay.period.last_day else day))
          or stay.late_reason is not none {
        result.has(id)
      }
    }
  }

  var found = @stays.all_by(it => it.last_day).from(day.day_number()).to_map()
  for (id, stay) in @stays.all_with_key(it => it.corrected_late, true).to_list() {
    found[id] = stay
  }

  found
}

pub fn State.closing(self, _: Staff, month: time.YearMonth) -> Closing? {
  @closings.get(month.last_day())
}
