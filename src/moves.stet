// Taking a machine, releasing it, and correcting mistakes. Only a late correction needs a `reason`.
import calls { Edit, Seen }
import time { Date }
import server/backend { ServerZone, Tx, User }
import ../share/period { Period, day_after }
import ../share/rates { Rates }
import ./dates
import ./state { Outcome, State }

// What someone has in front of them when they decide to release or delete a stay.
pub data StayDates { key id: Text, period: Period }

// The last day for which the caller may make a late correction, so that a form can ask for a
// reason.
export query late_through(user: User, db: State) -> Date? {
  if state.may_correct_late(user) { db.closed_through } else { none }
}

pub data EndedStay { key last_day: Date, first_day: Date, rates: Rates }
pub data EndedStays { stays: List<EndedStay>, closed_through: Date?, may_correct_late: Bool }

// A job's stays of one machine that the caller's taking could follow, so that a form can say
// whether it carries one on.
export query ended_stays(user: User, db: State, job_id: Text, machine_id: Text) -> EndedStays {
  may_correct_late = state.may_correct_late(user)
  stays = db.own_stays(user, job_id).filter_map(((_, stay)) => {
    if stay.machine_id != machine_id or stay.is_deleted { return none }
    last_day = try stay.period.last_day
    if db.is_closed(day_after(last_day)) and not may_correct_late { return none }
    EndedStay { last_day, first_day: stay.period.first_day, rates: stay.rates }
  })

  EndedStays { stays, closed_through: db.closed_through, may_correct_late }
}

// What a taking's form says of its stay. The page compares that with what was saved.
pub data Terms { is_carried_on: Bool, first_day: Date, rates: Rates }

// A taking's `Outcome` as the page gets it, with the stay as it was saved.
pub data Taken { stay_id: Text, terms: Terms, is_kept_apart: Bool }

// The period may have a last day, for a stay that's recorded after it has ended.
export mutation take_machine(
  user: User,
  zone: ServerZone,
  edit db: State,
  edit tx: Tx,
  job_id: Text,
  machine_id: Text,
  period: Period,
  reason: Text? = none,
) -> Taken {
  _ = db.own_job(user, job_id)
  today = db.today(zone, tx.now)
  check_first_day(period.first_day, today)
  if period.last_day is some(last_day) { check_last_day(last_day, today) }
  db.check_may_move(user, period.first_day, field: "first_day")

  (stay_id, outcome) = db.record_taking(user, tx.new_id(), machine_id, job_id, period, reason)
  describe_taking(db, user, stay_id, outcome)
}

// This is a step of its own so that it can have the claim. With that on `take_machine`, the proofs
// of the store's rules give up.
fn describe_taking(db: State, user: User, stay_id: Str, outcome: Outcome) -> Taken {
  claim if succeeds {
    db.stay_row(stay_id) is some(saved)
      and (result.terms.first_day, result.terms.rates) == (saved.period.first_day, saved.rates)
      and result.terms.is_carried_on == (outcome is :carried_on)
      and result.is_kept_apart == (outcome is :kept_apart)
  }

  stay = db.own_stay(user, stay_id)
  is_carried_on = outcome is :carried_on
  Taken {
    stay_id,
    terms: Terms { is_carried_on, first_day: stay.period.first_day, rates: stay.rates },
    is_kept_apart: outcome is :kept_apart,
  }
}

export mutation release(
  user: User,
  zone: ServerZone,
  edit db: State,
  edit tx: Tx,
  seen: Seen<StayDates>,
  last_day: Date,
  reason: Text? = none,
) {
  id = seen.value.id
  stay = db.own_stay(user, id)
  if stay.period.last_day is some(day) {
    fail calls.invalid("It has already been released, as of {dates.in_words(day)}.")
  }

  seen.check_unchanged(StayDates { id, period: stay.period })
  first_day = stay.period.first_day
  if last_day < first_day {
    fail calls.invalid("This stay only began on {dates.in_words(first_day)}.", field: "last_day")
  }

  check_last_day(last_day, db.today(zone, tx.now))
  db.set_period(user, id, Period { first_day, last_day }, reason)
}

// Clearing the last day undoes a release.
export mutation correct(
  user: User,
  zone: ServerZone,
  edit db: State,
  edit tx: Tx,
  id: Text,
  change: Edit<Period>,
  reason: Text? = none,
) -> Period {
  was = db.stay_to_change(user, id).period
  (period, today) = (change.over(was), db.today(zone, tx.now))
  if period == was { return period }
  if period.first_day != was.first_day { check_first_day(period.first_day, today) }
  if period.last_day is some(day) and day != was.last_day { check_last_day(day, today) }
  db.set_period(user, id, period, reason)
  period
}

export mutation delete(user: User, edit db: State, seen: Seen<StayDates>, reason: Text? = none) {
  id = seen.value.id
  seen.check_unchanged(StayDates { id, period: db.own_stay(user, id).period })
  db.remove_stay(user, id, reason)
}

// A stay may begin tomorrow, since today belongs to the job that has just released the machine.
fn check_first_day(day: Date, today: Date) {
  if time.days_between(today, day) > 1 {
    fail calls.invalid("The first day can't be later than tomorrow.", field: "first_day")
  }

  dates.check_not_too_early(day, today, field: "first_day")
}

fn check_last_day(day: Date, today: Date) {
  if day > today {
    fail calls.invalid("The last day can't be later than today.", field: "last_day")
  }

  dates.check_not_too_early(day, today, field: "last_day")
}
