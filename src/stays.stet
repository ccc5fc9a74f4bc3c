// A job's stays, as its foremen and the accountant see them.
import time { Date }
import server/backend { Now, ServerZone, User }
import ../share/period { Period }
import ../share/pricing { Days }
import ../share/rates { Rates }
import ../share/records { MachineDetails }
import ./jobs { Job }
import ./state { State }
import ./stay { MonthlyCharge }

// `rates` are those that it's priced at, and `machine` has the machine's latest.
pub data Stay {
  key id: Text,
  machine_id: Text,
  machine: MachineDetails,
  period: Period,
  rates: Rates,
  is_deleted: Bool,
}

pub data Site { job: Job, stays: List<Stay> }
pub data OnSite { today: Date, sites: List<Site> }

// Each of the caller's active jobs, with the machines that it hasn't released.
export query on_site(user: User, zone: ServerZone, now: Now, db: State) -> OnSite {
  var sites = List<Site>()
  for (job_id, job) in db.own_jobs(user) {
    if job.is_finished { continue }
    held = db.own_stays(user, job_id)
      .filter(((_, saved)) => saved.period.last_day is none and not saved.is_deleted)
    stays = held.map(((id, saved)) => shown(db, id, saved)).sorted_by(it => it.machine.tag[..])
    sites.push(Site { job: jobs.shown(db, job_id, job), stays })
  }

  OnSite { today: db.today(zone, now), sites }
}

// `days` is as it's now recorded. A correction that costs nothing may leave the last charge with
// others.
pub data ChargedStay { stay: Stay, days: Days, charges: List<MonthlyCharge> }

export query of_job(
  user: User,
  zone: ServerZone,
  now: Now,
  db: State,
  job_id: Text,
) -> List<ChargedStay> {
  claim if succeeds and db.has_right_charges() {
    every charged in result {
      shows_right_total(charged.stay, charged.days, charged.charges)
    }
  }

  today = db.today(zone, now)
  db.own_stays(user, job_id).map(((id, saved)) => {
    ChargedStay {
      stay: shown(db, id, saved),
      days: saved.basis().days_through(today),
      charges: saved.monthly_charges(db.closed_through, today),
    }
  })
}

pub data StayDetails {
  stay: Stay,
  days: Days,
  charges: List<MonthlyCharge>,
  job: Job,
  today: Date,
  is_start_closed: Bool,
  is_end_closed: Bool,
  may_correct_late: Bool,
  why_locked: Text?,
}

export query one(user: User, zone: ServerZone, now: Now, db: State, id: Text) -> StayDetails {
  claim if succeeds and db.has_right_charges() {
    shows_right_total(result.stay, result.days, result.charges)
  }

  (saved, today) = (db.own_stay(user, id), db.today(zone, now))
  StayDetails {
    stay: shown(db, id, saved),
    days: saved.basis().days_through(today),
    charges: saved.monthly_charges(db.closed_through, today),
    job: jobs.shown(db, saved.job_id, db.job(saved.job_id)),
    today,
    is_start_closed: db.is_closed(saved.period.first_day),
    is_end_closed: saved.period.last_day is some(day) and db.is_closed(day),
    may_correct_late: state.may_correct_late(user),
    why_locked: db.why_locked(user, saved),
  }
}

// Whatever the clock says, the charges that are shown come to the price of the days that are shown.
spec fn shows_right_total(stay: Stay, days: Days, charges: [MonthlyCharge]) -> Bool {
  charges.sum(charge => charge.amount) == pricing.price(stay.rates, days)
}

fn shown(db: State, id: Str, saved: stay.Stay) -> Stay {
  machine = db.machine(saved.machine_id).details
  stay.Stay { machine_id, period, rates, is_deleted, .. } = saved
  Stay { id, machine_id, machine, period, rates, is_deleted }
}
