// Which job has had which machine when. Every foreman may see this, so it has no charges in it.
import server/backend { User }
import ../share/period { Period }
import ./jobs
import ./state { State, Whereabouts }

pub data Booking {
  key stay_id: Text,
  job_number: Text,
  job_name: Text,
  foremen: List<Text>,
  period: Period,
  may_open: Bool,
}

pub fn shown(db: State, user: User, found: Whereabouts) -> Booking {
  job = db.job(found.job_id)
  Booking {
    stay_id: found.stay_id,
    job_number: job.details.number,
    job_name: job.details.name,
    foremen: jobs.foremen_of(db, job),
    period: found.period,
    may_open: state.may_work_on(user, job),
  }
}

// Groups stays by their machine's id, with the earliest first.
pub fn by_machine(db: State, user: User, stays: [Whereabouts]) -> Map<Text, List<Booking>> {
  var groups = Map<Text, List<Booking>>()
  for found in stays.sorted_by(it => it.period.first_day) {
    groups.get_or_insert(found.machine_id, []).push(shown(db, user, found))
  }

  groups
}
