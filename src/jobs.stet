// The jobs, and who their foremen are.
import calls { Edit }
import unicode
import server/backend { Staff, Tx, User }
import ../share/records { JobDetails }
import ./account
import ./state { State }

pub data Job { key id: Text, details: JobDetails, foremen: List<Text>, is_finished: Bool }

export query list(user: User, db: State) -> List<Job> {
  db.own_jobs(user).map(((id, job)) => shown(db, id, job))
}

export query one(user: User, db: State, id: Text) -> Job { shown(db, id, db.own_job(user, id)) }

pub fn shown(db: State, id: Str, saved: state.Job) -> Job {
  Job { id, details: saved.details, foremen: foremen_of(db, saved), is_finished: saved.is_finished }
}

pub fn foremen_of(db: State, job: state.Job) -> List<Text> {
  job.details.foreman_ids.map(user_id => account.name_of(db, user_id))
}

export mutation add(_: Staff, edit db: State, edit tx: Tx, details: JobDetails) -> Text {
  id = tx.new_id()
  check_details(db, id, details)
  db.jobs.insert(id, state.Job { details })
  id
}

export mutation update(_: Staff, edit db: State, id: Text, change: Edit<JobDetails>) -> JobDetails {
  var job = db.job(id)
  job.details = change.over(job.details)
  check_details(db, id, job.details)
  db.jobs.put(id, job)
  job.details
}

export mutation set_finished(_: Staff, edit db: State, id: Text, is_finished: Bool) {
  job = db.job(id)
  held = db.unreleased().filter(stay => stay.job_id == id)
  if is_finished and not held.is_empty() {
    tags = held.map(stay => db.machine(stay.machine_id).details.tag).sorted()
    fail calls.invalid("{job.details.name} has to release {tags.join(", ")} first.")
  }

  db.jobs.put(id, state.Job { ..job, is_finished })
}

fn check_details(db: State, id: Str, details: JobDetails) {
  if not details.foreman_ids.all(user_id => db.names.has(user_id)) {
    fail calls.invalid("One of those foremen no longer has an account.")
  }

  if Set.of(details.foreman_ids).size < details.foreman_ids.size {
    fail calls.invalid("One of those foremen is listed twice.")
  }

  (owner_id, owner) = db.jobs.find(it => it.number, unicode.name_key(details.number)) else return
  if owner_id != id {
    fail calls.invalid("{owner.details.name} already has that number.", field: "number")
  }
}

pub fn remove_foreman(edit db: State, user_id: Str) {
  for id in db.jobs.all().keys() {
    var job = db.job(id)
    if not job.details.foreman_ids.has(user_id) { continue }
    job.details.foreman_ids.retain(other => other != user_id)
    db.jobs.put(id, job)
  }
}
