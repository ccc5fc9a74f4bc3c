// These tests break each rule in rules.stet on purpose. The mutations never do, so nothing else
// would notice if a rule were weakened or removed.
import ../share/period { Period, feb, jan, mar }
import ./stay { Charge }

const usual_rates = Rates { day: 100, week: 300, month: 900 }

fn a_machine() -> Machine {
  Machine { details: MachineDetails { tag: "GEN-01", name: "Generator", rates: usual_rates } }
}

fn job_of(foreman_id: Text) -> Job {
  Job { details: JobDetails { number: "J-{foreman_id}", name: "A job", foreman_ids: [foreman_id] } }
}

fn stay_at(job_id: Text, first_day: Date, last_day: Date?) -> Stay {
  Stay {
    machine_id: "generator",
    job_id,
    period: Period { first_day, last_day },
    rates: usual_rates,
  }
}

const by_cleo = Closing { user_id: "cleo", at: Moment.epoch() }

// January is closed, and has charged for the first week of the school's stay.
fn starting_state() -> State {
  var db = State {}
  db.machines.insert("generator", a_machine())
  db.jobs.insert("school", job_of("ann"))
  db.jobs.insert("bridge", job_of("bo"))
  db.stays.insert("first", stay_at("school", jan(25), feb(10)))
  db.log_entries.insert(("school", "1"), LogEntry {
    user_id: "ann",
    at: Moment.epoch(),
    machine_id: "generator",
    event: :released(feb(10)),
  })

  db.close_through(jan(31), by_cleo) catch _ { panic("January was open") }
  db
}

// Returns the name of the rule that this edit breaks, or "" if it's allowed. Cleo is the
// accountant.
fn broken_by(user_id: Str, make_edit: fn(edit State)) -> Text {
  broken_from(starting_state(), user_id, make_edit)
}

fn broken_from(before: State, user_id: Str, make_edit: fn(edit State)) -> Text {
  role = if user_id == "cleo" { Role.accountant } else { Role.foreman }
  var after = copy before, tx = saved_state.fake_tx(user_id, Moment.epoch(), role.rank())
  make_edit(edit after)
  saved_state.run_rules(before, after, edit tx)
  if tx.broken_rule is some(rule) { "{rule.text()}" } else { "" }
}

test "only an accountant sets someone else's name" {
  expect broken_by(each("ann", "cleo"), db => db.names.put("ann", "Ann")) == ""
  expect broken_by("bo", db => db.names.put("ann", "Ann")).contains("someone else's name")
}

test "only an accountant manages machines" {
  var cheaper = a_machine()
  cheaper.set_rates(mar(1), Rates { ..usual_rates, day: 1 })
  expect broken_by("cleo", db => db.machines.put("generator", cheaper)) == ""
  expect broken_by("ann", db => db.machines.put("generator", cheaper)).contains("manages machines")
}

test "a foreman can't put themselves on a job" {
  var taken_over = job_of("bo")
  taken_over.details.foreman_ids.push("ann")
  expect broken_by("cleo", db => db.jobs.put("bridge", taken_over)) == ""
  expect broken_by("ann", db => db.jobs.put("bridge", taken_over)).contains("and jobs")
}

test "not even an accountant removes a machine or a job" {
  expect broken_by("cleo", db => db.machines.remove("generator")).contains("never removed")
  expect broken_by("cleo", db => db.jobs.remove("school")).contains("never removed")
}

test "a foreman only records their own jobs' moves" {
  later = stay_at("school", feb(20), none)
  expect broken_by(each("ann", "cleo"), db => db.stays.put("new", later)) == ""
  expect broken_by("bo", db => db.stays.put("new", later)).contains("their own jobs")
  extended = broken_by("bo", db => {
    _ = db.stays.update("first", stay => { stay.period.last_day = none })
  })

  expect extended.contains("their own jobs")
}

test "a foreman can't give a stay to another job, or take one from it" {
  broken = broken_by(each("ann", "bo"), db => {
    _ = db.stays.update("first", stay => { stay.job_id = "bridge" })
  })

  expect broken.contains("their own jobs")
}

test "a machine is charged to only one job on any day" {
  expect broken_by("bo", db => db.stays.put("new", stay_at("bridge", feb(11), none))) == ""
  expect broken_by("bo", db => db.stays.put("new", stay_at("bridge", feb(10), none)))
    .contains("only one job")
}

fn broken_by_editing(make_edit: fn(edit Stay)) -> Text {
  broken_by("cleo", db => { _ = db.stays.update("first", stay => make_edit(edit stay)) })
}

fn change_a_closed_move(edit db: State) {
  match each(0..4) {
    0 => db.stays.put("new", stay_at("school", jan(2), jan(3)))
    1 => db.stays.remove("first")
    2 => {
      _ = db.stays.update("first", stay => { stay.period.first_day = jan(26) })
    }
    else => {
      _ = db.stays.update("first", stay => { stay.period.last_day = jan(31) })
    }
  }
}

test "no foreman adds, changes or deletes a move in a closed month, even with a reason" {
  broken = broken_by("ann", db => {
    change_a_closed_move(edit db)
    db.reason_to_log = each(none, some("A slip"))
  })

  expect broken.contains("no move in a closed month")
}

test "an accountant doesn't without a reason" {
  expect broken_by_editing(stay => { stay.period.last_day = feb(1) }) == ""
  for broken in [
    broken_by("cleo", change_a_closed_move),
    broken_by_editing(stay => { stay.job_id = "bridge" }),
    broken_by_editing(stay => { stay.rates.month = 800 }),
  ] {
    expect broken.contains("the log has the reason")
  }
}

// The school's stay really ended on January 26.
fn release_late(edit db: State) {
  db.reason_to_log = "A slip"
  _ = db.stays.update("first", stay => {
    stay.kept_bases = stay.closed_bases()
    (stay.period.last_day, stay.late_reason) = (jan(26), "A slip")
  })
}

test "a closed statement keeps its lines" {
  expect broken_by("cleo", release_late) == ""
  broken = broken_by("cleo", db => {
    release_late(edit db)
    _ = db.stays.update("first", stay => {
      match each(0..3) {
        0 => stay.kept_bases.clear()
        1 => stay.kept_bases[0].period.last_day = none
        else => stay.job_id = "bridge"
      }
    })
  })

  expect broken.contains("keeps its lines")
}

test "a deleted stay can't be changed again" {
  var before = starting_state()
  release_late(edit before)
  _ = before.stays.update("first", stay => { stay.is_deleted = true })
  expect broken_from(before, "cleo", close_february) == ""
  broken = broken_from(before, "cleo", db => {
    db.reason_to_log = "A slip"
    _ = db.stays.update("first", stay => {
      if each(true, false) { stay.is_deleted = false } else { stay.period.last_day = jan(27) }
    })
  })

  expect broken.contains("can't be changed again")
}

test "a close can't leave out a late correction" {
  var before = starting_state()
  release_late(edit before)
  expect broken_from(before, "cleo", close_february) == ""
  expect broken_from(before, "cleo", db => { db.closed_through = feb(28) }).contains("add up")
}

test "a charge is only made by a close, and never changes" {
  expect broken_by_editing(stay => { stay.charges[0].through = jan(30) }).contains("never changes")
  expect broken_by_editing(stay => stay.charges.push(Charge { through: feb(28), amount: 0 }))
    .contains("never changes")
}

fn close_february(edit db: State) {
  db.close_through(feb(28), by_cleo) catch _ { panic("February was open") }
}

test "only an accountant closes a month, and nobody reopens one" {
  expect broken_by("cleo", close_february) == ""
  expect broken_by("ann", close_february).contains("only an accountant closes")
  expect broken_by("cleo", db => { db.closed_through = each(none, some(jan(1))) })
    .contains("nobody reopens")
}

test "a close can't put its charge in another month" {
  broken = broken_by("cleo", db => {
    close_february(edit db)
    _ = db.stays.update("first", stay => { stay.charges[1].through = each(jan(31), mar(31)) })
  })

  expect broken.contains("only made by a close")
}

test "a close can't bring in a move of its own" {
  broken = broken_by("cleo", db => {
    db.stays.put("new", stay_at("bridge", feb(20), none))
    close_february(edit db)
  })

  expect broken.contains("no move in a closed month")
}

test "the record of who closed a month never changes" {
  by_ann = Closing { ..by_cleo, user_id: "ann" }
  expect broken_by("cleo", db => db.closings.put(jan(31), by_ann)).contains("nobody reopens")
  expect broken_by("cleo", db => db.closings.remove(jan(31))).contains("nobody reopens")
}

test "a close can't leave out a stay" {
  expect broken_by("cleo", db => { db.closed_through = feb(28) }).contains("add up")
}

// The charges still add up after each of these. A start checks the same of another release's rows.
test "a close can't skip a month, or stop partway through one" {
  last_day = each(mar(31), feb(20))
  broken = broken_by("cleo", db => {
    db.closed_through = last_day
    _ = db.stays.update("first", stay => stay.charges.push(Charge {
      through: last_day,
      amount: 600,
    }))
  })

  expect broken.contains("in its own month")
}

test "a foreman can't choose a stay's rates" {
  var cheap = stay_at("school", feb(20), none)
  cheap.rates.day = 1
  expect broken_by("ann", db => db.stays.put("new", cheap)).contains("a stay's rates")
}

const dearer = Rates { ..usual_rates, day: 120 }

// The school also has a stay from February 20, and the generator's rates go up on that day.
fn raise_rates(edit db: State, stays_rates: Rates) {
  db.stays.put("later", Stay { ..stay_at("school", feb(20), none), rates: stays_rates })
  _ = db.machines.update("generator", machine => machine.set_rates(feb(20), dearer))
}

test "not even an accountant gives a stay other rates than its first day's" {
  expect broken_by("cleo", db => raise_rates(edit db, dearer)) == ""
  expect broken_by("cleo", db => raise_rates(edit db, usual_rates)).contains("by its first day")
  too_early = Stay { ..stay_at("school", feb(19), feb(19)), rates: dearer }
  broken = broken_by("cleo", db => {
    raise_rates(edit db, dearer)
    db.stays.put("new", too_early)
  })

  expect broken.contains("by its first day")
}

test "a change of rates can't leave out a stay that it covers" {
  broken = broken_by("cleo", db => {
    _ = db.machines.update("generator", machine => machine.set_rates(jan(25), dearer))
  })

  expect broken.contains("by its first day")
}

test "the log is never rewritten" {
  expect broken_by("cleo", db => db.log_entries.remove(("school", "1"))).contains("the log")
}

test "nothing runs up charges on a retired machine or a finished job" {
  is_retiring = each(true, false)
  broken = broken_by("cleo", db => {
    db.stays.put("new", stay_at("school", feb(20), none))
    db.machines.put("generator", Machine { ..a_machine(), is_retired: is_retiring })
    db.jobs.put("school", Job { ..job_of("ann"), is_finished: not is_retiring })
  })

  expect broken.contains("runs up charges")
}

test "a foreman can't change a finished job's or a retired machine's stays" {
  is_retired = each(true, false)
  var before = starting_state()
  before.stays.put("later", stay_at("school", feb(20), feb(21)))
  before.machines.put("generator", Machine { ..a_machine(), is_retired })
  before.jobs.put("school", Job { ..job_of("ann"), is_finished: not is_retired })

  (user_id, id, wanted) =
    (each("ann", "cleo"), each("later", "new"), stay_at("school", feb(25), feb(26)))
  for broken in [
    broken_from(before, user_id, db => db.stays.put(id, wanted)),
    broken_from(before, user_id, db => db.stays.remove("later")),
  ] {
    expect if user_id == "ann" { broken.contains("a finished job's") } else { broken == "" }
  }
}
