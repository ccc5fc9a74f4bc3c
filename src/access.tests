import calls { Edit, Seen }
import server/access_test { Customer }
import server/scenarios { Reply, TestClient, anonymous }
import server/two_worlds
import ../share/period { Period, dec, feb, nov }
import ../share/records { JobDetails, MachineDetails }
import ./account
import ./helpers/company { close_month, correct, generator, record, with_forgotten_release }
import ./helpers/older_stores { before_dated_rates, saved_company }
import ./helpers/users { invited, signed_in }
import ./jobs
import ./machines
import ./main { play, play_on }
import ./months { Review }
import ./moves { StayDates }
import ./people

// This fails if a foreman can see or change another job's data, or use what's only for accountants.
// It finds each export by itself. The fleet, and where each machine has been, are for everyone.
test "each route keeps users apart" with scenarios {
  set_time_limit(5m)
  access_test.run(play, set_up_users, [
    :shared("/_calls/account/join"),
    :shared("/_calls/reset/*"),
    :shared("/_calls/machines/list"),
    :shared("/_calls/calendar/of_month"),
    :shared("/_calls/moves/late_through"),
    :shared_input("/_calls/moves/take_machine", "machine_id"),  // Any job may take any machine.
    :shared_input("/_calls/moves/ended_stays", "machine_id"),
  ])
}

// The test above lets a `:shared` route send anything. This one plays a scene twice, changing only
// a secret, and fails if any route then sends an outsider something different.
test "only staff can tell what a member's email address is" with scenarios {
  set_time_limit(5m)
  two_worlds.run(play, worlds => {
    (admin, (bo, _)) = (signed_in("admin"), invited("bo"))
    try_to_close([copy bo, anonymous()])
    _ = worlds.secretly_either(
      owner: admin,
      outsiders: [bo, anonymous()],
      () => admin.post_call(Server.people.invite("Ann", "ann@example.com", :foreman)),
      () => admin.post_call(Server.people.invite("Ann", "amy@example.com", :foreman)),
    )
  })
}

fn play_before_dated_rates(scene: fn()) { play_on(before_dated_rates, scene) }

// Any other stay's rates follow from its first day and its machine's, which every foreman sees.
test "a foreman can't tell which of another job's older stays was repriced" with scenarios {
  set_time_limit(5m)
  two_worlds.run(play_before_dated_rates, worlds => {
    co = saved_company()
    (one, other) = (co.stay_from(dec(1)), co.stay_from(dec(10)))
    try_to_close([copy co.bo, anonymous()])
    _ = invited("di")  // so that the test learns how a password is set
    _ = worlds.secretly_either(
      owner: co.cleo,
      outsiders: [copy co.bo, anonymous()],
      () => move_and_put_back(co.cleo, one),
      () => move_and_put_back(co.cleo, other),
    )

    // Each of these refusals describes one of those stays, and the test can't make up such dates.
    for day in [dec(2), dec(11)] {
      expect record(co.bo, co.bridge, co.generator, day, day) fails e
        and e.message.contains("School")
    }

    // Nor does it try every job with every machine.
    expect co.bo.send(Server.moves.ended_stays(co.school, co.generator)) fails _
    expect co.bo.send(Server.moves.ended_stays(co.bridge, co.generator)).stays.is_empty()

    close_month(co.cleo, dec(1))  // so that the saved charges differ too
  })
}

test "a foreman can't tell the reason for another job's late correction" with scenarios {
  set_time_limit(5m)
  two_worlds.run(play, worlds => {
    (co, stay) = with_forgotten_release()
    try_to_close([copy co.bo, anonymous()])
    _ = worlds.secretly_either(
      owner: co.cleo,
      outsiders: [copy co.bo, anonymous()],
      () => co.cleo.post_call(Server.moves.release(Seen.of(stay), nov(7), "Left on the 7th")),
      () => co.cleo.post_call(Server.moves.release(Seen.of(stay), nov(7), "Gone by the 8th")),
    )

    close_month(co.cleo, dec(1))  // so that a saved charge has the reason too
  })
}

// This leaves a stay with the same dates, and with its first day's rates.
fn move_and_put_back(person: TestClient, stay: StayDates) -> Reply {
  moved = correct(person, stay, dec(15), dec(15))
  person.post_call(Server.moves.correct(stay.id, Edit.of(moved.period, stay.period)))
}

// Those two tests can't make up this call by themselves.
fn try_to_close(outsiders: [TestClient]) {
  review = Review { month: feb(1).year_month(), jobs: [], stays: [] }
  for outsider in outsiders {
    expect outsider.send(Server.months.close(Seen.of(review))) fails _
  }
}

// List what a lower role may use after `except`, so that a route that's added later is refused too.
const only_for_admins = """
  /_calls/people/* except /_calls/people/list /_calls/people/invite /_calls/people/withdraw
  /_calls/people/set_disabled
  """

// This is called for each of two users, on one server. If the test can't make an export work, it
// prints a line to add here, and a release waits for that.
fn set_up_users(name: Str) -> Customer {
  ((newcomer, user_id), signed_out, admin) =
    (invited(name), invited("old-{name}").0, signed_in("admin"))
  expect signed_out.post("/_calls/sign_out", "").status() == 204
  ((clerk, _), (leaver, leaver_id)) =
    (invited("clerk-{name}", :accountant), invited("left-{name}", :accountant))
  change = Server.account.change_password("a-password", "a-password")
  user = newcomer.with_login(newcomer.post_call(change))
  job = JobDetails { number: "J-{name}", name: "Job of {name}", foreman_ids: [user_id, leaver_id] }
  job_id = admin.send(Server.jobs.add(job))
  _ = admin.send(Server.jobs.update(job_id, Edit.of(job, job)))
  machine = MachineDetails { ..generator(), tag: "GEN-{name.size}" }
  make_each_move(user, job_id, admin.send(Server.machines.add(machine)))

  Customer {
    people: [user],
    staff: [copy admin, copy clerk],  // They may see every user's data.
    staff_only: [
      "/_calls/people/*", "/_calls/months/*", "/_calls/machines/set_retired",
      "/_calls/jobs/set_finished", "/_calls/machines/add",
      "/_calls/machines/update", "/_calls/jobs/add", "/_calls/jobs/update",
    ],
    refused: [(signed_out, "/_calls/account/my_name"), (clerk, only_for_admins)],
    leavers: [(leaver, admin.new_call(Server.people.set_disabled(leaver_id, true)))],
  }
}

fn make_each_move(foreman: TestClient, job_id: Text, machine_id: Text) {
  foreman.send(Server.moves.release(Seen.of(record(foreman, job_id, machine_id, feb(1))), feb(5)))
  foreman.send(Server.moves.delete(Seen.of(record(foreman, job_id, machine_id, feb(10)))))
  stay = record(foreman, job_id, machine_id, feb(20))
  _ = foreman.send(Server.moves.correct(stay.id, Edit.of(stay.period, Period {
    first_day: feb(21),
  })))
}
