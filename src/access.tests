import calls { Edit, Seen }
import server/access_test { Customer }
import server/scenarios { TestClient, anonymous }
import server/two_worlds
import ../share/period { Period, feb }
import ../share/records { JobDetails, MachineDetails }
import ./account { joined, signed_in }
import ./company { close_month, record, set_up }
import ./jobs
import ./machines { generator }
import ./main { play }
import ./months { Review }
import ./moves
import ./people { invited }

// This fails if a foreman can see or change another job's data, or use what's only for accountants.
// It finds each export by itself. The fleet, and where each machine has been, are for everyone.
test "each route keeps users apart" with scenarios {
  set_time_limit(5m)
  access_test.run(play, set_up_users, [
    :shared("/_calls/account/join"),
    :shared("/_calls/reset/*"),
    :shared("/_calls/machines/list"),
    :shared("/_calls/calendar/of_month"),
    :shared_input("/_calls/moves/take_machine", "machine_id"),  // Any job may take any machine.
  ])
}

// The test above lets a `:shared` route send anything. This one plays a scene twice, changing only
// a secret, and fails if any route then sends an outsider something different.
test "only staff can tell what a member's email address is" with scenarios {
  set_time_limit(5m)
  two_worlds.run(play, worlds => {
    (admin, (bo, _)) = (signed_in("admin"), invited("bo"))
    try_to_close([copy bo, anonymous()])
    _ = worlds.secretly_either(
      owner: admin,
      outsiders: [bo, anonymous()],
      () => admin.post_call(Server.people.invite("Ann", "ann@example.com", :foreman)),
      () => admin.post_call(Server.people.invite("Ann", "amy@example.com", :foreman)),
    )
  })
}

test "a foreman can't tell which of another job's stays was repriced" with scenarios {
  set_time_limit(5m)
  two_worlds.run(play, worlds => {
    co = set_up()
    one = record(co.ann, co.school, co.generator, feb(1), feb(2))
    other = record(co.ann, co.school, co.generator, feb(27))
    var dearer = generator()
    dearer.rates.day = 120
    _ = co.cleo.send(Server.machines.update(co.generator, Edit.of(generator(), dearer)))
    try_to_close([copy co.bo, anonymous()])
    _ = worlds.secretly_either(
      owner: co.cleo,
      outsiders: [copy co.bo, anonymous()],
      () => co.cleo.post_call(Server.moves.reprice(one.id, Seen.of(dearer.rates))),
      () => co.cleo.post_call(Server.moves.reprice(other.id, Seen.of(dearer.rates))),
    )

    // Each of these refusals describes one of those stays, and the test can't make up such dates.
    for day in [feb(2), feb(28)] {
      expect record(co.bo, co.bridge, co.generator, day, day) fails e
        and e.message.contains("School")
    }

    close_month(co.cleo, feb(1))  // so that the saved charges differ too
  })
}

// Those two tests can't make up this call by themselves.
fn try_to_close(outsiders: [TestClient]) {
  review = Review { month: feb(1).year_month(), jobs: [], stays: [] }
  for outsider in outsiders {
    expect outsider.send(Server.months.close(Seen.of(review))) fails _
  }
}

// List what a lower role may use after `except`, so that a route that's added later is refused too.
const only_for_admins = """
  /_calls/people/* except /_calls/people/list /_calls/people/invite /_calls/people/withdraw
  /_calls/people/set_disabled
  """

// This is called for each of two users, on one server. If the test can't make an export work, it
// prints a line to add here, and a release waits for that.
fn set_up_users(name: Str) -> Customer {
  ((newcomer, user_id), signed_out, admin) =
    (invited(name), joined("old-{name}"), signed_in("admin"))
  expect signed_out.post("/_calls/sign_out", "").status() == 204
  ((clerk, _), (leaver, leaver_id)) =
    (invited("clerk-{name}", :accountant), invited("left-{name}", :accountant))
  change = Server.account.change_password("a-password", "a-password")
  user = newcomer.with_login(newcomer.post_call(change))
  job = JobDetails { number: "J-{name}", name: "Job of {name}", foreman_ids: [user_id, leaver_id] }
  job_id = admin.send(Server.jobs.add(job))
  _ = admin.send(Server.jobs.update(job_id, Edit.of(job, job)))
  machine = MachineDetails { ..generator(), tag: "GEN-{name.size}" }
  make_each_move(user, job_id, admin.send(Server.machines.add(machine)))

  Customer {
    people: [user],
    staff: [copy admin, copy clerk],  // They may see every user's data.
    staff_only: [
      "/_calls/people/*", "/_calls/months/*", "/_calls/machines/set_retired",
      "/_calls/jobs/set_finished", "/_calls/moves/reprice", "/_calls/machines/add",
      "/_calls/machines/update", "/_calls/jobs/add", "/_calls/jobs/update",
    ],
    refused: [(signed_out, "/_calls/account/my_name"), (clerk, only_for_admins)],
    leavers: [(leaver, admin.new_call(Server.people.set_disabled(leaver_id, true)))],
  }
}

fn make_each_move(foreman: TestClient, job_id: Text, machine_id: Text) {
  foreman.send(Server.moves.release(Seen.of(record(foreman, job_id, machine_id, feb(1))), feb(5)))
  foreman.send(Server.moves.delete(Seen.of(record(foreman, job_id, machine_id, feb(10)))))
  stay = record(foreman, job_id, machine_id, feb(20))
  _ = foreman.send(Server.moves.correct(stay.id, Edit.of(stay.period, Period {
    first_day: feb(21),
  })))
}
