import server/access_test { Customer }
import server/scenarios { anonymous }
import server/two_worlds
import ../share/period { feb }
import ../share/records { JobDetails, MachineDetails }
import ./account { joined, signed_in }
import ./company { record }
import ./jobs
import ./machines { generator }
import ./main { play }
import ./moves
import ./people { invited }

// This fails if a user can see or change what's another's, or use what's only for staff. It finds
// each export by itself, so keep it when you replace the example. If the app is meant to share
// something, list that here.
test "each route keeps users apart" with scenarios {
  set_time_limit(5m)
  access_test.run(play, set_up_users, [
    :shared("/_calls/account/join"),
    :shared("/_calls/reset/*"),
    :shared("/_calls/machines/list"),
    :shared("/_calls/calendar/of_month"),
    :shared_input("/_calls/moves/take_machine", "machine_id"),  // Any job may take any machine.
  ])
}

// The test above lets a `:shared` route send anything. This one plays a scene twice, changing only
// a secret, and fails if any route then sends an outsider something different. Copy it for each
// thing that your app hides, such as a private title or a bid.
test "only staff can tell what a member's email address is" with scenarios {
  set_time_limit(5m)
  two_worlds.run(play, worlds => {
    (admin, (bo, _)) = (signed_in("admin"), invited("bo"))
    _ = worlds.secretly_either(
      owner: admin,
      outsiders: [bo, anonymous()],
      () => admin.post_call(Server.people.invite("Ann", "ann@example.com", :foreman)),
      () => admin.post_call(Server.people.invite("Ann", "amy@example.com", :foreman)),
    )
  })
}

// List what a lower role may use after `except`, so that a route that's added later is refused too.
const only_for_admins = """
  /_calls/people/* except /_calls/people/list /_calls/people/invite /_calls/people/withdraw
  /_calls/people/set_disabled
  """

// This is called for each of two users, on one server. If the test can't make an export work, it
// prints a line to add here, and a release waits for that.
fn set_up_users(name: Str) -> Customer {
  ((user, user_id), signed_out, admin) = (invited(name), joined("old-{name}"), signed_in("admin"))
  job = JobDetails { number: "J-{name}", name: "Job of {name}", foreman_ids: [user_id] }
  job_id = admin.send(Server.jobs.add(job))
  machine_id =
    admin.send(Server.machines.add(MachineDetails { ..generator(), tag: "GEN-{name.size}" }))
  first_stay = record(user, job_id, machine_id, feb(1))
  user.send(Server.moves.release(calls.Seen.of(first_stay), feb(5)))
  user.send(Server.moves.delete(calls.Seen.of(record(user, job_id, machine_id, feb(10)))))
  _ = record(user, job_id, machine_id, feb(20))

  expect signed_out.post("/_calls/sign_out", "").status() == 204
  ((clerk, _), (leaver, leaver_id)) =
    (invited("clerk-{name}", :accountant), invited("left-{name}", :accountant))
  Customer {
    people: [user],
    staff: [copy admin, copy clerk],  // They may see every user's data.
    staff_only: [
      "/_calls/people/*", "/_calls/months/*", "/_calls/machines/set_retired",
      "/_calls/jobs/set_finished", "/_calls/moves/reprice", "/_calls/machines/add",
      "/_calls/machines/update", "/_calls/jobs/add", "/_calls/jobs/update",
    ],
    refused: [(signed_out, "/_calls/account/my_name"), (clerk, only_for_admins)],
    leavers: [(leaver, admin.new_call(Server.people.set_disabled(leaver_id, true)))],
  }
}
