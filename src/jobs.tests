import test_tabs { css }
import server/scenarios
import ../share/period { feb, mar }
import ./helpers/company { record, set_up }
import ./main { play }
import ./moves
import ./people

with scenarios

test "an accountant adds a job with a foreman, and then gives it another" with test_tabs {
  play(() => {
    co = set_up()
    tab = co.cleo.open_tab("/jobs")
    tab.click("Add a job")
    tab.type("Job number", "2701")
    tab.type("Name", "Depot")
    tab.type("Its foremen", "bo")
    tab.click(css("[role=option]", text: "bo (bo@example.com)"))
    tab.click("Add")
    expect tab.is_visible("School already has that number.")
    tab.type("Job number", "2703")
    tab.click("Add")
    expect co.bo.open_tab("/jobs").texts(css("tbody a")) == ["Bridge", "Depot"]
    expect co.ann.open_tab("/jobs").texts(css("tbody a")) == ["School"]

    tab.click("Depot")
    tab.click("Change")
    tab.type("Its foremen", "ann")
    tab.click(css("[role=option]", text: "ann (ann@example.com)"))
    tab.click("Save")
    expect tab.is_visible("Job 2703 · bo and ann")
  })
}

test "a foreman can't open another's job, or change their own" with test_tabs {
  play(() => {
    co = set_up()
    expect co.ann.open_tab("/jobs/{co.bridge}").is_visible("You aren't one of that job's foremen.")
    expect not co.ann.open_tab("/jobs/{co.school}").is_visible("Change")
    details = co.ann.send(Server.jobs.one(co.school)).details
    change = Edit.of(details, JobDetails { ..details, name: "Mine" })
    expect co.ann.send(Server.jobs.update(co.school, change)) fails e and e.kind is :forbidden
    expect co.ann.send(Server.jobs.add(details)) fails e and e.kind is :forbidden
  })
}

test "someone whose invitation is withdrawn leaves their jobs" {
  play(() => {
    cleo = set_up().cleo
    cleo.send(Server.people.invite("di", "di@example.com", :foreman))
    everyone = cleo.send(Server.people.list())
    di = everyone.first_where(person => person.name == "di") else panic("di was invited")
    depot = JobDetails { number: "2703", name: "Depot", foreman_ids: [di.id] }
    id = cleo.send(Server.jobs.add(depot))
    cleo.send(Server.people.withdraw(di.id))
    expect cleo.send(Server.jobs.one(id)).foremen.is_empty()
    expect cleo.send(Server.jobs.add(JobDetails { ..depot, number: "2704" })) fails e
      and e.message == "One of those foremen no longer has an account."
  })
}

test "a job is only finished once it has no machines, and then can't take one" with test_tabs {
  play(() => {
    co = set_up()
    stay = record(co.ann, co.school, co.generator, feb(20))
    tab = co.cleo.open_tab("/jobs/{co.school}")
    tab.click("Mark as finished")
    expect tab.has_text(css("body"), "School has to release GEN-01 first.")
    co.ann.send(Server.moves.release(calls.Seen.of(stay), feb(25)))
    expect co.ann.send(Server.jobs.set_finished(co.school, true)) fails e and e.kind is :forbidden
    tab.click("Mark as finished")
    expect record(co.ann, co.school, co.generator, mar(1)) fails e
      and e.message == "School has been marked as finished."

    tab.click("Jobs")
    expect tab.texts(css("tbody tr")) == ["Bridge 2702 bo Active", "School 2701 ann Finished"]
    tab.click("On site")
    expect tab.texts(css("h2")) == ["Bridge"]
  })
}

test "an accountant can tell two foremen with one name apart" with test_tabs {
  play(() => {
    cleo = set_up().cleo
    cleo.send(Server.people.invite("bo", "bo.junior@example.com", :foreman))
    tab = cleo.open_tab("/jobs")
    tab.click("Add a job")
    tab.type("Its foremen", "bo")
    expect tab.texts(css("[role=option]")) == ["bo (bo@example.com)", "bo (bo.junior@example.com)"]
  })
}
