// Only tags, job numbers and email addresses are unique, so no list may go by names alone.
import test_tabs { BrowserTab, css }
import server/scenarios
import ../share/period { feb }
import ../share/records { JobDetails, MachineDetails }
import ./helpers/company { generator, record }
import ./helpers/users { signed_in }
import ./jobs
import ./machines
import ./main { play }
import ./people

with scenarios, test_tabs

fn kinds_of(tab: BrowserTab, selector: Str) -> Int { Set.of(tab.texts(css(selector))).size }

test "two jobs, machines or people that share a name read differently in every list" {
  play(() => {
    admin = signed_in("admin")
    for n in 1..=2 {
      admin.send(Server.people.invite("Sam", "sam{n}@example.com", :foreman))
      job = admin.send(Server.jobs.add(JobDetails { number: "270{n}", name: "Depot" }))
      machine = admin.send(Server.machines.add(MachineDetails { ..generator(), tag: "GEN-0{n}" }))
      _ = record(admin, job, machine, feb(20))
    }

    tab = admin.open_tab("/")
    expect kinds_of(tab, "section > header") == 2
    tab.click(css("section:first-of-type > header button"))
    expect kinds_of(tab, "[role=option]") == 2
    for (address, selector, count) in [
      ("/machines", "tbody tr", 2),
      ("/calendar", ".name b", 2),
      ("/calendar", ".row > .badge", 2),
      ("/months/2027-02", "tbody tr:has(b)", 2),
      ("/people", ".list li", 3),
      ("/jobs", "tbody tr", 2),
    ] {
      tab.visit(address)
      expect kinds_of(tab, selector) == count
    }

    tab.click("Add a job")
    tab.type("Its foremen", "Sam")
    expect kinds_of(tab, "[role=option]") == 2
  })
}
