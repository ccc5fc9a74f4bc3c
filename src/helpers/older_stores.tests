// Data folders that earlier releases left, for `play_on`. Each is from a scene on January 7, 2027,
// in the company of company.tests. The server then ran on into January 8, so that it forgot the
// keys of the scene's calls. Today's code can't write them again, so leave their bytes as they are.
import server/scenarios { move_clock }
import ../jobs
import ../machines
import ./company { Company }
import ./users { signed_in }

// Ann recorded the school's stays that older_data.tests lists, and Cleo closed November. Cleo then
// doubled the generator's rates, and moved just the stay of December 20 to them.
pub const before_dated_rates = embed "older_stores/before_dated_rates/"

// Ann took the generator for the school as of November 3, and Cleo closed November and December.
pub const before_late_corrections = embed "older_stores/before_late_corrections/"

// Ann recorded the generator for the school from November 2 to 5, and from November 6 to 8.
pub const before_carrying_on = embed "older_stores/before_carrying_on/"

// The company in a saved data folder, on January 8, 2027.
pub fn saved_company() -> Company {
  move_clock(-24h * 52 + 7h)
  cleo = signed_in("cleo")
  (all_jobs, fleet) = (cleo.send(Server.jobs.list()), cleo.send(Server.machines.list()).machines)
  Company {
    cleo,
    ann: signed_in("ann"),
    bo: signed_in("bo"),
    school: all_jobs[0].id,
    bridge: all_jobs[1].id,
    generator: fleet[1].id,
    compactor: fleet[0].id,
  }
}
