// Data from before rates had dates. undated_store/ is the data folder that the last such release
// left after this scene, on January 7, 2027, in the company of company.tests:
// - Ann recorded the school's stays that are listed below, and Cleo closed November.
// - Cleo then doubled the generator's rates, and moved just the stay of December 20 to them.
// - The server ran on into January 8, so that it forgot the keys of the scene's calls.
import test_tabs
import server/scenarios { move_clock }
import ../share/period { dec, jan, nov }
import ../share/rates { Rates }
import ./helpers/company { Company, correct }
import ./helpers/screens { doubled_text, open_generators_form, schools_log }
import ./helpers/users { signed_in }
import ./jobs
import ./machines
import ./main { play_on }

with scenarios

const saved_files = embed "undated_store/"

pub fn play_undated(scene: fn()) { play_on(saved_files, scene) }

// The company in a saved data folder, on January 8, 2027.
pub fn saved_company() -> Company {
  move_clock(-24h * 52 + 7h)
  cleo = signed_in("cleo")
  (all_jobs, fleet) = (cleo.send(Server.jobs.list()), cleo.send(Server.machines.list()).machines)
  Company {
    cleo,
    ann: signed_in("ann"),
    bo: signed_in("bo"),
    school: all_jobs[0].id,
    bridge: all_jobs[1].id,
    generator: fleet[1].id,
    compactor: fleet[0].id,
  }
}

test "data from before rates had dates opens with the same statements" {
  play_undated(() => {
    co = saved_company()
    statements = [nov(1), dec(1), jan(1)].map(day => co.statement(day))
    expect statements.map(it => it.status) == [:closed, :ready, :running]
    lines = statements.flat_map(it => it.lines)
    expect lines.map(it => (it.tag, it.period.first_day, it.charge.amount)) == [
      ("CMP-01", nov(25), 160),
      ("GEN-01", nov(20), 200),
      ("CMP-01", nov(25), 136.50),
      ("GEN-01", dec(1), 200),
      ("GEN-01", dec(10), 200),
      ("GEN-01", dec(20), 400),
      ("GEN-01", jan(8), 100),
    ]
  })
}

test "a saved stay keeps its rates until its first day is corrected" {
  play_undated(() => {
    co = saved_company()
    stay = co.stay_from(dec(1))
    expect co.cost_of(stay) == 200
    longer = correct(co.ann, stay, dec(1), dec(3))
    expect co.cost_of(longer) == 300
    expect co.cost_of(correct(co.ann, longer, dec(2), dec(3))) == 400
  })
}

test "a saved stay keeps its rates until a change of rates covers it" with test_tabs {
  play_undated(() => {
    co = saved_company()
    saved = [nov(20), dec(1), dec(10), dec(20), jan(8)].map(day => co.stay_from(day))
    tab = open_generators_form(co)
    tab.type("Tag", "GEN-99")
    tab.type("Name", "Big generator")
    tab.type("Kind", "other")
    tab.click("Save")
    expect tab.is_visible("GEN-99")
    expect saved.map(stay => co.cost_of(stay)) == [200, 200, 200, 400, 100]

    co.set_rates(Rates { day: 120, week: 420, month: 1200 }, since: dec(10))
    expect saved.map(stay => co.cost_of(stay)) == [200, 200, 240, 240, 120]
    expect schools_log(co)[..4] == [
      "cleo repriced GEN-99 (From Jan 8, 2027) at $120 a day · $420 a week · $1,200 a month",
      "cleo repriced GEN-99 (Dec 20 – Dec 21, 2026) at $120 a day · $420 a week · $1,200 a month",
      "cleo repriced GEN-99 (Dec 10 – Dec 11, 2026) at $120 a day · $420 a week · $1,200 a month",
      "cleo repriced GEN-99 at {doubled_text}",
    ]
  })
}
