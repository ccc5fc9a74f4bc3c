// Data that earlier releases saved still opens, with the same statements.
import calls { Seen }
import test_tabs { css }
import server/scenarios
import ../share/period { dec, jan, nov }
import ../share/rates { Rates }
import ./helpers/company { Company, correct, record }
import ./helpers/older_stores {
  before_carrying_on, before_dated_rates, before_late_corrections, saved_company,
}
import ./helpers/screens { doubled_text, open_generators_form, schools_log }
import ./main { play_on }
import ./moves

with scenarios, test_tabs

// ## From before rates had dates

test "data from before rates had dates opens with the same statements" {
  play_on(before_dated_rates, () => {
    co = saved_company()
    statements = [nov(1), dec(1), jan(1)].map(day => co.statement(day))
    expect statements.map(it => it.status) == [:closed, :ready, :running]
    lines = statements.flat_map(it => it.lines)
    expect lines.map(it => (it.tag, it.period.first_day, it.charge.amount)) == [
      ("CMP-01", nov(25), 160),
      ("GEN-01", nov(20), 200),
      ("CMP-01", nov(25), 136.50),
      ("GEN-01", dec(1), 200),
      ("GEN-01", dec(10), 200),
      ("GEN-01", dec(20), 400),
      ("GEN-01", jan(8), 100),
    ]
  })
}

test "a saved stay keeps its rates until its first day is corrected" {
  play_on(before_dated_rates, () => {
    co = saved_company()
    stay = co.stay_from(dec(1))
    expect co.cost_of(stay) == 200
    longer = correct(co.ann, stay, dec(1), dec(3))
    expect co.cost_of(longer) == 300
    expect co.cost_of(correct(co.ann, longer, dec(2), dec(3))) == 400
  })
}

test "a saved stay keeps its rates until a change of rates covers it" {
  play_on(before_dated_rates, () => {
    co = saved_company()
    saved = [nov(20), dec(1), dec(10), dec(20), jan(8)].map(day => co.stay_from(day))
    tab = open_generators_form(co)
    tab.type("Tag", "GEN-99")
    tab.type("Name", "Big generator")
    tab.type("Kind", "other")
    tab.click("Save")
    expect tab.is_visible("GEN-99")
    expect saved.map(stay => co.cost_of(stay)) == [200, 200, 200, 400, 100]

    co.set_rates(Rates { day: 120, week: 420, month: 1200 }, since: dec(10))
    expect saved.map(stay => co.cost_of(stay)) == [200, 200, 240, 240, 120]
    expect schools_log(co)[..4] == [
      "cleo repriced GEN-99 (From Jan 8, 2027) at $120 a day · $420 a week · $1,200 a month",
      "cleo repriced GEN-99 (Dec 20 – Dec 21, 2026) at $120 a day · $420 a week · $1,200 a month",
      "cleo repriced GEN-99 (Dec 10 – Dec 11, 2026) at $120 a day · $420 a week · $1,200 a month",
      "cleo repriced GEN-99 at {doubled_text}",
    ]
  })
}

// ## From before late corrections

fn closed_lines(co: Company) -> List<Text> {
  ["2026-11", "2026-12"].flat_map(month => {
    tab = co.cleo.open_tab("/months/{month}")
    expect tab.is_visible("Closed by cleo on Jan 7, 2027.")
    tab.texts(css("tbody tr")).filter(row => row.contains("priced as"))
  })
}

const lines_as_closed: List<Text> = [
  "GEN-01 20 kW generator From Nov 3, 2026 28 days, priced as 1 month 28 $1,000.00 $0.00 $1,000.00",
  "GEN-01 20 kW generator From Nov 3, 2026 59 days, priced as 2 months + 3 days 31 $2,300.00 $1,000.00 $1,300.00",
]

test "data from before late corrections opens with the same statements" {
  play_on(before_late_corrections, () => {
    expect closed_lines(saved_company()) == lines_as_closed
  })
}

test "a saved stay that's released late gets a credit, and its statements stay as they were" {
  play_on(before_late_corrections, () => {
    co = saved_company()
    co.cleo.send(Server.moves.release(Seen.of(co.stay_from(nov(3))), nov(7), "Left on the 7th"))
    expect co.amounts_in(jan(1)) == [-1950]
    expect closed_lines(co) == lines_as_closed
  })
}

// ## From before stays were carried on

test "saved stays that follow one another remain apart" {
  play_on(before_carrying_on, () => {
    co = saved_company()
    expect [nov(2), nov(6)].map(day => co.cost_of(co.stay_from(day))) == [350, 300]
    expect co.amounts_in(nov(1)) == [350, 300]
  })
}

test "a taking carries on just the later of them" {
  play_on(before_carrying_on, () => {
    co = saved_company()
    expect record(co.ann, co.school, co.generator, nov(9), nov(12)).id == co.stay_from(nov(6)).id
    expect co.lines_in(nov(1)) == [(4, 350), (7, 350)]
  })
}
