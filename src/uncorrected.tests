// Data from before late corrections. uncorrected_store/ is the data folder that the last such
// release left after this scene, on January 7, 2027, in the company of company.tests:
// - Ann took the generator for the school as of November 3.
// - Cleo closed November and December.
// - The server ran on into January 8, so that it forgot the keys of the scene's calls.
import calls { Seen }
import test_tabs { css }
import server/scenarios
import ../share/period { jan, nov }
import ./helpers/company { Company }
import ./main { play_on }
import ./moves
import ./undated { saved_company }

with scenarios, test_tabs

const saved_files = embed "uncorrected_store/"

fn closed_lines(co: Company) -> List<Text> {
  ["2026-11", "2026-12"].flat_map(month => {
    tab = co.cleo.open_tab("/months/{month}")
    expect tab.is_visible("Closed by cleo on Jan 7, 2027.")
    tab.texts(css("tbody tr")).filter(row => row.contains("priced as"))
  })
}

const lines_as_closed: List<Text> = [
  "GEN-01 20 kW generator From Nov 3, 2026 28 days, priced as 1 month 28 $1,000.00 $0.00 $1,000.00",
  "GEN-01 20 kW generator From Nov 3, 2026 59 days, priced as 2 months + 3 days 31 $2,300.00 $1,000.00 $1,300.00",
]

test "data from before late corrections opens with the same statements" {
  play_on(saved_files, () => { expect closed_lines(saved_company()) == lines_as_closed })
}

test "a saved stay that's released late gets a credit, and its statements stay as they were" {
  play_on(saved_files, () => {
    co = saved_company()
    co.cleo.send(Server.moves.release(Seen.of(co.stay_from(nov(3))), nov(7), "Left on the 7th"))
    expect co.amounts_in(jan(1)) == [-1950]
    expect closed_lines(co) == lines_as_closed
  })
}
