// Data from before stays were carried on. unjoined_store/ is the data folder that the last such
// release left after this scene, on January 7, 2027, in the company of company.tests:
// - Ann recorded the generator for the school from November 2 to 5, and from November 6 to 8.
// - The server ran on into January 8, so that it forgot the keys of the scene's calls.
import server/scenarios
import ../share/period { nov }
import ./helpers/company { record }
import ./main { play_on }
import ./undated { saved_company }

with scenarios

const saved_files = embed "unjoined_store/"

test "saved stays that follow one another remain apart" {
  play_on(saved_files, () => {
    co = saved_company()
    expect [nov(2), nov(6)].map(day => co.cost_of(co.stay_from(day))) == [350, 300]
    expect co.amounts_in(nov(1)) == [350, 300]
  })
}

test "a taking carries on just the later of them" {
  play_on(saved_files, () => {
    co = saved_company()
    expect record(co.ann, co.school, co.generator, nov(9), nov(12)).id == co.stay_from(nov(6)).id
    expect co.lines_in(nov(1)) == [(4, 350), (7, 350)]
  })
}
