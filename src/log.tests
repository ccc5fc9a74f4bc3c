import calls { Edit, Seen }
import test_tabs
import server/scenarios
import ../share/period { feb, jan }
import ./helpers/company { close_month, generator, record, set_up }
import ./helpers/screens { log_lines }
import ./main { play }
import ./moves

with scenarios, test_tabs

test "a job's log has every change to its stays, and no other job's" {
  play(() => {
    co = set_up()
    stay = record(co.ann, co.school, co.generator, feb(2))
    co.ann.send(Server.moves.release(Seen.of(stay), feb(9)))
    released = Period { first_day: feb(2), last_day: feb(9) }
    _ = co.cleo.send(Server.moves.correct(stay.id, Edit.of(released, Period {
      ..released,
      first_day: feb(1),
    })))

    co.set_rates(Rates { ..generator().rates, day: 120 }, since: feb(1))
    co.ann.send(
      Server.moves.delete(Seen.of(record(co.ann, co.school, co.compactor, feb(5), feb(5))))
    )
    _ = record(co.bo, co.bridge, co.compactor, feb(5))
    close_month(co.cleo, feb(1))

    tab = co.ann.open_tab("/jobs/{co.school}")
    tab.click("Log")
    expect log_lines(tab) == [
      "ann deleted a stay of CMP-01 (Feb 5, 2027)",
      "ann took CMP-01 (Feb 5, 2027)",
      "cleo repriced GEN-01 (Feb 1 – Feb 9, 2027) at $120 a day · $350 a week · $1,000 a month",
      "cleo corrected GEN-01: Feb 2 – Feb 9, 2027 → Feb 1 – Feb 9, 2027",
      "ann released GEN-01 as of Feb 9, 2027",
      "ann took GEN-01 (From Feb 2, 2027)",
    ]
    expect co.bo.send(Server.log.newest(co.school, none)) fails e and e.kind is :forbidden
  })
}

test "a long log comes a page at a time" {
  play(() => {
    co = set_up()
    for day in 1..=31 {
      _ = record(co.ann, co.school, co.generator, jan(day), jan(day))
    }

    tab = co.ann.open_tab("/jobs/{co.school}?tab=log")
    expect log_lines(tab).size == 30
    tab.click("Older")
    expect log_lines(tab) == ["ann took GEN-01 (Jan 1, 2027)"]
  })
}
