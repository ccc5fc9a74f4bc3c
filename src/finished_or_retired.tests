// The stays of a finished job or a retired machine are the accountant's to change.
import calls { Edit, Seen }
import tasks
import test_tabs { css }
import server/scenarios { wait }
import ../share/period { Period, dec }
import ./helpers/company { Company, close_month, correct, record, set_up_in_january }
import ./jobs
import ./machines
import ./main { play }
import ./moves

with scenarios, test_tabs

type Ending = job_finished | machine_retired

fn set_ended(co: Company, ending: Ending, is_ended: Bool) {
  match ending {
    :job_finished => co.cleo.send(Server.jobs.set_finished(co.school, is_ended))
    :machine_retired => co.cleo.send(Server.machines.set_retired(co.generator, is_ended))
  }
}

test "only an accountant changes a stay while its job is finished or its machine retired" {
  play(() => {
    (co, ending) = (set_up_in_january(), each(Ending.job_finished, :machine_retired))
    stay = record(co.ann, co.school, co.generator, dec(1), dec(1))
    set_ended(co, ending, true)
    expect correct(co.ann, stay, dec(1), dec(29)) fails e and e.kind is :forbidden
    expect co.ann.send(Server.moves.delete(Seen.of(stay))) fails e and e.kind is :forbidden
    expect co.cost_of(stay) == 100

    longer = correct(co.cleo, stay, dec(1), dec(3))
    expect co.cost_of(longer) == 300
    expect correct(co.cleo, longer, dec(1), none) fails e and e.kind is :invalid

    set_ended(co, ending, false)
    expect co.cost_of(correct(co.ann, longer, dec(1), dec(2))) == 200
  })
}

test "the foreman is told why, in place of the buttons" {
  play(() => {
    (co, ending) = (set_up_in_january(), each(Ending.job_finished, :machine_retired))
    address = "/stays/{record(co.ann, co.school, co.generator, dec(1), dec(1)).id}"
    (site, office) = (co.ann.open_tab(address), co.cleo.open_tab(address))
    set_ended(co, ending, true)
    wait(5s)
    reason = match ending {
      :job_finished => "School has been marked as finished"
      :machine_retired => "GEN-01 has been retired"
    }

    expect site.texts(css("main .alert"))
      == ["{reason}, so only an accountant can change this stay."]
    expect site.count(css("main header button")) == 0
    expect office.texts(css("main header button")) == ["Delete", "Correct the dates"]
    expect office.count(css("main .alert")) == 0

    set_ended(co, ending, false)
    wait(5s)
    expect site.texts(css("main header button")) == ["Delete", "Correct the dates"]
    expect site.count(css("main .alert")) == 0

    // A close leaves it to the accountant too.
    set_ended(co, ending, true)
    close_month(co.cleo, dec(1))
    wait(5s)
    expect site.texts(css("main .alert"))
      == ["{reason}, so only an accountant can change this stay."]
    expect site.count(css("main header button")) == 0
    expect office.texts(css("main header button")) == ["Delete", "Correct the dates"]
  })
}

test "if a correction races with finishing the job, it's saved first or not at all" {
  play(() => {
    simulate(only: [], () => {
      co = set_up_in_january()
      stay = record(co.ann, co.school, co.generator, dec(1), dec(1))
      change = Edit.of(stay.period, Period { first_day: dec(1), last_day: dec(29) })
      costs = tasks.map_index(2, i => {
        if i == 0 {
          set_ended(co, :job_finished, true)
        } else {
          _ = co.ann.post_call(Server.moves.correct(stay.id, change))
        }

        co.cost_of(stay)
      })

      expect co.cost_of(stay) == costs[0]
    })
  })
}
