// The stays of a finished job or a retired machine are the accountant's to change.
import calls { Seen }
import server/scenarios
import ../share/period { dec }
import ./company { Company, correct, record, set_up_in_january }
import ./jobs
import ./machines
import ./main { play }
import ./moves

with scenarios

type Ending = job_finished | machine_retired

fn set_ended(co: Company, ending: Ending, is_ended: Bool) {
  match ending {
    :job_finished => co.cleo.send(Server.jobs.set_finished(co.school, is_ended))
    :machine_retired => co.cleo.send(Server.machines.set_retired(co.generator, is_ended))
  }
}

test "only an accountant changes a stay while its job is finished or its machine retired" {
  play(() => {
    (co, ending) = (set_up_in_january(), each(Ending.job_finished, :machine_retired))
    stay = record(co.ann, co.school, co.generator, dec(1), dec(1))
    set_ended(co, ending, true)
    expect correct(co.ann, stay, dec(1), dec(29)) fails e and e.kind is :forbidden
    expect co.ann.send(Server.moves.delete(Seen.of(stay))) fails e and e.kind is :forbidden
    expect co.cost_of(stay) == 100

    longer = correct(co.cleo, stay, dec(1), dec(3))
    expect co.cost_of(longer) == 300
    expect correct(co.cleo, longer, dec(1), none) fails e and e.kind is :invalid

    set_ended(co, ending, false)
    expect co.cost_of(correct(co.ann, longer, dec(1), dec(2))) == 200
  })
}
