// Taking and releasing a machine, on the server. corrections.tests has correcting and deleting.
import tasks
import server/scenarios { anonymous, kill, start }
import ../share/period { feb, mar }
import ./helpers/company { record, set_up }
import ./main { play }

with scenarios

test "another job can take a machine from the day after it's released" {
  play(() => {
    co = set_up()
    stay = record(co.ann, co.school, co.generator, feb(20))
    expect record(co.bo, co.bridge, co.generator, mar(1)) fails e
      and e.message
        == "GEN-01 is charged to School from February 20, 2027, and hasn't been released."
    _ = record(co.bo, co.bridge, co.compactor, mar(1))

    co.ann.send(Server.moves.release(Seen.of(stay), mar(1)))
    expect record(co.bo, co.bridge, co.generator, mar(1)) fails e
      and e.message == "GEN-01 is charged to School from February 20, 2027 through March 1, 2027."
    _ = record(co.bo, co.bridge, co.generator, mar(2))
  })
}

test "a forgotten stay can be recorded in a gap, but not across another" {
  play(() => {
    co = set_up()
    _ = record(co.ann, co.school, co.generator, feb(10), feb(12))
    expect record(co.bo, co.bridge, co.generator, feb(1), feb(20)) fails e and e.kind is :invalid
    expect record(co.bo, co.bridge, co.generator, feb(1)) fails e and e.kind is :invalid
    _ = record(co.bo, co.bridge, co.generator, feb(1), feb(9))
  })
}

test "only a job's foremen and the accountant record its moves" {
  play(() => {
    co = set_up()
    expect record(co.bo, co.school, co.generator, feb(20)) fails e and e.kind is :forbidden
    expect record(anonymous(), co.school, co.generator, feb(20)) fails e and e.kind is :signed_out
    stay = Seen.of(record(co.cleo, co.school, co.generator, feb(20)))
    expect co.bo.send(Server.moves.release(stay, mar(1))) fails e and e.kind is :forbidden
    co.cleo.send(Server.moves.release(stay, feb(25)))
    expect co.ann.send(Server.moves.release(stay, mar(1))) fails e
      and e.message == "It has already been released, as of February 25, 2027."
  })
}

test "of two foremen who take a machine at once, one gets it, and keeps it after a crash" {
  play(() => {
    simulate(only: [], () => {
      co = set_up()
      rivals = [(copy co.ann, copy co.school), (copy co.bo, copy co.bridge)]
      replies = tasks.map_index(2, i => {
        rivals[i].0.post_call(Server.moves.take_machine(rivals[i].1, co.generator, Period {
          first_day: mar(1),
        }))
      })

      expect replies.count(reply => reply.status() == 200) == 1
      expect replies.count(reply => reply.contains("GEN-01 is charged to")) == 1

      kill()
      start([])
      expect record(co.cleo, co.school, co.generator, mar(2)) fails e and e.kind is :invalid
    })
  })
}
