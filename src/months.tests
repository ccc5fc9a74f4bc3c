// Closing months, on the server. statements.tests has their screens.
import calls { Edit }
import tasks
import server/scenarios { kill, start }
import ../share/period { feb, jan, mar }
import ../share/records { MachineDetails }
import ./helpers/company { close_month, generator, record, set_up }
import ./machines
import ./main { play, play_in }
import ./moves

with scenarios

test "a stay's charges add up to its cheapest price, through two closes and a crash" {
  play(() => {
    co = set_up()
    stay = record(co.ann, co.school, co.generator, jan(29))
    _ = record(co.bo, co.bridge, co.compactor, jan(30), jan(31))
    close_month(co.cleo, jan(1))
    close_month(co.cleo, feb(1))
    kill()
    start([])
    co.ann.send(Server.moves.release(Seen.of(stay), mar(1)))

    // The generator's 32 days are a month and a week, which cost 1,350.
    expect co.amounts_in(jan(1)) == [300, 91]
    expect co.amounts_in(feb(1)) == [1000]
    expect co.amounts_in(mar(1)) == [50]
    expect co.statement(feb(1)).status is :closed
  })
}

test "months are closed in order, once each, and only by an accountant" {
  play(() => {
    co = set_up()
    _ = record(co.ann, co.school, co.generator, jan(29))
    january = Seen.of(co.statement(jan(1)).review)
    expect co.ann.send(Server.months.statement(jan(1).year_month())) fails e
      and e.kind is :forbidden
    expect co.ann.send(Server.months.close(january)) fails e and e.kind is :forbidden
    expect close_month(co.cleo, feb(1)) fails e
      and e.message == "The next month to close is January 2027."
    close_month(co.cleo, jan(1))
    expect close_month(co.cleo, jan(1)) fails e
      and e.message == "January 2027 has already been closed."
  })
}

test "a month can't be closed on its last day" {
  play_in("HST10", () => {
    co = set_up()
    _ = record(co.ann, co.school, co.generator, feb(1))
    expect close_month(co.cleo, feb(1)) fails e
      and e.message == "February 2027 can't be closed until it has ended."
  })
}

test "only an accountant with a reason takes or releases a machine in a closed month" {
  play(() => {
    co = set_up()
    stay = Seen.of(record(co.ann, co.school, co.generator, jan(29)))
    close_month(co.cleo, jan(1))
    for (person, refusal) in [
      (copy co.ann, "January 2027 is closed, so ask the accountant to make this change."),
      (copy co.cleo, "January 2027 is closed, so give a reason of up to 200 characters."),
    ] {
      expect record(person, co.school, co.compactor, jan(31)) fails e and e.message == refusal
      expect person.send(Server.moves.release(stay, jan(31))) fails e and e.message == refusal
    }

    _ = record(co.ann, co.school, co.compactor, feb(1))
    co.ann.send(Server.moves.release(stay, feb(1)))
  })
}

// Most of these give February the same days and the same total.
fn any_period() -> Period {
  each(
    Period { first_day: feb(26), last_day: feb(28) },
    Period { first_day: feb(26), last_day: mar(1) },
    Period { first_day: feb(26) },
    Period { first_day: feb(10), last_day: feb(12) },
    Period { first_day: feb(27) },
  )
}

fn moves_in_february(period: Period) -> List<Date> {
  [some(period.first_day), period.last_day].filter_map(day => day).filter(day => day.month == 2)
}

test "a month is closed just when its moves are the ones that the accountant saw" {
  set_time_limit(2m)
  play(() => {
    co = set_up()
    (was, now) = (any_period(), any_period())
    stay = record(co.ann, co.school, co.generator, was.first_day, was.last_day)
    seen = Seen.of(co.statement(feb(1)).review)
    _ = co.ann.send(Server.moves.correct(stay.id, Edit.of(was, now)))
    is_swapped = was == now and each(false, true)
    if is_swapped {
      twin = co.cleo.send(Server.machines.add(MachineDetails { ..generator(), tag: "GEN-02" }))
      co.ann.send(Server.moves.delete(Seen.of(stay)))
      _ = record(co.ann, co.school, twin, now.first_day, now.last_day)
    }

    is_closed = co.cleo.post_call(Server.months.close(seen)).status() == 200
    expect is_closed == (moves_in_february(was) == moves_in_february(now) and not is_swapped)
  })
}

test "a close isn't too large to send if 1,000 machines each had a new stay on every day" {
  play(() => {
    co = set_up()
    _ = record(co.ann, co.school, co.generator, jan(30), jan(31))
    var review = co.statement(jan(1)).review

    // A late change of rates can mark them all.
    review.stays[0].late_correction =
      each(none, some(LateCorrection { amount: -50, reason: "x".repeat(200) }))
    review.stays = List.filled(31_000, copy review.stays[0])
    expect co.cleo.send(Server.months.close(Seen.of(review))) fails e
      and e.message.contains("changed since")
  })
}

test "if a move races with a close, just one of them is saved" {
  play(() => {
    simulate(only: [], () => {
      co = set_up()
      stay = Seen.of(record(co.ann, co.school, co.generator, feb(20)))
      seen = Seen.of(co.statement(feb(1)).review)
      replies = tasks.map_index(2, i => {
        if i == 0 {
          co.cleo.post_call(Server.months.close(seen))
        } else {
          co.ann.post_call(Server.moves.release(stay, feb(21)))
        }
      })

      is_closed = co.statement(feb(1)).status is :closed
      expect replies.map(reply => reply.status() == 200) == [is_closed, not is_closed]
      expect co.amounts_in(feb(1)) == [if is_closed { 550 } else { 200 }]
    })
  })
}
