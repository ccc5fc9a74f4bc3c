// A job takes a machine straight back. The generator's rates are 100 a day, 350 a week and 1,000 a
// month, and today is January 8, 2027.
import calls { Seen }
import tasks
import test_tabs { css }
import time { Date }
import server/scenarios { kill, start }
import ../share/period { Period, date, dec, jan, nov }
import ../share/rates { Money, Rates }
import ./helpers/company { Company, close_month, correct, record, set_up_in_january }
import ./helpers/screens { schools_log }
import ./jobs
import ./machines
import ./main { play }
import ./months
import ./moves

with scenarios, test_tabs

// Has Ann take the generator for the school.
fn Company.take_for_school(self, first_day: Date, last_day: Date? = none) {
  _ = record(@ann, @school, @generator, first_day, last_day)
}

test "a taking from the day after the job's own stay carries it on, as one stay everywhere" {
  play(() => {
    co = set_up_in_january()
    co.take_for_school(nov(2), nov(5))
    co.take_for_school(nov(6), nov(8))
    kill()
    start([])

    expect co.schools_stays() == [(nov(2), 7, 350)] and co.lines_in(nov(1)) == [(7, 350)]
    calendar = co.bo.open_tab("/calendar")
    for _ in 0..2 { calendar.click("Earlier") }
    expect calendar.texts(css(".bar")) == ["School"]
    expect schools_log(co) == [
      "ann carried on the stay of GEN-01 from Nov 6, 2026 to Nov 8, 2026",
      "ann took GEN-01 (Nov 2 – Nov 5, 2026)",
    ]

    co.take_for_school(nov(9), nov(10))
    expect co.schools_stays() == [(nov(2), 9, 550)]
  })
}

test "the accountant carries a stay on into the next month" {
  play(() => {
    co = set_up_in_january()
    co.take_for_school(dec(28), dec(31))
    _ = record(co.cleo, co.school, co.generator, jan(1), jan(3))
    expect co.schools_stays() == [(dec(28), 7, 350)]
    expect co.lines_in(dec(1)) == [(4, 350)] and co.lines_in(jan(1)) == [(3, 0)]
    expect schools_log(co)[0].starts_with("cleo carried on")
  })
}

test "a stay keeps its rates whether the machine's rise or fall, but not after a gap of a day" {
  play(() => {
    co = set_up_in_january()
    co.take_for_school(dec(1), dec(4))
    day: Money = each(200, 50)
    co.set_rates(Rates { day, week: 700, month: 2000 }, since: dec(3))
    co.take_for_school(dec(5), dec(8))
    co.take_for_school(dec(10), dec(11))
    expect co.schools_stays() == [(dec(1), 8, 450), (dec(10), 2, day * 2)]
  })
}

test "a taking after another job's stay, or after one of another machine, starts a new one" {
  play(() => {
    co = set_up_in_january()
    co.take_for_school(dec(1), dec(4))
    bridges = record(co.bo, co.bridge, co.generator, dec(5), dec(6))
    co.take_for_school(dec(7), dec(8))
    _ = record(co.ann, co.school, co.compactor, dec(9), dec(10))
    expect co.schools_stays() == [(dec(1), 4, 350), (dec(7), 2, 200), (dec(9), 2, 91)]
    expect co.cost_of(bridges) == 200
  })
}

test "a taking after a deleted stay starts a new one, even if a closed statement lists that" {
  play(() => {
    co = set_up_in_january()
    deleted = record(co.ann, co.school, co.generator, nov(28), dec(4))
    if each(false, true) { close_month(co.cleo, nov(1)) }
    co.cleo.send(Server.moves.delete(Seen.of(deleted), "Never had it"))
    co.take_for_school(dec(5), dec(6))
    expect co.schools_stays().last() == (dec(5), 2, 200)
  })
}

test "a taking that would share a day is refused, and leaves the stay and the log as they were" {
  play(() => {
    co = set_up_in_january()
    co.take_for_school(dec(1), dec(4))
    _ = record(co.bo, co.bridge, co.generator, dec(10), dec(12))
    expect co.take_for_school(dec(4), dec(6)) fails e and e.message.contains("charged to School")
    for last_day in [some(dec(10)), none] {
      expect co.take_for_school(dec(5), last_day) fails e
        and e.message.contains("charged to Bridge")
    }

    expect co.schools_stays() == [(dec(1), 4, 350)]
    expect schools_log(co) == ["ann took GEN-01 (Dec 1 – Dec 4, 2026)"]
    co.take_for_school(dec(5), dec(9))
    expect co.schools_stays() == [(dec(1), 9, 550)]
  })
}

test "a taking isn't joined to the stay that follows it, and a correction joins none" {
  play(() => {
    co = set_up_in_january()
    for (first, last) in [(1, 2), (7, 8), (3, 6), (14, 15), (18, 19)] {
      co.take_for_school(dec(first), dec(last))
    }

    _ = correct(co.ann, co.stay_from(dec(18)), dec(16), dec(19))
    expect co.schools_stays()
      == [(dec(1), 6, 350), (dec(7), 2, 200), (dec(14), 2, 200), (dec(16), 4, 350)]

    _ = correct(co.ann, co.stay_from(dec(7)), dec(7), dec(13))
    expect co.schools_stays().size == 4 and schools_log(co)[0].starts_with("ann corrected")
  })
}

test "not even the accountant carries on a finished job's or a retired machine's stay" {
  play(() => {
    co = set_up_in_january()
    co.take_for_school(dec(1), dec(4))
    if each(true, false) {
      co.cleo.send(Server.jobs.set_finished(co.school, true))
    } else {
      co.cleo.send(Server.machines.set_retired(co.generator, true))
    }

    for person in [copy co.ann, copy co.cleo] {
      expect record(person, co.school, co.generator, dec(5), dec(6)) fails e
        and e.message is "School has been marked as finished." | "GEN-01 has been retired."
    }

    expect co.schools_stays() == [(dec(1), 4, 350)]
  })
}

test "the limits on dates apply to the days that were entered, and not to the stay's" {
  play(() => {
    co = set_up_in_january()
    co.take_for_school(date("2026-02-12"), date("2026-02-12"))
    scenarios.wait(24h)
    expect co.take_for_school(date("2026-02-13"), jan(10)) fails e
      and e.message.contains("later than today")
    co.take_for_school(date("2026-02-13"), date("2026-02-18"))
    expect co.schools_stays() == [(date("2026-02-12"), 7, 350)]
  })
}

test "a foreman carries on a stay that began in a closed month, and ended in an open one" {
  play(() => {
    co = set_up_in_january()
    co.take_for_school(nov(28), dec(1))
    close_month(co.cleo, nov(1))
    co.take_for_school(dec(2), dec(5))
    expect co.lines_in(nov(1)) == [(3, 300)] and co.lines_in(dec(1)) == [(5, 150)]
  })
}

test "a foreman's taking leaves a release on a closed month's last day alone, and is accepted" {
  play(() => {
    co = set_up_in_january()
    co.take_for_school(nov(27), nov(30))
    close_month(co.cleo, nov(1))
    november = co.statement(nov(1))
    _ = record(co.ann, co.school, co.generator, dec(1), dec(3), each(none, some("Never left")))
    expect co.schools_stays() == [(nov(27), 4, 350), (dec(1), 3, 300)]
    expect co.statement(nov(1)) == november
  })
}

test "the accountant carries such a stay on with a reason, and without one gets a new stay" {
  play(() => {
    co = set_up_in_january()
    co.take_for_school(nov(27), nov(30))
    close_month(co.cleo, nov(1))
    november = co.statement(nov(1))
    reason: Text? = each(some("Never left"), none, some("  "), some("é".repeat(201)))
    _ = record(co.cleo, co.school, co.generator, dec(1), dec(3), reason)
    if reason == "Never left" {
      expect co.schools_stays() == [(nov(27), 7, 350)] and co.lines_in(dec(1)) == [(3, 0)]
      expect schools_log(co)[..2] == [
        "cleo carried on the stay of GEN-01 from Dec 1, 2026 to Dec 3, 2026",
        "Late correction: Never left",
      ]
    } else {
      expect co.schools_stays() == [(nov(27), 4, 350), (dec(1), 3, 300)]
    }

    expect co.statement(nov(1)) == november
  })
}

test "missed days in a closed month carry on a stay, and the first open month takes the difference" {
  play(() => {
    co = set_up_in_january()
    co.take_for_school(nov(2), nov(5))
    close_month(co.cleo, nov(1))
    november = co.statement(nov(1))
    expect record(co.ann, co.school, co.generator, nov(6), nov(10), "Missed") fails e
      and e.message.contains("ask the accountant")
    expect record(co.cleo, co.school, co.generator, nov(6), nov(10)) fails e
      and e.message.contains("give a reason")
    _ = record(co.cleo, co.school, co.generator, nov(6), nov(10), "Missed")

    expect co.schools_stays() == [(nov(2), 9, 550)] and co.statement(nov(1)) == november
    expect co.statement(dec(1)).lines.map(it => it.charge.late_correction?.amount) == [200]
  })
}

test "a taking that races with a close is accepted, and only carries on a stay in an open month" {
  play(() => {
    simulate(only: [], () => {
      co = set_up_in_january()
      co.take_for_school(dec(28), dec(31))
      seen = Seen.of(co.statement(dec(1)).review)
      days = Period { first_day: jan(1), last_day: jan(3) }
      are_saved = tasks.map_index(2, i => {
        if i == 0 {
          co.cleo.post_call(Server.months.close(seen)).status() == 200
        } else {
          co.ann.post_call(Server.moves.take_machine(co.school, co.generator, days)).status() == 200
        }
      })

      expect are_saved[1] and co.amounts_in(dec(1)) == [350]
      expect co.lines_in(jan(1)) == if are_saved[0] { [(3, 300)] } else { [(3, 0)] }
    })
  })
}

test "of three people who take a machine from the same day at once, just one gets it" {
  play(() => {
    simulate(only: [], () => {
      co = set_up_in_january()
      co.take_for_school(dec(1), dec(4))
      rivals = [
        (copy co.ann, copy co.school),
        (copy co.cleo, copy co.school),
        (copy co.bo, copy co.bridge),
      ]

      replies = tasks.map_index(3, i => {
        days = Period { first_day: dec(5), last_day: dec(8 + i) }
        rivals[i].0.post_call(Server.moves.take_machine(rivals[i].1, co.generator, days))
      })

      expect replies.count(reply => reply.contains("GEN-01 is charged to")) == 2
      winner = replies.find_where(reply => reply.status() == 200) else panic("nobody got it")
      expect co.schools_stays().map(it => it.1) == [[8, 9, 4][winner]]
    })
  })
}
