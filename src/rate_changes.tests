// A stay is priced at the rates that hold on its first day. The generator's first rates are 100 a
// day, 350 a week and 1,000 a month, and today is January 8, 2027.
import calls { Edit, Seen }
import tasks
import test_tabs { css }
import server/scenarios
import ../share/period { date, dec, jan, nov }
import ../share/rates { Rates }
import ../share/records { MachineDetails }
import ./helpers/company {
  close_month, correct, doubled, generator, halved, record, set_up_in_january,
}
import ./helpers/screens {
  doubled_text, halved_text, open_generators_form, schools_log, type_rates, usual_text,
}
import ./machines
import ./main { play }
import ./months
import ./moves

with scenarios, test_tabs

test "deleting a stay and recording it again doesn't get it newer rates" {
  play(() => {
    co = set_up_in_january()
    stay = record(co.ann, co.school, co.generator, dec(1), dec(2))
    co.set_rates(halved)
    co.ann.send(Server.moves.delete(Seen.of(stay)))
    expect co.cost_of(record(co.ann, co.school, co.generator, dec(1), dec(2))) == 200
  })
}

test "correcting a stay's first day gives it that day's rates" {
  play(() => {
    co = set_up_in_january()
    stay = record(co.ann, co.school, co.generator, dec(1), dec(2))
    co.set_rates(doubled)
    moved = correct(co.ann, stay, jan(8), jan(8))
    expect co.cost_of(moved) == 200
    expect co.cost_of(correct(co.ann, moved, jan(6), jan(8))) == 300
  })
}

test "with no reason, rates reach back to the first open day, and only to stays that begin since" {
  play(() => {
    co = set_up_in_january()
    _ = record(co.ann, co.school, co.generator, nov(25), dec(4))
    _ = record(co.ann, co.school, co.generator, dec(10), dec(16))
    close_month(co.cleo, nov(1))

    tab = open_generators_form(co)
    type_rates(tab, doubled)
    for (day, refusal) in [
      (nov(30), "November 2026 is closed, so give a reason of up to 200 characters."),
      (jan(9), "New rates can't begin later than today."),
    ] {
      tab.type("These rates hold from", "{day}")
      if day == nov(30) { tab.type("Reason", " ") }
      tab.click("Save")
      expect tab.is_visible(refusal)
      expect co.amounts_in(dec(1)) == [300, 350]
    }

    tab.type("These rates hold from", "2026-12-01")
    tab.click("Save")
    expect co.amounts_in(nov(1)) == [350] and co.amounts_in(dec(1)) == [300, 700]
    expect schools_log(co) == [
      "cleo repriced GEN-01 (Dec 10 – Dec 16, 2026) at {doubled_text}",
      "ann took GEN-01 (Dec 10 – Dec 16, 2026)",
      "ann took GEN-01 (Nov 25 – Dec 4, 2026)",
    ]
  })
}

test "with a reason, a mistyped rate is put right in a closed month" {
  play(() => {
    co = set_up_in_january()
    _ = record(co.ann, co.school, co.generator, nov(2), nov(3))
    _ = record(co.ann, co.school, co.generator, nov(25))
    close_month(co.cleo, nov(1))
    november = co.statement(nov(1))
    expect co.set_rates(halved, since: nov(20)) fails e and e.message.contains("give a reason")
    co.set_rates(halved, since: nov(20), reason: "Mistyped")

    expect co.statement(nov(1)) == november and co.amounts_in(nov(1)) == [200, 350]
    expect co.amounts_in(dec(1)) == [425] and co.amounts_in(jan(1)) == [225]
    expect co.statement(dec(1)).lines[0].charge.late_correction?.amount == -175
    expect co.ann.open_tab("/").is_visible("11 more days")
    expect schools_log(co)[..3] == [
      "cleo repriced GEN-01 (From Nov 25, 2026) at {halved_text}",
      "Late correction: Mistyped",
      "ann took GEN-01 (From Nov 25, 2026)",
    ]
  })
}

test "a change of rates can be dated 330 days back, and no further" {
  play(() => {
    co = set_up_in_january()
    expect co.set_rates(doubled, since: date("2026-02-11")) fails e
      and e.message.contains("over 330 days ago")
    co.set_rates(doubled, since: date("2026-02-12"))
  })
}

test "a change of rates replaces any later one, and a new name changes nothing" {
  play(() => {
    co = set_up_in_january()
    both = [
      record(co.ann, co.school, co.generator, dec(10), dec(11)),
      record(co.ann, co.school, co.generator, jan(6), jan(7)),
    ]

    co.set_rates(doubled, since: jan(5))
    expect both.map(stay => co.cost_of(stay)) == [200, 400]
    tab = open_generators_form(co)
    tab.type("Name", "Big generator")
    tab.click("Save")
    expect tab.is_visible("Big generator") and both.map(stay => co.cost_of(stay)) == [200, 400]

    co.set_rates(Rates { day: 120, week: 420, month: 1200 }, since: dec(1))
    expect both.map(stay => co.cost_of(stay)) == [240, 240]
    expect open_generators_form(co).texts(css("dialog li"))
      == ["First rates {usual_text}", "From Dec 1, 2026 $120 a day · $420 a week · $1,200 a month"]
  })
}

test "each set of rates holds from its own day, and a second change on a day replaces the first" {
  play(() => {
    co = set_up_in_january()
    co.set_rates(halved, since: dec(10))
    co.set_rates(Rates { ..doubled, day: 20 }, since: jan(5))
    co.set_rates(doubled, since: jan(5))
    expect open_generators_form(co).texts(css("dialog li")) == [
      "First rates {usual_text}",
      "From Dec 10, 2026 {halved_text}",
      "From Jan 5, 2027 {doubled_text}",
    ]
  })
}

test "a change that was dated too late is put right by entering just the day" {
  play(() => {
    co = set_up_in_january()
    stay = record(co.ann, co.school, co.generator, dec(10), dec(11))
    co.set_rates(doubled)
    tab = open_generators_form(co)
    tab.type("These rates hold from", "2026-12-10")
    tab.click("Save")
    expect co.cost_of(stay) == 400
  })
}

test "a stay that's recorded while the rates change gets the same price in either order" {
  play(() => {
    simulate(only: [], () => {
      co = set_up_in_january()
      _ = tasks.map_index(2, i => {
        if i == 0 {
          co.set_rates(doubled, since: dec(1))
        } else {
          _ = record(co.ann, co.school, co.generator, dec(1), dec(2))
        }
      })

      expect co.cost_of(co.stay_from(dec(1))) == 400
    })
  })
}

test "if a change of rates races with a close, just one of them is saved" {
  play(() => {
    simulate(only: [], () => {
      co = set_up_in_january()
      _ = record(co.ann, co.school, co.generator, dec(1), dec(2))
      seen = Seen.of(co.statement(dec(1)).review)
      change = Edit.of(generator(), MachineDetails { ..generator(), rates: doubled })
      are_saved = tasks.map_index(2, i => {
        if i == 0 {
          co.cleo.post_call(Server.months.close(seen)).status() == 200
        } else {
          co.cleo.post_call(Server.machines.update(co.generator, change, dec(1))).status() == 200
        }
      })

      expect are_saved[0] != are_saved[1]
      expect co.amounts_in(dec(1)) == [if are_saved[0] { 200 } else { 400 }]
    })
  })
}
