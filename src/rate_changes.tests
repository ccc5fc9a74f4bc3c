// A stay is priced at the rates that hold on its first day. The generator's first rates are 100 a
// day, 350 a week and 1,000 a month, and today is January 8, 2027.
import calls { Edit, Seen }
import tasks
import test_tabs { css }
import server/scenarios
import ../share/period { dec, jan, nov }
import ../share/rates { Rates }
import ../share/records { MachineDetails }
import ./helpers/company {
  Company, close_month, correct, doubled, generator, halved, record, set_up_in_january,
}
import ./helpers/screens {
  doubled_text, halved_text, open_generators_form, schools_log, type_rates, usual_text,
}
import ./machines
import ./main { play }
import ./months
import ./moves

with scenarios, test_tabs

test "deleting a stay and recording it again doesn't get it newer rates" {
  play(() => {
    co = set_up_in_january()
    stay = record(co.ann, co.school, co.generator, dec(1), dec(2))
    co.set_rates(halved)
    co.ann.send(Server.moves.delete(Seen.of(stay)))
    expect co.cost_of(record(co.ann, co.school, co.generator, dec(1), dec(2))) == 200
  })
}

test "correcting a stay's first day gives it that day's rates" {
  play(() => {
    co = set_up_in_january()
    stay = record(co.ann, co.school, co.generator, dec(1), dec(2))
    co.set_rates(doubled)
    moved = correct(co.ann, stay, jan(8), jan(8))
    expect co.cost_of(moved) == 200
    expect co.cost_of(correct(co.ann, moved, jan(6), jan(8))) == 300
  })
}

test "with no reason, rates reach back to the first open day, and only to stays that begin since" {
  play(() => {
    co = set_up_in_january()
    _ = record(co.ann, co.school, co.generator, nov(25), dec(4))
    _ = record(co.ann, co.school, co.generator, dec(10), dec(16))
    close_month(co.cleo, nov(1))

    tab = open_generators_form(co)
    type_rates(tab, doubled)
    for (day, refusal) in [
      (nov(30), "November 2026 is closed, so give a reason of up to 200 characters."),
      (jan(9), "New rates can't begin later than today."),
    ] {
      tab.type("These rates hold from", "{day}")
      if day == nov(30) { tab.type("Reason", " ") }
      tab.click("Save")
      expect tab.is_visible(refusal)
      expect co.amounts_in(dec(1)) == [300, 350]
    }

    tab.type("These rates hold from", "2026-12-01")
    tab.click("Save")
    expect co.amounts_in(nov(1)) == [350] and co.amounts_in(dec(1)) == [300, 700]
    expect schools_log(co) == [
      "cleo repriced GEN-01 (Dec 10 – Dec 16, 2026) at {doubled_text}",
      "ann took GEN-01 (Dec 10 – Dec 16, 2026)",
      "ann took GEN-01 (Nov 25 – Dec 4, 2026)",
    ]
  })
}

test "with a reason, a mistyped rate is put right in a closed month" {
  play(() => {
    co = set_up_in_january()
    _ = record(co.ann, co.school, co.generator, nov(2), nov(3))
    _ = record(co.ann, co.school, co.generator, nov(25))
    close_month(co.cleo, nov(1))
    november = co.statement(nov(1))
    expect co.set_rates(halved, since: nov(20)) fails e and e.message.contains("give a reason")
    co.set_rates(halved, since: nov(20), reason: "Mistyped")

    expect co.statement(nov(1)) == november and co.amounts_in(nov(1)) == [200, 350]
    expect co.amounts_in(dec(1)) == [425] and co.amounts_in(jan(1)) == [225]
    expect co.statement(dec(1)).lines[0].charge.late_correction?.amount == -175
    expect co.ann.open_tab("/").is_visible("11 more days")
    expect schools_log(co)[..3] == [
      "cleo repriced GEN-01 (From Nov 25, 2026) at {halved_text}",
      "Late correction: Mistyped",
      "ann took GEN-01 (From Nov 25, 2026)",
    ]
  })
}

test "a change of rates replaces any later one, and a new name changes nothing" {
  play(() => {
    co = set_up_in_january()
    both = [
      record(co.ann, co.school, co.generator, dec(10), dec(11)),
      record(co.ann, co.school, co.generator, jan(6), jan(7)),
    ]

    co.set_rates(doubled, since: jan(5))
    expect both.map(stay => co.cost_of(stay)) == [200, 400]
    tab = open_generators_form(co)
    tab.type("Name", "Big generator")
    tab.click("Save")
    expect tab.is_visible("Big generator") and both.map(stay => co.cost_of(stay)) == [200, 400]

    co.set_rates(Rates { day: 120, week: 420, month: 1200 }, since: dec(1))
    expect both.map(stay => co.cost_of(stay)) == [240, 240]
    expect open_generators_form(co).texts(css("dialog li"))
      == ["First rates {usual_text}", "From Dec 1, 2026 $120 a day · $420 a week · $1,200 a month"]
  })
}

test "each set of rates holds from its own day, and a second change on a day replaces the first" {
  play(() => {
    co = set_up_in_january()
    co.set_rates(halved, since: dec(10))
    co.set_rates(Rates { ..doubled, day: 20 }, since: jan(5))
    co.set_rates(doubled, since: jan(5))
    expect open_generators_form(co).texts(css("dialog li")) == [
      "First rates {usual_text}",
      "From Dec 10, 2026 {halved_text}",
      "From Jan 5, 2027 {doubled_text}",
    ]
  })
}

test "a change that was dated too late is put right by entering just the day" {
  play(() => {
    co = set_up_in_january()
    stay = record(co.ann, co.school, co.generator, dec(10), dec(11))
    co.set_rates(doubled)
    tab = open_generators_form(co)
    tab.type("These rates hold from", "2026-12-10")
    tab.click("Save")
    expect co.cost_of(stay) == 400
  })
}

test "a stay that's recorded while the rates change gets the same price in either order" {
  play(() => {
    simulate(only: [], () => {
      co = set_up_in_january()
      _ = tasks.map_index(2, i => {
        if i == 0 {
          co.set_rates(doubled, since: dec(1))
        } else {
          _ = record(co.ann, co.school, co.generator, dec(1), dec(2))
        }
      })

      expect co.cost_of(co.stay_from(dec(1))) == 400
    })
  })
}

test "if a change of rates races with a close, just one of them is saved" {
  play(() => {
    simulate(only: [], () => {
      co = set_up_in_january()
      _ = record(co.ann, co.school, co.generator, dec(1), dec(2))
      seen = Seen.of(co.statement(dec(1)).review)
      change = Edit.of(generator(), MachineDetails { ..generator(), rates: doubled })
      are_saved = tasks.map_index(2, i => {
        if i == 0 {
          co.cleo.post_call(Server.months.close(seen)).status() == 200
        } else {
          co.cleo.post_call(Server.machines.update(co.generator, change, dec(1))).status() == 200
        }
      })

      expect are_saved[0] != are_saved[1]
      expect co.amounts_in(dec(1)) == [if are_saved[0] { 200 } else { 400 }]
    })
  })
}

// ## A machine's first rates
// They hold for all earlier days, so a fix to them needs a day.

const needs_a_day = "Enter a day. Earlier days will keep the first rates, so a fix needs a day no later than the machine's first use."

fn add_second_generator(co: Company, rates: Rates) -> (Text, MachineDetails) {
  details = MachineDetails { ..generator(), tag: "GEN-02", rates }
  (co.cleo.send(Server.machines.add(details)), details)
}

test "a fix to a new machine's rates is refused with no day, and a new name isn't" {
  play(() => {
    co = set_up_in_january()
    (id, _) = add_second_generator(co, Rates { day: 100, week: 3500, month: 10_000 })
    added = co.cleo.send(Server.machines.list())
    tab = co.cleo.open_tab("/machines")
    tab.click("Manage GEN-02")
    tab.click("Change rates or details")
    tab.type("Name", "Spare")
    type_rates(tab, generator().rates)
    tab.click("Save")
    expect tab.texts(css(".field-error")) == [needs_a_day]
    expect co.cleo.send(Server.machines.list()) == added

    type_rates(tab, Rates { day: 100, week: 3500, month: 10_000 })
    tab.click("Save")
    expect tab.is_visible("Spare") and not tab.is_visible("Save")

    tab.click("Manage GEN-02")
    tab.click("Change rates or details")
    type_rates(tab, generator().rates)
    tab.type("These rates hold from", "2026-12-01")
    tab.click("Save")
    expect co.cost_of(record(co.ann, co.school, id, jan(2))) == 350
  })
}

test "a real change to an unused machine's rates needs a day, and one to a used machine's doesn't" {
  play(() => {
    co = set_up_in_january()
    expect co.set_rates(doubled) fails e and e.message == needs_a_day
    expect not open_generators_form(co).screen().contains("blank for today")
    co.set_rates(doubled, since: jan(8))
    expect co.cost_of(record(co.ann, co.school, co.generator, dec(1), dec(2))) == 200

    (id, was) = add_second_generator(co, generator().rates)
    stay = record(co.ann, co.school, id, dec(1), dec(2))
    change = Edit.of(was, MachineDetails { ..was, rates: doubled })
    expect co.cleo.send(Server.machines.update(id, change, none)).rates == doubled
    expect co.cost_of(stay) == 200
  })
}

type History =
  | nothing
  | another_machines_stay
  | deleted_stay
  | deleted_closed_stay
  | stay
  | stay_from_tomorrow
  | dated_rates

fn give_history(co: Company, history: History) {
  match history {
    :nothing => {}
    :another_machines_stay => _ = record(co.ann, co.school, co.compactor, dec(1))
    :deleted_stay | :deleted_closed_stay => {
      stay = record(co.ann, co.school, co.generator, dec(1), dec(2))
      if history is :deleted_closed_stay { close_month(co.cleo, dec(1)) }
      co.cleo.send(Server.moves.delete(Seen.of(stay), "Never had it"))
    }
    :stay => _ = record(co.bo, co.bridge, co.generator, dec(1), dec(2))
    :stay_from_tomorrow => _ = record(co.bo, co.bridge, co.generator, jan(9))
    :dated_rates => co.set_rates(generator().rates, since: dec(1))
  }
}

test "a blank day means today just if the form says so, whatever the machine has been through" {
  set_time_limit(2m)
  play(() => {
    co = set_up_in_january()
    tab = open_generators_form(co)
    history = each(History.all)
    give_history(co, history)
    scenarios.wait(5s)
    means_today = history is :stay | :stay_from_tomorrow | :dated_rates
    expect tab.screen().contains("blank for today") == means_today
    type_rates(tab, doubled)
    tab.click("Save")
    expect tab.is_visible(needs_a_day) != means_today
    saved = co.cleo.send(Server.machines.list()).machines[1]
    expect saved.earlier_rates.last()?.replaced_on == if means_today { some(jan(8)) } else { none }
  })
}
