// A machine's first rates hold for all earlier days, so a fix to them needs a day. Today is
// January 8, 2027.
import calls { Edit, Seen }
import test_tabs { css }
import server/scenarios
import ../share/period { dec, jan }
import ../share/rates { Rates }
import ../share/records { MachineDetails }
import ./helpers/company { Company, close_month, doubled, generator, record, set_up_in_january }
import ./helpers/screens { open_generators_form, type_rates }
import ./machines
import ./main { play }
import ./moves

with scenarios, test_tabs

const refusal = "Enter a day. Earlier days will keep the first rates, so a fix needs a day no later than the machine's first use."

fn add_second_generator(co: Company, rates: Rates) -> (Text, MachineDetails) {
  details = MachineDetails { ..generator(), tag: "GEN-02", rates }
  (co.cleo.send(Server.machines.add(details)), details)
}

test "a fix to a new machine's rates is refused with no day, and a new name isn't" {
  play(() => {
    co = set_up_in_january()
    (id, _) = add_second_generator(co, Rates { day: 100, week: 3500, month: 10_000 })
    added = co.cleo.send(Server.machines.list())
    tab = co.cleo.open_tab("/machines")
    tab.click("Manage GEN-02")
    tab.click("Change rates or details")
    tab.type("Name", "Spare")
    type_rates(tab, generator().rates)
    tab.click("Save")
    expect tab.texts(css(".field-error")) == [refusal]
    expect co.cleo.send(Server.machines.list()) == added

    type_rates(tab, Rates { day: 100, week: 3500, month: 10_000 })
    tab.click("Save")
    expect tab.is_visible("Spare") and not tab.is_visible("Save")

    tab.click("Manage GEN-02")
    tab.click("Change rates or details")
    type_rates(tab, generator().rates)
    tab.type("These rates hold from", "2026-12-01")
    tab.click("Save")
    expect co.cost_of(record(co.ann, co.school, id, jan(2))) == 350
  })
}

test "a real change to an unused machine's rates needs a day, and one to a used machine's doesn't" {
  play(() => {
    co = set_up_in_january()
    expect co.set_rates(doubled) fails e and e.message == refusal
    expect not open_generators_form(co).screen().contains("blank for today")
    co.set_rates(doubled, since: jan(8))
    expect co.cost_of(record(co.ann, co.school, co.generator, dec(1), dec(2))) == 200

    (id, was) = add_second_generator(co, generator().rates)
    stay = record(co.ann, co.school, id, dec(1), dec(2))
    change = Edit.of(was, MachineDetails { ..was, rates: doubled })
    expect co.cleo.send(Server.machines.update(id, change, none)).rates == doubled
    expect co.cost_of(stay) == 200
  })
}

type History =
  | nothing
  | another_machines_stay
  | deleted_stay
  | deleted_closed_stay
  | stay
  | stay_from_tomorrow
  | dated_rates

fn give_history(co: Company, history: History) {
  match history {
    :nothing => {}
    :another_machines_stay => _ = record(co.ann, co.school, co.compactor, dec(1))
    :deleted_stay | :deleted_closed_stay => {
      stay = record(co.ann, co.school, co.generator, dec(1), dec(2))
      if history is :deleted_closed_stay { close_month(co.cleo, dec(1)) }
      co.cleo.send(Server.moves.delete(Seen.of(stay), "Never had it"))
    }
    :stay => _ = record(co.bo, co.bridge, co.generator, dec(1), dec(2))
    :stay_from_tomorrow => _ = record(co.bo, co.bridge, co.generator, jan(9))
    :dated_rates => co.set_rates(generator().rates, since: dec(1))
  }
}

test "a blank day means today just if the form says so, whatever the machine has been through" {
  set_time_limit(2m)
  play(() => {
    co = set_up_in_january()
    tab = open_generators_form(co)
    history = each(History.all)
    give_history(co, history)
    scenarios.wait(5s)
    means_today = history is :stay | :stay_from_tomorrow | :dated_rates
    expect tab.screen().contains("blank for today") == means_today
    type_rates(tab, doubled)
    tab.click("Save")
    expect tab.is_visible(refusal) != means_today
    saved = co.cleo.send(Server.machines.list()).machines[1]
    expect saved.earlier_rates.last()?.replaced_on == if means_today { some(jan(8)) } else { none }
  })
}
