import test_tabs { BrowserTab, css }
import server/scenarios { anonymous }
import ../share/period { Period, feb, mar }
import ./helpers/company { generator, record, set_up }
import ./helpers/users { invited, signed_in }
import ./main { play }
import ./moves

with scenarios

fn fill_in(tab: BrowserTab, tag: Str, day: Str, week: Str, month: Str) {
  tab.type("Tag", tag)
  tab.type("Name", "Plate compactor")
  tab.type("Kind", "compactor")
  tab.type("Daily rate", day)
  tab.type("Weekly rate", week)
  tab.type("Monthly rate", month)
}

test "an accountant adds a machine, and changes its rates" with test_tabs {
  play(() => {
    tab = signed_in("admin").open_tab("/machines")
    expect tab.is_visible("No machines have been added yet.")
    tab.click("Add a machine")
    fill_in(tab, "CMP-01", "45.50", "160", "480")
    tab.click("Add")
    expect tab.texts(css("tbody tr"))
      == ["CMP-01 Plate compactor Compactor In the yard $45.50 $160.00 $480.00"]

    tab.click("Manage CMP-01")
    tab.click("Change rates or details")
    tab.type("Weekly rate", "175")
    tab.type("These rates hold from", "2027-03-01")
    tab.click("Save")
    expect tab.texts(css("tbody tr"))
      == ["CMP-01 Plate compactor Compactor In the yard $45.50 $175.00 $480.00"]
  })
}

test "a mistake in a new machine is explained" with test_tabs {
  play(() => {
    admin = signed_in("admin")
    _ = admin.send(Server.machines.add(generator()))
    tab = admin.open_tab("/machines")
    tab.click("Add a machine")
    fill_in(tab, "CMP-01", "0", "160", "480")
    tab.click("Add")
    expect tab.is_visible("Enter a rate from 0.01 to 1,000,000.")
    fill_in(tab, "CMP-01", "160", "45", "480")
    tab.click("Add")
    expect tab.has_text(css("dialog"), "A week can't cost less than a day")
    fill_in(tab, " gen-01", "45", "160", "480")
    tab.click("Add")
    expect tab.is_visible("20 kW generator already has that tag.")
    expect admin.send(Server.machines.list()).machines.size == 1
  })
}

test "a foreman sees the rates but can't set them, and a visitor sees nothing" with test_tabs {
  play(() => {
    id = signed_in("admin").send(Server.machines.add(generator()))
    ann = invited("ann").0
    tab = ann.open_tab("/machines")
    expect tab.has_text(css("tbody"), "$350.00")
    expect not tab.is_visible("Add a machine") and not tab.is_visible("Manage GEN-01")
    expect ann.send(Server.machines.add(generator())) fails e and e.kind is :forbidden
    change = Edit.of(generator(), generator())
    expect ann.send(Server.machines.update(id, change, none)) fails e and e.kind is :forbidden
    expect anonymous().send(Server.machines.list()) fails e and e.kind is :signed_out
  })
}

test "a machine is only retired once it's released, and then can't be taken" with test_tabs {
  play(() => {
    co = set_up()
    stay = record(co.ann, co.school, co.generator, feb(20))
    tab = co.cleo.open_tab("/machines")
    tab.click("Manage GEN-01")
    tab.click("Retire")
    expect tab.has_text(css("body"), "School has to release GEN-01 first.")
    co.ann.send(Server.moves.release(calls.Seen.of(stay), feb(25)))
    tab.click("Manage GEN-01")
    tab.click("Retire")
    expect tab.texts(css("tbody .status")) == ["In the yard", "Retired"]

    undo = Edit.of(Period { first_day: feb(20), last_day: feb(25) }, stay.period)
    expect co.ann.send(Server.moves.correct(stay.id, undo)) fails e
      and e.message == "GEN-01 has been retired, so only an accountant can change this stay."
    expect co.cleo.send(Server.moves.correct(stay.id, undo)) fails e
      and e.message == "GEN-01 has been retired."
    expect record(co.ann, co.school, co.generator, mar(1)) fails e
      and e.message == "GEN-01 has been retired."
    expect co.ann.send(Server.machines.set_retired(co.generator, false)) fails e
      and e.kind is :forbidden
    tab.click("Manage GEN-01")
    tab.click("Return to service")
    _ = record(co.ann, co.school, co.generator, mar(1))
  })
}
