import test_tabs { BrowserTab, css }
import server/scenarios { anonymous }
import ../share/rates { Rates }
import ./account { joined, signed_in }
import ./main { play }

with scenarios

pub fn generator() -> MachineDetails {
  MachineDetails {
    tag: "GEN-01",
    name: "20 kW generator",
    rates: Rates { day: 100, week: 350, month: 1000 },
  }
}

fn fill_in(tab: BrowserTab, tag: Str, day: Str, week: Str, month: Str) {
  tab.type("Tag", tag)
  tab.type("Name", "Plate compactor")
  tab.type("Kind", "compactor")
  tab.type("Daily rate", day)
  tab.type("Weekly rate", week)
  tab.type("Monthly rate", month)
}

test "an accountant adds a machine, and changes its rates" with test_tabs {
  play(() => {
    tab = signed_in("admin").open_tab("/machines")
    expect tab.is_visible("No machines have been added yet.")
    tab.click("Add a machine")
    fill_in(tab, "CMP-01", "45.50", "160", "480")
    tab.click("Add")
    expect tab.texts(css("tbody tr"))
      == ["CMP-01 Plate compactor Compactor In the yard $45.50 $160.00 $480.00"]

    tab.click("Change CMP-01")
    tab.type("Weekly rate", "175")
    tab.click("Save")
    expect tab.texts(css("tbody tr"))
      == ["CMP-01 Plate compactor Compactor In the yard $45.50 $175.00 $480.00"]
  })
}

test "a mistake in a new machine is explained" with test_tabs {
  play(() => {
    admin = signed_in("admin")
    _ = admin.send(Server.machines.add(generator()))
    tab = admin.open_tab("/machines")
    tab.click("Add a machine")
    fill_in(tab, "CMP-01", "0", "160", "480")
    tab.click("Add")
    expect tab.is_visible("Enter a rate from 0.01 to 1,000,000.")
    fill_in(tab, "CMP-01", "160", "45", "480")
    tab.click("Add")
    expect tab.has_text(css("dialog"), "A week can't cost less than a day")
    fill_in(tab, " gen-01", "45", "160", "480")
    tab.click("Add")
    expect tab.is_visible("20 kW generator already has that tag.")
    expect admin.send(Server.machines.list()).machines.size == 1
  })
}

test "a foreman sees the rates but can't set them, and a visitor sees nothing" with test_tabs {
  play(() => {
    id = signed_in("admin").send(Server.machines.add(generator()))
    ann = joined("ann")
    tab = ann.open_tab("/machines")
    expect tab.has_text(css("tbody"), "$350.00")
    expect not tab.is_visible("Add a machine") and not tab.is_visible("Change GEN-01")
    expect ann.send(Server.machines.add(generator())) fails e and e.kind is :forbidden
    change = Edit.of(generator(), generator())
    expect ann.send(Server.machines.update(id, change)) fails e and e.kind is :forbidden
    expect anonymous().send(Server.machines.list()) fails e and e.kind is :signed_out
  })
}
