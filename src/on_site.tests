// The first screen, where foremen do their work.
import calls { Edit }
import test_tabs { css }
import server/scenarios { wait }
import ../share/period { feb, jan, mar }
import ./account { joined }
import ./helpers/company { generator, record, set_up, set_up_in_january }
import ./helpers/screens { choose }
import ./helpers/users { signed_in }
import ./machines
import ./main { play }

with scenarios, test_tabs

test "a foreman sees what's paid for, and what another week would cost" {
  play(() => {
    co = set_up()
    _ = record(co.ann, co.school, co.generator, feb(25))
    _ = record(co.ann, co.school, co.compactor, feb(1), feb(3))
    _ = record(co.bo, co.bridge, co.compactor, feb(28))

    tab = co.ann.open_tab("/")
    expect tab.texts(css("h2")) == ["School"]
    expect tab.texts(css(".stay-card header")) == ["GEN-01 20 kW generator $350.00 so far"]
    expect tab.is_visible("Day 5, priced as 1 week")
    expect tab.texts(css(".outlook dd"))
      == ["2 more days", "Through Wed, Mar 3", "+$350.00", "Through Mon, Mar 8"]
    expect tab.texts(css(".next-days li"))
      == ["Tue Paid", "Wed Paid", "Thu $100", "Fri $100", "Sat $100", "Sun $50", "Mon $0"]
    expect tab.count(css(".next-days .paid")) == 2 and tab.count(css(".next-days .costs")) == 4

    // Two days cost 91, and nine cost a week and two days.
    expect co.bo.open_tab("/").texts(css(".outlook dd"))
      == ["No more days", "Tomorrow adds $45.50", "+$160.00", "Through Mon, Mar 8"]
    expect co.cleo.open_tab("/").texts(css("h2")) == ["School", "Bridge"]
  })
}

test "a screen that's left open overnight moves on to the next day" {
  play(() => {
    co = set_up()
    _ = record(co.ann, co.school, co.generator, feb(9))
    wait(14h + 50m)
    tab = co.ann.open_tab("/")
    expect tab.is_visible("7 more days") and tab.is_visible("Nothing more")
    wait(20m)
    expect tab.is_visible("6 more days") and tab.is_visible("+$100.00")
  })
}

test "someone with no jobs is told what to do" {
  play(() => {
    expect joined("ann").open_tab("/").has_text(css("main"), "Ask the accountant")
    expect signed_in("admin").open_tab("/").is_visible("Getting started")
  })
}

test "a machine is taken, released, and taken by the next job from tomorrow" {
  play(() => {
    co = set_up()
    (ann, bo) = (co.ann.open_tab("/"), co.bo.open_tab("/machines"))
    choose(ann, "School", "gen")
    expect ann.value("First day") == "2027-03-01"
    expect not ann.screen().contains("may not have been saved")
    ann.type("First day", "2027-02-21")
    ann.click("Take it")
    expect ann.is_visible("Day 9, priced as 1 week + 2 days")
    wait(5s)
    expect bo.texts(css("tbody .two-lines")) == ["In the yard", "School From Feb 21, 2027 · ann"]

    ann.click("Release GEN-01")
    expect ann.is_visible("A stay of 9 days comes to $550.00, priced as 1 week + 2 days.")
    ann.type("Last day", "2027-02-24")
    expect ann.is_visible("A stay of 4 days comes to $350.00, priced as 1 week.")
    ann.type("Last day", "2027-03-01")
    ann.click("Release it")
    expect ann.is_visible("This job has no machines.")
      and ann.is_visible("GEN-01 has been released.")

    bo.click("On site")
    choose(bo, "Bridge", "gen")
    expect bo.is_visible("Today is charged to School, so your stay starts tomorrow.")
    bo.click("Take it")
    expect bo.is_visible("Starts tomorrow") and bo.is_visible("$0.00")
    bo.click("Machines")
    expect bo.texts(css("tbody .two-lines")) == ["In the yard", "Bridge From Mar 2, 2027 · bo"]
  })
}

test "a release that's begun before midnight and sent after it costs what was quoted" {
  play(() => {
    co = set_up()
    stay = record(co.ann, co.school, co.generator, feb(28))
    wait(14h + 50m)
    tab = co.ann.open_tab("/stays/{stay.id}")
    tab.click("Release GEN-01")
    wait(20m)
    expect tab.is_visible("A stay of 2 days comes to $200.00, priced as 2 days.")
    tab.click("Release it")
    expect tab.texts(css(".stats dd"))[..2] == ["$200.00", "2"]
  })
}

test "a foreman whose screen is out of date is told who has the machine" {
  play(() => {
    co = set_up()
    tab = co.ann.open_tab("/")
    choose(tab, "School", "gen")
    _ = record(co.bo, co.bridge, co.generator, mar(1))
    tab.click("Take it")
    expect tab.is_visible(
      "GEN-01 is charged to Bridge from March 1, 2027, and hasn't been released."
    )
    tab.click("Back")
    expect tab.texts(css("[role=option] small"))
      == ["$45.50 a day · $160 a week · $480 a month", "At Bridge · From Mar 1, 2027 · bo"]
  })
}

test "a foreman who is taking a machine sees a change to its rates" {
  play(() => {
    co = set_up()
    tab = co.ann.open_tab("/")
    choose(tab, "School", "gen")
    var dearer = generator()
    dearer.rates.day = 300
    _ = co.cleo.send(Server.machines.update(co.generator, Edit.of(generator(), dearer), mar(1)))
    wait(5s)
    expect tab.has_text(css("dialog"), "$300 a day")
    tab.click("Take it")
    expect tab.texts(css(".so-far strong")) == ["$300.00"]
  })
}

test "a machine is taken once, whatever the network does" {
  play(() => {
    tab = set_up().ann.open_tab("/")
    choose(tab, "School", "gen")
    tab.set_network(each(:lost_request(1), :lost_reply(1), :repeat(5s)))
    tab.click("Take it")
    wait(45s)
    expect tab.count(css(".stay-card")) == 1 and not tab.is_visible("Take it")
  })
}

test "a retired machine isn't offered" {
  play(() => {
    co = set_up()
    co.cleo.send(Server.machines.set_retired(co.generator, true))
    tab = co.ann.open_tab("/")
    tab.click("Take a machine for School")
    expect tab.texts(css("[role=option] b")) == ["CMP-01"]
  })
}

test "a machine that's still held is offered last, and a search narrows the list" {
  play(() => {
    co = set_up_in_january()
    _ = record(co.bo, co.bridge, co.compactor, jan(4))
    _ = record(co.bo, co.bridge, co.generator, jan(7), jan(8))
    tab = co.ann.open_tab("/")
    tab.click("Take a machine for School")
    expect tab.texts(css("[role=option] b")) == ["GEN-01", "CMP-01"]
    expect tab.texts(css("[role=option] small"))[0]
      == "At Bridge · Released, and free from tomorrow"
    tab.type("Find a machine", "plate")
    expect tab.texts(css("[role=option] b")) == ["CMP-01"]
    tab.type("Find a machine", "crane")
    expect tab.count(css("[role=option] b")) == 0 and tab.is_visible("No machines were found.")
  })
}
