// However long the dialog for releasing a machine stays open, it says what sending it would do.
import test_tabs { css }
import server/scenarios { wait }
import ./helpers/left_open { Meanwhile, late_at_night, let_happen }
import ./main { play }
import ./stays

with scenarios, test_tabs

test "a release is saved at the date and the price that its dialog shows" {
  set_time_limit(2m)
  play(() => {
    (co, stay) = late_at_night()
    tab = co.ann.open_tab("/stays/{stay.id}")
    tab.click("Release GEN-01")
    if each(false, true) { tab.type("Last day", "2027-02-28") }
    event = each(Meanwhile.nothing, :midnight, :new_rates, :correction)
    let_happen(event, co, stay)
    if event is :correction { tab.click("Release it") }  // This press is stopped, to tell her.

    (last_day, quote) = (tab.value("Last day"), copy tab.texts(css("dialog p.alert"))[0])
    tab.click("Release it")
    saved = co.ann.send(Server.stays.one(stay.id))
    expect saved.stay.period.last_day.map(day => "{day}") == last_day
    expect quote.contains("comes to ${saved.charges.sum(charge => charge.amount)},")
  })
}

test "a release that's begun before midnight and sent after it costs what was quoted" {
  play(() => {
    (co, stay) = late_at_night()
    tab = co.ann.open_tab("/stays/{stay.id}")
    tab.click("Release GEN-01")
    wait(20m)
    expect tab.is_visible("A stay of 2 days comes to $200.00, priced as 2 days.")
    tab.click("Release it")
    expect tab.texts(css(".stats dd"))[..2] == ["$200.00", "2"]
  })
}
