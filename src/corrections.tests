// Correcting a stay's dates, and deleting it. late_corrections.tests does so in closed months.
import calls { Edit, Seen }
import test_tabs { BrowserTab, css }
import server/scenarios
import ../share/period { Period, date, feb, jan, mar }
import ./helpers/company { close_month, record, set_up }
import ./main { play }
import ./moves

with scenarios, test_tabs

fn price_in(tab: BrowserTab) -> Text { copy tab.texts(css(".stats dd"))[0] }

test "a foreman corrects a stay's dates, undoes its release, and deletes it" {
  play(() => {
    co = set_up()
    _ = record(co.bo, co.bridge, co.generator, feb(1), feb(17))
    tab = co.ann.open_tab("/stays/{record(co.ann, co.school, co.generator, feb(20), feb(21)).id}")
    tab.click("Correct the dates")
    for (day, refusal) in [
      (feb(22), "can't be before the first"),
      (feb(17), "is charged to Bridge"),
      (date("2017-02-20"), "over 330 days ago"),
    ] {
      tab.type("First day", "{day}")
      tab.click("Save")
      expect tab.has_text(css("dialog"), refusal)
    }

    tab.type("First day", "2027-02-19")
    tab.click("Save")
    expect price_in(tab) == "$300.00"
    tab.click("Correct the dates")
    tab.type("Last day", "2027-03-02")
    tab.click("Save")
    expect tab.is_visible("The last day can't be later than today.")
    tab.type("Last day", "")
    tab.click("Save")
    expect price_in(tab) == "$700.00" and tab.is_visible("Release GEN-01")

    tab.click("Delete")
    tab.click("Delete it")
    expect tab.is_visible("This job hasn't taken a machine yet.")
    _ = record(co.bo, co.bridge, co.generator, feb(20))
  })
}

test "without a reason, a move can't be changed in a closed month, or moved into or out of one" {
  play(() => {
    co = set_up()
    over = record(co.ann, co.school, co.generator, jan(5), jan(10))
    across = record(co.ann, co.school, co.generator, jan(29), feb(10))
    later = record(co.ann, co.school, co.compactor, feb(1))
    close_month(co.cleo, jan(1))

    person = if each(true, false) { copy co.ann } else { copy co.cleo }
    for (stay, wanted) in [
      (copy over, Period { first_day: jan(5), last_day: jan(9) }),
      (copy over, Period { first_day: jan(5) }),
      (copy across, Period { first_day: feb(1), last_day: feb(10) }),
      (copy across, Period { first_day: jan(29), last_day: jan(31) }),
      (copy later, Period { first_day: jan(31) }),
    ] {
      change = Edit.of(stay.period, wanted)
      expect person.send(Server.moves.correct(stay.id, change)) fails e
        and e.message.starts_with("January 2027 is closed")
    }

    expect person.send(Server.moves.delete(Seen.of(across))) fails e
      and e.message.starts_with("January 2027 is closed")

    tab = co.ann.open_tab("/stays/{over.id}")
    expect not tab.is_visible("Correct the dates")
    expect tab.has_text(css("main .alert"), "ask the accountant")
    tab.visit("/stays/{across.id}")
    expect not tab.is_visible("Delete")
    tab.click("Correct the dates")
    expect tab.is_disabled("First day")
    tab.type("Last day", "2027-02-01")
    tab.click("Save")
    expect tab.texts(css("tbody b")) == ["$300.00", "$50.00"]
  })
}

test "a stranger's correction is refused, and so is one that's out of date" {
  play(() => {
    co = set_up()
    stay = record(co.ann, co.school, co.generator, feb(20))
    correction = Server.moves.correct(stay.id, Edit.of(stay.period, Period { first_day: feb(22) }))
    deletion = Server.moves.delete(Seen.of(stay))
    expect co.bo.send(correction) fails e and e.kind is :forbidden
    expect co.bo.send(deletion) fails e and e.kind is :forbidden

    _ = co.cleo.send(Server.moves.correct(stay.id, Edit.of(stay.period, Period {
      first_day: feb(21),
    })))

    expect co.ann.send(correction) fails e and e.message.contains("changed")
    expect co.ann.send(deletion) fails e and e.message.contains("changed")
    expect co.ann.send(Server.moves.release(Seen.of(stay), mar(1))) fails e
      and e.message.contains("changed")
  })
}
