// While the server's clock shows a closed day, the first open day counts as today.
import calls { Seen }
import test_tabs { css }
import server/scenarios
import ../share/period { date, day_before, dec, jan, nov }
import ./helpers/company {
  Company, close_month, doubled, halved, record, set_up_in_january, with_forgotten_release,
}
import ./helpers/screens { choose, doubled_text, open_generators_form, usual_text }
import ./main { play }
import ./moves { StayDates }
import ./stays

with scenarios, test_tabs

// On January 8, 2027, the school has had the generator since November 3, and 2026 is closed.
fn with_closed_year() -> (Company, StayDates) {
  (co, stay) = with_forgotten_release()
  close_month(co.cleo, dec(1))
  (co, stay)
}

test "a stay's charges add up while the clock is in a closed month, and once it's put right" {
  play(() => {
    var (co, stay) = with_closed_year()
    wrong_day = each(dec(19), nov(24), dec(31))
    co.set_clock(from: jan(8), to: wrong_day)
    expect co.cleo.open_tab("/months").texts(css("tbody tr")) == [
      "January 2027 Open 1 $50.00",
      "December 2026 Closed 31 $1,300.00",
      "November 2026 Closed 28 $1,000.00",
    ]

    tab = co.ann.open_tab("/")
    expect tab.is_visible("Friday, January 1, 2027")
    expect tab.texts(css(".so-far strong")) == ["$2,350.00"]
    tab.click("Details of GEN-01")
    expect tab.texts(css(".stats dd"))[..2] == ["$2,350.00", "60"] and co.cost_of(stay) == 2350
    expect close_month(co.cleo, jan(1)) fails e
      and e.message == "January 2027 can't be closed until it has ended."

    co.set_clock(from: wrong_day, to: jan(8))
    expect co.ann.send(Server.stays.one(stay.id)).days == 67 and co.cost_of(stay) == 2700
  })
}

test "while the clock is in a closed month, a foreman can only release as of the first open day" {
  play(() => {
    var (co, stay) = with_closed_year()
    co.set_clock(from: jan(8), to: each(dec(19), nov(24)))
    tab = co.ann.open_tab("/")
    tab.click("Release GEN-01")
    expect tab.value("Last day") == "2027-01-01"
    expect co.ann.send(Server.moves.release(Seen.of(stay), dec(31))) fails e
      and e.message.contains("December 2026 is closed")
    expect co.ann.send(Server.moves.release(Seen.of(stay), jan(2))) fails e
      and e.message.contains("later than today")
    tab.click("Release it")
    expect tab.is_visible("This job has no machines.") and co.cost_of(stay) == 2350
  })
}

test "the lists of machines, a taking and a change of rates go by the first open day too" {
  play(() => {
    var (co, stay) = with_closed_year()
    co.cleo.send(Server.moves.release(Seen.of(stay), dec(20), "Forgotten"))
    co.set_rates(doubled, since: jan(5))
    co.set_clock(from: jan(8), to: nov(24))
    tab = co.ann.open_tab("/machines")
    expect tab.texts(css("tbody tr"))[1].ends_with("In the yard $100.00 $350.00 $1,000.00")
    tab.click("On site")
    choose(tab, "School", "gen")
    expect tab.value("First day") == "2027-01-01"
    tab.click("Back")
    expect tab.texts(css("[role=option] small"))[1] == usual_text

    expect co.set_rates(halved, since: date("2026-02-04"), reason: "A slip") fails e
      and e.message.contains("over 330 days ago")
    co.set_rates(halved)
    expect co.cost_of(record(co.ann, co.school, co.generator, jan(1))) == 50
    expect co.cost_of(stay) == 2000
  })
}

test "the list of machines shows today's rates, while a machine's form edits its latest" {
  play(() => {
    var co = set_up_in_january()
    _ = record(co.ann, co.school, co.generator, dec(1), dec(2))
    close_month(co.cleo, dec(1))
    co.set_rates(doubled, since: jan(5))
    co.set_clock(from: jan(8), to: dec(19))
    expect generators_row(co).ends_with("$100.00 $350.00 $1,000.00")

    tab = open_generators_form(co)
    expect tab.value("Daily rate") == "200.00"
    expect tab.texts(css("dialog li"))
      == ["First rates {usual_text}", "From Jan 5, 2027 {doubled_text}"]

    tab.type("Name", "Big generator")
    tab.click("Save")
    expect generators_row(co)
      == "GEN-01 Big generator Generator In the yard $100.00 $350.00 $1,000.00"
    co.set_clock(from: dec(19), to: jan(8))
    expect generators_row(co).ends_with("$200.00 $700.00 $2,000.00")
  })
}

fn generators_row(co: Company) -> Text { co.cleo.open_tab("/machines").texts(css("tbody tr"))[1] }

// With December closed and the clock put back, today is January 1, and a move can be days ahead.
test "no screen takes a later day for tomorrow" {
  set_time_limit(2m)
  play(() => {
    var co = set_up_in_january()
    _ = record(co.ann, co.school, co.generator, dec(1), dec(2))
    close_month(co.cleo, dec(1))
    day = jan(each(2, 3))
    stay = record(co.ann, co.school, co.compactor, day)
    _ = record(co.bo, co.bridge, co.generator, day_before(day), day_before(day))
    co.set_clock(from: jan(8), to: dec(19))

    var screens = ["/", "/stays/{stay.id}", "/machines"].map(path => co.ann.open_tab(path).screen())
    tab = co.ann.open_tab("/machines")
    tab.click("On site")
    tab.click("Take a machine for School")
    screens.push(tab.texts(css("dialog"))[0])
    tab.click(css("[role=option]", showing: "GEN-01"))
    tab.type("First day", "2027-01-02")
    expect tab.is_visible("Today is charged to Bridge, so your stay starts tomorrow.")
      == (day == jan(2))
    for screen in screens {
      expect screen.lower_ascii().contains("tomorrow") == (day == jan(2))
      expect screen.contains("Jan 3, 2027") == (day == jan(3))
    }
  })
}
