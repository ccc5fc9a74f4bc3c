// The accountant's screens.
import calls { Edit, Seen }
import test_tabs { css }
import server/scenarios { wait }
import ../share/period { Period, dec, feb, jan, nov }
import ./helpers/company { Company, close_month, correct, record, set_up, with_forgotten_release }
import ./main { play }
import ./moves

with scenarios, test_tabs

fn with_three_stays() -> Company {
  co = set_up()
  _ = record(co.ann, co.school, co.generator, jan(29))
  _ = record(co.bo, co.bridge, co.compactor, jan(27), feb(1))
  _ = record(co.ann, co.school, co.compactor, feb(28), feb(28))
  co
}

test "the accountant is reminded to close each month in turn" {
  play(() => {
    tab = with_three_stays().cleo.open_tab("/months/2027-02")
    expect not tab.is_visible("Close the month")
    tab.click("On site")
    tab.click("Review it")
    tab.click("Close the month")
    expect tab.is_visible("Close January 2027 at $460.00?")
    expect tab.has_text(css("dialog"), "1 machine that nobody has released")
    tab.click("Close it")
    expect tab.is_visible("Closed by cleo on Mar 1, 2027.")
      and not tab.is_visible("Close the month")

    tab.click("Months")
    expect tab.texts(css("tbody tr")) == [
      "March 2027 Open 1 $50.00",
      "February 2027 Ready to close 30 $1,045.50",
      "January 2027 Closed 8 $460.00",
    ]
  })
}

test "a statement shows its working, and reads the same once it's closed" {
  play(() => {
    co = with_three_stays()
    for month in [jan(1), feb(1)][..each(0, 2)] { close_month(co.cleo, month) }
    tab = co.cleo.open_tab("/months/2027-02")
    expect tab.texts(css(".stats dd")) == ["$1,045.50", "2", "30"]
    expect tab.texts(css("tbody b")) == ["$1,045.50", "$0.00"]
    expect tab.texts(css("tbody tr")).filter(row => row.contains("priced as")) == [
      "CMP-01 Plate compactor Feb 28, 2027 1 day, priced as 1 day 1 $45.50 $0.00 $45.50",
      "GEN-01 20 kW generator From Jan 29, 2027 31 days, priced as 1 month + 3 days 28 $1,300.00 $300.00 $1,000.00",
      "CMP-01 Plate compactor Jan 27 – Feb 1, 2027 6 days, priced as 1 week 1 $160.00 $160.00 $0.00",
    ]
  })
}

test "a month isn't closed on figures that changed while the accountant was being asked" {
  play(() => {
    co = set_up()
    stay = record(co.ann, co.school, co.generator, feb(20))
    tab = co.cleo.open_tab("/months/2027-02")
    tab.click("Close the month")
    co.ann.send(Server.moves.release(Seen.of(stay), feb(21)))
    wait(5s)
    tab.click("Close it")
    expect tab.has_text(css("body"), "changed since") and tab.is_visible("Ready to close.")
    tab.click("Close the month")
    expect tab.is_visible("Close February 2027 at $200.00?")
  })
}

test "a month isn't closed if a release in it was undone while the accountant was being asked" {
  play(() => {
    co = set_up()
    stay = record(co.ann, co.school, co.generator, feb(26), feb(28))
    tab = co.cleo.open_tab("/months/2027-02")
    tab.click("Close the month")
    expect not tab.has_text(css("dialog"), "nobody has released")

    // February has the same days and total either way.
    undo = Edit.of(stay.period, Period { first_day: feb(26) })
    _ = co.ann.send(Server.moves.correct(stay.id, undo))
    wait(5s)
    tab.click("Close it")
    expect tab.has_text(css("body"), "changed since") and tab.is_visible("Ready to close.")
    tab.click("Close the month")
    expect tab.has_text(css("dialog"), "1 machine that nobody has released")
  })
}

test "the months begin empty, and are hidden from a foreman" {
  play(() => {
    co = set_up()
    tab = co.cleo.open_tab("/months")
    expect tab.texts(css("tbody tr")) == ["March 2027 Open 0 $0.00"]
    tab.click("March 2027")
    expect tab.is_visible("No machine was on a site in this month.")
    expect not co.ann.open_tab("/").is_visible("Months")
    expect co.ann.open_tab("/months").is_visible("You don't have permission to do that.")
  })
}

test "a statement downloads as a spreadsheet, which is a draft until the month is closed" {
  play(() => {
    co = with_three_stays()
    close_month(co.cleo, jan(1))
    tab = co.cleo.open_tab("/months/2027-02")
    tab.click("Download CSV")
    expect tab.downloads()[0].body.starts_with("\u{feff}")

    // The writer puts quotes around the cells of a row that has a plus sign in it.
    expect tab.downloads()[0].text().replace(`"`, "").lines() == [
      "Job number,Job,Tag,Machine,First day,Last day,Days this month,Days so far,Priced as,Price so far,Charged before,Charge,Late correction,Reason",
      "2701,School,CMP-01,Plate compactor,2027-02-28,2027-02-28,1,1,1 day,45.50,0.00,45.50,,",
      "2701,School,GEN-01,20 kW generator,2027-01-29,,28,31,1 month + 3 days,1300.00,300.00,1000.00,,",
      "2702,Bridge,CMP-01,Plate compactor,2027-01-27,2027-02-01,1,6,1 week,160.00,160.00,0.00,,",
    ]

    tab.click("Months")
    tab.click("January 2027")
    tab.click("Download CSV")
    expect tab.downloads().map(file => file.name)
      == ["equipment-2027-02-draft.csv", "equipment-2027-01.csv"]
  })
}

// The month's lines on the screen, and in its download.
fn read_statement(co: Company, month: Str) -> (List<Text>, List<Text>) {
  tab = co.cleo.open_tab("/months/{month}")
  tab.click("Download CSV")
  rows = tab.texts(css("tbody tr")).filter(row => row.contains("priced as"))
  file = tab.downloads().last() else panic("it was just downloaded")
  (rows, file.text().lines()[1..].map(line => Text(line)))
}

test "a late correction is marked on the statement and in its download, and a closed month's isn't" {
  play(() => {
    (co, stay) = with_forgotten_release()
    november = read_statement(co, "2026-11")
    released = correct(co.cleo, stay, nov(3), nov(7), reason: "Left on the 7th")
    december = read_statement(co, "2026-12")
    expect december.0 == [
      "GEN-01 20 kW generator Nov 3 – Nov 7, 2026 5 days, priced as 1 week Late correction -$650.00 · Left on the 7th 0 $350.00 $1,000.00 -$650.00",
    ]
    expect december.1.map(row => row.replace(`"`, "")) == [
      "2701,School,GEN-01,20 kW generator,2026-11-03,2026-11-07,0,5,1 week,350.00,1000.00,-650.00,-650.00,Left on the 7th",
    ]
    expect co.cleo.open_tab("/months/2026-12").texts(css(".stats dd")) == ["-$650.00", "1", "0"]

    close_month(co.cleo, dec(1))
    _ = correct(co.cleo, released, nov(3), nov(4), reason: "=1+1")
    expect read_statement(co, "2026-11") == november and read_statement(co, "2026-12") == december
    expect read_statement(co, "2027-01").1[0].replace(`"`, "").ends_with(",-150.00,-150.00,'=1+1")
  })
}

test "a close doesn't warn of a stay that was deleted before it was released" {
  play(() => {
    (co, stay) = with_forgotten_release()
    co.cleo.send(Server.moves.delete(Seen.of(stay), "Never had it"))
    tab = co.cleo.open_tab("/months/2026-12")
    tab.click("Close the month")
    expect tab.is_visible("Close December 2026 at -$1,000.00?")
    expect not tab.has_text(css("dialog"), "nobody has released")
  })
}
