// The example in README.md, step by step. Change the two together.
import test_tabs { css, open_tab }
import time
import server/scenarios { move_clock }
import ../share/period { date, days_from, mar }
import ./helpers/company { generator }
import ./helpers/screens { sign_in_by_form, type_rates }
import ./main { play }

with scenarios, test_tabs

test "the example gives its amounts on a month's first or last day, and after a leap day" {
  set_time_limit(2m)
  play(() => {
    today = date(each("2027-01-01", "2027-01-08", "2027-03-31", "2028-03-01", "2028-12-31"))
    move_clock(24h * time.days_between(mar(1), today))
    first = today.year_month().first_day()
    tab = open_tab("/")
    sign_in_by_form(tab, "admin", "a-password")

    tab.click("Machines")
    tab.click("Add a machine")
    tab.type("Tag", "GEN-01")
    tab.type("Name", "Generator")
    type_rates(tab, generator().rates)
    tab.click("Add")

    tab.click("Jobs")
    tab.click("Add a job")
    tab.type("Job number", "2701")
    tab.type("Name", "School")
    tab.click("Add")

    tab.click("On site")
    tab.click("Take a machine for School")
    tab.click(css("[role=option]", showing: "GEN-01"))
    tab.type("First day", "{days_from(first, -3)}")
    tab.type("Last day", "{first}")
    tab.click("Take it")

    tab.click("School")
    expect tab.texts(css("tbody tr")) is [row] and row.ends_with("1 week 4 $350.00")

    tab.click("Months")
    tab.click(css("tbody tr:last-child a"))
    expect tab.texts(css(".stats dd")) == ["$300.00", "1", "3"]
    tab.click("Close the month")
    tab.click("Close it")

    tab.click("Months")
    expect tab.texts(css("tbody tr")) is [this_month, last_month]
      and this_month.ends_with("Open 1 $50.00")
      and last_month.ends_with("Closed 3 $300.00")
  })
}
