import test_tabs { css }
import server/scenarios
import ../share/period { feb, jan }
import ./company { close_month, record, set_up }
import ./main { play }

with scenarios, test_tabs

test "a stay shows how each month's charge was worked out" {
  play(() => {
    co = set_up()
    _ = record(co.ann, co.school, co.generator, jan(29))
    close_month(co.cleo, jan(1))
    tab = co.ann.open_tab("/")
    tab.click("Details of GEN-01")
    expect tab.texts(css(".stats dd")) == ["$1,350.00", "32", "$1,850.00"]
    expect tab.texts(css("tbody tr")) == [
      "January 2027 Closed 3 days 3 $300.00 $0.00 $300.00",
      "February 2027 Open 1 month + 3 days 31 $1,300.00 $300.00 $1,000.00",
      "March 2027 Open 1 month + 1 week 32 $1,350.00 $1,300.00 $50.00",
    ]
    expect tab.is_visible("3 more days")
  })
}

test "a job shows its own charges, by stay and by month" {
  play(() => {
    co = set_up()
    tab = co.ann.open_tab("/jobs/{co.school}")
    expect tab.is_visible("This job hasn't taken a machine yet.")
    _ = record(co.ann, co.school, co.generator, jan(29))
    _ = record(co.ann, co.school, co.compactor, feb(3), feb(10))
    _ = record(co.bo, co.bridge, co.compactor, feb(11))
    close_month(co.cleo, jan(1))

    tab.reload()
    expect tab.texts(css(".stats dd")) == ["$1,555.50", "$300.00", "$1,255.50", "1"]
    expect tab.texts(css("tbody tr")) == [
      "CMP-01 Plate compactor Feb 3 – Feb 10, 2027 1 week + 1 day 8 $205.50",
      "GEN-01 20 kW generator From Jan 29, 2027 1 month + 1 week 32 $1,350.00",
    ]
    tab.click("By month")
    expect tab.texts(css("tbody tr")) == [
      "March 2027 Open 1 $50.00",
      "February 2027 Open 36 $1,205.50",
      "January 2027 Closed 3 $300.00",
    ]
  })
}

test "a foreman can't see another job's charges" {
  play(() => {
    co = set_up()
    id = record(co.ann, co.school, co.generator, jan(29)).id
    expect co.bo.send(Server.stays.one(id)) fails e and e.kind is :forbidden
    expect co.bo.send(Server.stays.of_job(co.school)) fails e and e.kind is :forbidden
  })
}
