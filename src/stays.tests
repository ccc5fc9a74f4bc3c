// A stay's page, and a job's. stay.tests has the sums behind them.
import calls { Seen }
import test_tabs { css }
import server/scenarios
import ../share/period { feb, jan, nov }
import ./helpers/company { close_month, correct, record, set_up, set_up_in_january }
import ./main { play }
import ./moves

with scenarios, test_tabs

test "a stay shows how each month's charge was worked out" {
  play(() => {
    co = set_up()
    _ = record(co.ann, co.school, co.generator, jan(29))
    close_month(co.cleo, jan(1))
    tab = co.ann.open_tab("/")
    tab.click("Details of GEN-01")
    expect tab.texts(css(".stats dd")) == ["$1,350.00", "32", "$1,850.00"]
    expect tab.texts(css("tbody tr")) == [
      "January 2027 Closed 3 days 3 $300.00 $0.00 $300.00",
      "February 2027 Open 1 month + 3 days 31 $1,300.00 $300.00 $1,000.00",
      "March 2027 Open 1 month + 1 week 32 $1,350.00 $1,300.00 $50.00",
    ]
    expect tab.is_visible("3 more days")
  })
}

test "a job shows its own charges, by stay and by month" {
  play(() => {
    co = set_up()
    tab = co.ann.open_tab("/jobs/{co.school}")
    expect tab.is_visible("This job hasn't taken a machine yet.")
    _ = record(co.ann, co.school, co.generator, jan(29))
    _ = record(co.ann, co.school, co.compactor, feb(3), feb(10))
    _ = record(co.bo, co.bridge, co.compactor, feb(11))
    close_month(co.cleo, jan(1))

    tab.reload()
    expect tab.texts(css(".stats dd")) == ["$1,555.50", "$300.00", "$1,255.50", "1"]
    expect tab.texts(css("tbody tr")) == [
      "CMP-01 Plate compactor Feb 3 – Feb 10, 2027 1 week + 1 day 8 $205.50",
      "GEN-01 20 kW generator From Jan 29, 2027 1 month + 1 week 32 $1,350.00",
    ]
    tab.click("By month")
    expect tab.texts(css("tbody tr")) == [
      "March 2027 Open 1 $50.00",
      "February 2027 Open 36 $1,205.50",
      "January 2027 Closed 3 $300.00",
    ]
  })
}

test "a foreman can't see another job's charges" {
  play(() => {
    co = set_up()
    id = record(co.ann, co.school, co.generator, jan(29)).id
    expect co.bo.send(Server.stays.one(id)) fails e and e.kind is :forbidden
    expect co.bo.send(Server.stays.of_job(co.school)) fails e and e.kind is :forbidden
  })
}

test "a deleted stay that a closed statement lists keeps its page and its place in the list" {
  play(() => {
    co = set_up_in_january()
    (last_day, dates, price) = each(
      (some(nov(12)), "Nov 10 – Nov 12, 2026", "$300.00"),
      (none, "From Nov 10, 2026", "$1,000.00"),
    )
    stay = record(co.ann, co.school, co.generator, nov(10), last_day)
    close_month(co.cleo, nov(1))
    co.cleo.send(Server.moves.delete(Seen.of(stay), "Wrong job"))

    tab = (if each(true, false) { copy co.ann } else { copy co.cleo }).open_tab("/jobs/{co.school}")
    expect tab.texts(css(".stats dd")) == ["$0.00", price, "-{price}", "0"]
    expect tab.texts(css("tbody tr")) == ["GEN-01 20 kW generator {dates} Deleted 0 $0.00"]
    tab.click("GEN-01")
    expect tab.texts(css("hgroup .badge")) == ["Deleted"]
      and tab.count(css("main header button")) == 0
    expect tab.texts(css(".stats dd")) == ["$0.00", "0", "$0.00"]
      and not tab.is_visible("Another week")
    expect tab.texts(css("tbody b")) == [price, "-{price}"]
    expect tab.texts(css(".late-mark")) == ["Late correction -{price} · Wrong job"]
    tab.click("On site")
    expect not tab.is_visible("GEN-01")
  })
}

test "a job's list follows a late correction, even one that costs nothing" {
  play(() => {
    co = set_up_in_january()
    stay = record(co.ann, co.school, co.generator, nov(2), nov(6))
    close_month(co.cleo, nov(1))
    _ = correct(co.cleo, stay, nov(2), nov(8), reason: "Kept over the weekend")
    expect co.ann.open_tab("/jobs/{co.school}").texts(css("tbody tr"))
      == ["GEN-01 20 kW generator Nov 2 – Nov 8, 2026 1 week 7 $350.00"]
  })
}
