// The first screen, where foremen do their work.
import test_tabs { css }
import server/scenarios { wait }
import ../share/period { feb }
import ./helpers/company { record, set_up }
import ./helpers/users { invited, signed_in }
import ./main { play }

with scenarios, test_tabs

test "a foreman sees what's paid for, and what another week would cost" {
  play(() => {
    co = set_up()
    _ = record(co.ann, co.school, co.generator, feb(25))
    _ = record(co.ann, co.school, co.compactor, feb(1), feb(3))
    _ = record(co.bo, co.bridge, co.compactor, feb(28))

    tab = co.ann.open_tab("/")
    expect tab.texts(css("h2")) == ["School"]
    expect tab.texts(css(".stay-card header")) == ["GEN-01 20 kW generator $350.00 so far"]
    expect tab.is_visible("Day 5, priced as 1 week")
    expect tab.texts(css(".outlook dd"))
      == ["2 more days", "Through Wed, Mar 3", "+$350.00", "Through Mon, Mar 8"]
    expect tab.texts(css(".next-days li"))
      == ["Tue Paid", "Wed Paid", "Thu $100", "Fri $100", "Sat $100", "Sun $50", "Mon $0"]
    expect tab.count(css(".next-days .paid")) == 2 and tab.count(css(".next-days .costs")) == 4

    // Two days cost 91, and nine cost a week and two days.
    expect co.bo.open_tab("/").texts(css(".outlook dd"))
      == ["No more days", "Tomorrow adds $45.50", "+$160.00", "Through Mon, Mar 8"]
    expect co.cleo.open_tab("/").texts(css("h2")) == ["School", "Bridge"]
  })
}

test "a screen that's left open overnight moves on to the next day" {
  play(() => {
    co = set_up()
    _ = record(co.ann, co.school, co.generator, feb(9))
    wait(14h + 50m)
    tab = co.ann.open_tab("/")
    expect tab.is_visible("7 more days") and tab.is_visible("Nothing more")
    wait(20m)
    expect tab.is_visible("6 more days") and tab.is_visible("+$100.00")
  })
}

test "someone with no jobs is told what to do" {
  play(() => {
    expect invited("ann").0.open_tab("/").has_text(css("main"), "Ask the accountant")
    expect signed_in("admin").open_tab("/").is_visible("Getting started")
  })
}
