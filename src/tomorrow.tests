// A screen only says "tomorrow" of the day after today, which is January 8, 2027.
import test_tabs
import server/scenarios
import ../share/period { dec, jan }
import ./company { record, set_up_in_january }
import ./main { play }
import ./on_site { choose }

with scenarios, test_tabs

const starts_tomorrow = "Today is charged to Bridge, so your stay starts tomorrow."

test "the form stops saying that a stay starts tomorrow when an earlier first day is entered" {
  play(() => {
    co = set_up_in_january()
    _ = record(co.bo, co.bridge, co.generator, jan(7), jan(8))
    tab = co.ann.open_tab("/")
    choose(tab, "School", "gen")
    expect tab.value("First day") == "2027-01-09" and tab.is_visible(starts_tomorrow)
    tab.type("First day", "2026-12-01")
    expect not tab.is_visible(starts_tomorrow)
    tab.type("First day", "2027-01-09")
    expect tab.is_visible(starts_tomorrow)

    tab.type("First day", "2026-12-01")
    tab.type("Last day", "2026-12-04")
    tab.click("Take it")
    expect co.cost_of(co.stay_from(dec(1))) == 350
  })
}
