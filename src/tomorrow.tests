// A screen only says "tomorrow" of the day after today. Each scene begins on January 8, 2027.
import test_tabs { css }
import server/scenarios
import ../share/period { day_after, dec, jan }
import ./helpers/company { close_month, record, set_up_in_january }
import ./helpers/screens { choose }
import ./main { play }

with scenarios, test_tabs

const starts_tomorrow = "Today is charged to Bridge, so your stay starts tomorrow."

test "the form stops saying that a stay starts tomorrow when an earlier first day is entered" {
  play(() => {
    co = set_up_in_january()
    _ = record(co.bo, co.bridge, co.generator, jan(7), jan(8))
    tab = co.ann.open_tab("/")
    choose(tab, "School", "gen")
    expect tab.value("First day") == "2027-01-09" and tab.is_visible(starts_tomorrow)
    tab.type("First day", "2026-12-01")
    expect not tab.is_visible(starts_tomorrow)
    tab.type("First day", "2027-01-09")
    expect tab.is_visible(starts_tomorrow)

    tab.type("First day", "2026-12-01")
    tab.type("Last day", "2026-12-04")
    tab.click("Take it")
    expect co.cost_of(co.stay_from(dec(1))) == 350
  })
}

test "whatever is typed, it says so just if today is another job's and the first day is tomorrow" {
  play(() => {
    co = set_up_in_january()
    released = each(none, some(jan(7)), some(jan(8)))
    _ = record(co.bo, co.bridge, co.generator, jan(7), released)
    tab = co.ann.open_tab("/")
    choose(tab, "School", "gen")
    for typed in ["2027-01-09", "", "2027-01-08", "2027-01-10", "2026-01-09", "2027-01-09"] {
      tab.type("First day", typed)
      expect tab.screen().contains("tomorrow") == (released == jan(8) and typed == "2027-01-09")
    }
  })
}

// With December closed and the clock put back, today is January 1, and a move can be days ahead.
test "no screen takes a later day for tomorrow" {
  set_time_limit(2m)
  play(() => {
    var co = set_up_in_january()
    _ = record(co.ann, co.school, co.generator, dec(1), dec(2))
    close_month(co.cleo, dec(1))
    day = jan(each(2, 3))
    stay = record(co.ann, co.school, co.compactor, day)
    _ = record(co.bo, co.bridge, co.generator, day_after(day, days: -1), day_after(day, days: -1))
    co.set_clock(from: jan(8), to: dec(19))

    var screens = ["/", "/stays/{stay.id}", "/machines"].map(path => co.ann.open_tab(path).screen())
    tab = co.ann.open_tab("/machines")
    tab.click("On site")
    tab.click("Take a machine for School")
    screens.push(tab.texts(css("dialog"))[0])
    tab.click(css("[role=option]", showing: "GEN-01"))
    tab.type("First day", "2027-01-02")
    expect tab.is_visible(starts_tomorrow) == (day == jan(2))
    for screen in screens {
      expect screen.lower_ascii().contains("tomorrow") == (day == jan(2))
      expect screen.contains("Jan 3, 2027") == (day == jan(3))
    }
  })
}
