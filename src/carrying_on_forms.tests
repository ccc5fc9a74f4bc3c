// Before it's sent, the form for taking a machine says whether that carries on a stay.
import calls { Seen }
import test_tabs { css }
import server/scenarios { wait }
import ../share/period { dec, jan, nov }
import ./helpers/company { close_month, doubled, record, set_up_in_january, with_december_stay }
import ./helpers/older_stores { before_dated_rates, saved_company }
import ./helpers/screens {
  choose, doubled_text, notices, open_take_form, quoted_rates, schools_log, usual_text,
}
import ./main { play, play_on }
import ./moves

with scenarios, test_tabs

fn carries_on(first_day: Str) -> Text {
  "This carries on the stay that began on {first_day}, at its rates of {usual_text}."
}

test "a machine that's released today and taken from tomorrow is back on site, in the same stay" {
  play(() => {
    co = set_up_in_january()
    _ = record(co.ann, co.school, co.generator, jan(4))
    tab = co.ann.open_tab("/")
    tab.click("Release GEN-01")
    tab.click("Release it")
    choose(tab, "School", "gen")
    expect tab.value("First day") == "2027-01-09" and notices(tab) == [carries_on("Jan 4, 2027")]
    expect tab.is_focused("Take it")
    tab.click("Take it")

    expect tab.texts(css(".stay-card header")) == ["GEN-01 20 kW generator $350.00 so far"]
    expect tab.texts(css(".outlook dd"))
      == ["2 more days", "Through Sun, Jan 10", "+$350.00", "Through Fri, Jan 15"]
    expect schools_log(co) == [
      "ann carried on the stay of GEN-01 from Jan 9, 2027",
      "ann released GEN-01 as of Jan 8, 2027",
      "ann took GEN-01 (From Jan 4, 2027)",
    ]
  })
}

test "the form shows the stay's rates, and the machine's after a gap" {
  play(() => {
    (co, stay) = with_december_stay()
    tab = open_take_form(each(co.ann, co.cleo), "School", dec(6), dec(8))
    expect notices(tab).is_empty() and quoted_rates(tab) == doubled_text
    tab.type("First day", "{dec(5)}")
    expect notices(tab) == [carries_on("Dec 1, 2026")] and quoted_rates(tab) == usual_text
    tab.click("Take it")
    expect co.cost_of(stay) == 450
  })
}

test "the form shows the rates of a stay that was saved before rates had dates" {
  play_on(before_dated_rates, () => {
    co = saved_company()
    tab = open_take_form(co.ann, "School", dec(3), dec(3))
    expect notices(tab).has(carries_on("Dec 1, 2026")) and quoted_rates(tab) == usual_text
    tab.click("Take it")
    expect co.cost_of(co.stay_from(dec(1))) == 300
  })
}

test "it doesn't speak of carrying on after another job's stay, or another machine's" {
  play(() => {
    co = set_up_in_january()
    _ = record(co.ann, co.school, co.generator, dec(1), dec(4))
    _ = record(co.ann, co.school, co.compactor, dec(1), dec(6))
    bo = open_take_form(co.bo, "Bridge", dec(5), dec(6))
    expect notices(bo).is_empty()
    bo.click("Take it")
    expect notices(open_take_form(co.ann, "School", dec(7), dec(8))).is_empty()
    expect co.bo.send(Server.moves.ended_stays(co.school, co.generator)) fails e
      and e.kind is :forbidden
  })
}

test "a form that's open follows the stay's deletion, and its month's close" {
  play(() => {
    co = set_up_in_january()
    stay = record(co.ann, co.school, co.generator, dec(28), dec(31))
    tab = open_take_form(co.ann, "School", jan(1), jan(3))
    expect notices(tab) == [carries_on("Dec 28, 2026")]
    close_month(co.cleo, dec(1))
    wait(5s)
    expect notices(tab) == [
      "The stay before this ended in December 2026, which is closed. So this starts a new stay. If the machine never left, ask the accountant to record this.",
    ]
    expect not tab.is_visible("Reason")

    co.cleo.send(Server.moves.delete(Seen.of(stay), "Never had it"))
    wait(5s)
    expect notices(tab).is_empty() and tab.value("Last day") == "2027-01-03"
  })
}

test "from the first open day, the accountant's form carries on a stay just if it has a reason" {
  play(() => {
    co = set_up_in_january()
    stay = record(co.ann, co.school, co.generator, nov(27), nov(30))
    close_month(co.cleo, nov(1))
    co.set_rates(doubled, since: dec(1))
    tab = open_take_form(co.cleo, "School", dec(1), dec(3))
    expect notices(tab) == [
      "The stay before this ended in November 2026, which is closed. Give a reason to carry it on as a late correction, or leave that blank to start a new stay.",
    ]

    reason = each("Never left", "", " \u{a0}")
    tab.type("Reason", reason)
    is_carried_on = reason == "Never left"
    expect notices(tab).has(carries_on("Nov 27, 2026")) == is_carried_on
    expect quoted_rates(tab) == if is_carried_on { usual_text } else { doubled_text }
    tab.click("Take it")
    expect (co.stay_from(nov(27)).period == stay.period) != is_carried_on
    expect co.amounts_in(dec(1)) == [if is_carried_on { 0 } else { 600 }]
  })
}

test "from a closed day, only the accountant's form offers to carry on a stay" {
  play(() => {
    co = set_up_in_january()
    stay = record(co.ann, co.school, co.generator, nov(2), nov(5))
    close_month(co.cleo, nov(1))
    expect notices(open_take_form(co.ann, "School", nov(6), nov(10))).is_empty()
    tab = open_take_form(co.cleo, "School", nov(6), nov(10))
    expect notices(tab) == [
      carries_on("Nov 2, 2026"),
      "November 2026 is closed, so this is a late correction. December 2026 will take the difference.",
    ]

    tab.type("Reason", "Missed")
    tab.click("Take it")
    expect co.cost_of(stay) == 550
  })
}

test "on a slow network, the form can't be sent before it has said so" {
  play(() => {
    co = set_up_in_january()
    _ = record(co.ann, co.school, co.generator, jan(4), jan(7))
    tab = co.ann.open_tab("/")
    tab.click("Take a machine for School")
    tab.set_network(:late_request(5s), only: "ended_stays")
    tab.click(css("[role=option]", showing: "GEN-01"))
    expect tab.is_visible("Looking for earlier stays…") and not tab.is_visible("Take it")
    wait(10s)
    expect notices(tab) == [carries_on("Jan 4, 2027")]
  })
}
