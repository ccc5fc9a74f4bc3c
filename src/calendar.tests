import test_tabs { BrowserTab, css }
import server/scenarios { wait }
import ../share/period { feb, jan }
import ../share/records { JobDetails }
import ./helpers/company { record, set_up }
import ./jobs
import ./machines
import ./main { play }

with scenarios, test_tabs

// The first lane has the days' numbers, so the first machine's is lane 2.
fn bar_attribute(tab: BrowserTab, lane: Int, job: Str, name: Str) -> Text? {
  tab.attribute(css(".lane:nth-child({lane}) .bar", text: job), name)
}

test "each stay is drawn over its days, and links to its charges only for its own foremen" {
  play(() => {
    co = set_up()
    stay = record(co.ann, co.school, co.generator, jan(29), feb(3))
    _ = record(co.bo, co.bridge, co.generator, feb(20))
    _ = record(co.bo, co.bridge, co.compactor, feb(8), feb(12))

    tab = co.ann.open_tab("/calendar")
    expect tab.texts(css(".name b")) == ["CMP-01", "GEN-01"]
      and tab.texts(css(".bar")) == ["Bridge"]
    expect bar_attribute(tab, 3, "Bridge", "style") == "grid-column: 1 / span 1;"

    tab.click("Earlier")
    expect tab.is_visible("February 2027") and tab.count(css(".bar")) == 3
    expect bar_attribute(tab, 2, "Bridge", "style") == "grid-column: 8 / span 5;"
    expect bar_attribute(tab, 3, "School", "style") == "grid-column: 1 / span 3;"
    expect bar_attribute(tab, 3, "Bridge", "style") == "grid-column: 20 / span 9;"
    expect bar_attribute(tab, 3, "School", "href") == "/stays/{stay.id}"
    expect bar_attribute(tab, 3, "Bridge", "href") is none

    tab.click("Earlier")
    expect tab.texts(css(".bar")) == ["School"]
  })
}

test "a retired machine is only drawn in a month when it worked, if just on the last day" {
  play(() => {
    co = set_up()
    _ = record(co.ann, co.school, co.generator, feb(28), feb(28))
    co.cleo.send(Server.machines.set_retired(co.generator, true))
    tab = co.ann.open_tab("/calendar")
    expect tab.texts(css(".name b")) == ["CMP-01"]
    tab.click("Earlier")
    expect bar_attribute(tab, 3, "School", "style") == "grid-column: 28 / span 1;"
  })
}

test "a foreman with only a keyboard can read which job had a machine for one day" {
  play(() => {
    co = set_up()
    _ = record(co.bo, co.bridge, co.generator, feb(8), feb(8))
    tab = co.ann.open_tab("/calendar?month=2027-02")
    tab.press_in("Later", "tab")
    tab.press("tab")
    wait(1s)
    expect tab.is_focused(css(".bar"))
    expect tab.has_text(css("[role=tooltip]"), "Bridge: Feb 8, 2027")
  })
}

test "two jobs with one name are told apart" {
  play(() => {
    co = set_up()
    namesake = co.cleo.send(Server.jobs.add(JobDetails { number: "2703", name: "School" }))
    _ = record(co.ann, co.school, co.generator, feb(8), feb(12))
    _ = record(co.cleo, namesake, co.compactor, feb(8), feb(12))
    tab = co.cleo.open_tab("/calendar?month=2027-02")
    expect tab.texts(css(".row > .badge")) == ["2701 · School", "2703 · School"]
    expect tab.count(css(".bar.hue-1")) == 1 and tab.count(css(".bar.hue-2")) == 1
    expect bar_attribute(tab, 2, "School", "data-tip") == "2703 · School: Feb 8 – Feb 12, 2027"
  })
}
