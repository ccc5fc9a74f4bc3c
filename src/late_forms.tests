// The forms ask the accountant for a reason just when a change is a late correction.
import test_tabs { BrowserTab, css }
import server/scenarios { wait }
import ../share/period { dec, jan, nov }
import ./helpers/company { close_month, with_forgotten_release }
import ./helpers/screens { choose, open_generators_form }
import ./main { play }

with scenarios, test_tabs

const notice =
  "November 2026 is closed, so this is a late correction. December 2026 will take the difference."

fn give_reason(tab: BrowserTab, button: Str) {
  expect tab.is_visible(notice)
  tab.type("Reason", "   ")
  tab.click(button)
  expect tab.is_visible("November 2026 is closed, so give a reason of up to 200 characters.")
  tab.type("Reason", "A slip")
  tab.click(button)
  expect tab.count(css("dialog[open]")) == 0
}

test "the accountant releases a machine late, and records the stay that followed" {
  play(() => {
    (co, _) = with_forgotten_release()
    tab = co.cleo.open_tab("/")
    tab.click("Release GEN-01")
    tab.type("Last day", "2026-12-01")
    expect not tab.is_visible("Reason")
    tab.type("Last day", "2026-11-07")
    give_reason(tab, "Release it")

    choose(tab, "Bridge", "gen")
    expect not tab.is_visible("Reason")
    tab.type("First day", "2026-11-08")
    tab.type("Last day", "2026-11-21")
    give_reason(tab, "Take it")
    expect co.amounts_in(dec(1)) == [-650, 700]
  })
}

test "the accountant corrects a stay late, and deletes it" {
  play(() => {
    (co, stay) = with_forgotten_release()
    tab = co.cleo.open_tab("/stays/{stay.id}")
    tab.click("Correct the dates")
    tab.type("Last day", "2026-12-01")
    expect not tab.is_visible("Reason")
    tab.type("First day", "2026-11-30")
    give_reason(tab, "Save")
    expect co.amounts_in(dec(1)) == [-800]

    tab.click("Delete")
    give_reason(tab, "Delete it")
    expect tab.address() == "/jobs/{co.school}" and co.amounts_in(dec(1)) == [-1000]
  })
}

test "the accountant dates a change of rates in a closed month" {
  play(() => {
    (co, _) = with_forgotten_release()
    tab = open_generators_form(co)
    tab.type("Monthly rate", "900")
    expect not tab.is_visible("Reason")
    tab.type("These rates hold from", "2026-11-03")
    give_reason(tab, "Save")
    expect co.amounts_in(dec(1)) == [1100]
  })
}

test "a foreman isn't asked for a reason, but is told to ask the accountant" {
  play(() => {
    (co, _) = with_forgotten_release()
    tab = co.ann.open_tab("/")
    tab.click("Release GEN-01")
    tab.type("Last day", "2026-11-07")
    expect not tab.is_visible("Reason")
    tab.click("Release it")
    expect tab.is_visible("November 2026 is closed, so ask the accountant to make this change.")
  })
}

test "a form that's open during a close names the next month" {
  play(() => {
    (co, _) = with_forgotten_release()
    tab = co.cleo.open_tab("/")
    tab.click("Release GEN-01")
    tab.type("Last day", "{nov(7)}")
    tab.type("Reason", "Left on the 7th")
    close_month(co.cleo, dec(1))
    wait(5s)
    expect tab.has_text(css("dialog"), "January 2027 will take the difference.")
    tab.click("Release it")
    expect co.amounts_in(jan(1)) == [-1950]
  })
}

test "a form's reason of 201 characters is refused, and one of 200 is saved" {
  play(() => {
    (co, _) = with_forgotten_release()
    tab = co.cleo.open_tab("/")
    tab.click("Release GEN-01")
    tab.type("Last day", "{nov(7)}")
    tab.type("Reason", "x".repeat(201))
    tab.click("Release it")
    expect tab.is_visible("November 2026 is closed, so give a reason of up to 200 characters.")
    expect co.amounts_in(dec(1)) == [1300]
    tab.type("Reason", "x".repeat(200))
    tab.click("Release it")
    expect co.amounts_in(dec(1)) == [-650]
  })
}
