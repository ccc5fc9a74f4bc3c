// Driving the page, and reading it back.
import test_tabs { BrowserTab, css }
import time { Date }
import server/scenarios { TestClient }
import ../../share/rates { Rates }
import ./company { Company }

// The generator's sets of rates, as the screens word them.
pub const usual_text = "$100 a day · $350 a week · $1,000 a month"
pub const doubled_text = "$200 a day · $700 a week · $2,000 a month"
pub const halved_text = "$50 a day · $175 a week · $500 a month"

pub fn sign_in_by_form(tab: BrowserTab, name: Str, password: Str) {
  tab.type("Email", "{name}@example.com")
  tab.type("Password", password)
  tab.click("Sign in")
}

pub fn toasts(tab: BrowserTab) -> List<Text> {
  tab.texts(css("[data-kind]")).map(text => text.replace(" ×", ""))
}

// The notices and warnings in the open dialog.
pub fn notices(tab: BrowserTab) -> List<Text> { tab.texts(css("dialog .alert")) }

// ## Taking a machine

// From the first screen, picks the one machine that this search finds.
pub fn choose(tab: BrowserTab, job: Str, search: Str) {
  tab.click("Take a machine for {job}")
  tab.type("Find a machine", search)
  tab.click(css("[role=option]"))
}

// Fills in the form for taking the generator.
pub fn open_take_form(person: TestClient, job: Str, first_day: Date, last_day: Date) -> BrowserTab {
  tab = person.open_tab("/")
  choose(tab, job, "gen")
  tab.type("First day", "{first_day}")
  tab.type("Last day", "{last_day}")
  tab
}

pub fn quoted_rates(tab: BrowserTab) -> Text { tab.texts(css("dialog .two-lines small"))[0] }

// ## Changing the generator

pub fn open_generators_form(co: Company) -> BrowserTab {
  tab = co.cleo.open_tab("/machines")
  tab.click("Manage GEN-01")
  tab.click("Change rates or details")
  tab
}

pub fn type_rates(tab: BrowserTab, rates: Rates) {
  tab.type("Daily rate", "{rates.day}")
  tab.type("Weekly rate", "{rates.week}")
  tab.type("Monthly rate", "{rates.month}")
}

// ## A job's log

// Each entry has a line, with the newest first, and a late correction's reason has another.
pub fn log_lines(tab: BrowserTab) -> List<Text> { tab.texts(css(".log p")) }

pub fn schools_log(co: Company) -> List<Text> {
  log_lines(co.ann.open_tab("/jobs/{co.school}?tab=log"))
}
