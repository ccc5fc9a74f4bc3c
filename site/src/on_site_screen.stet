// The first screen: the machines that each job has, and what it would cost to keep them.
import icons { Icon }
import locale
import time { Date }
import ../../src/account
import ../../src/months
import ../../src/stays { Site }
import ./layout { Shell }
import ./stay_card { StayCard }
import ./take_dialog { TakeDialog }
import ./words

view OnSiteScreen() at "/" in Shell {
  live on_site = await Server.stays.on_site()
  live is_accountant = await Server.account.is_accountant()

  <title>"On site"</title>
  <header>
    <hgroup><h1>"On site"</h1><p>{locale.date(@on_site.today, :full)}</p></hgroup>
  </header>
  if @is_accountant { <ClosingReminder/> }
  if @on_site.sites.is_empty() { <NoJobs is_accountant={@is_accountant}/> }
  for site in @on_site.sites key site.job.id { <SiteSection site={site} today={@on_site.today}/> }
}

view ClosingReminder() {
  live ready = Server.months.ready_to_close()

  if @ready is some(some(month)) {
    <div class="alert warning notice">
      <p>"{words.month(month)} has ended, and is ready to close."</p>
      <a class="button" href="/months/{month}">"Review it"</a>
    </div>
  }
}

view NoJobs(is_accountant: Bool) {
  if is_accountant {
    <div class="card stack">
      <h2>"Getting started"</h2>
      <ol>
        <li>
          <a href="/machines">"Add your machines"</a>
          ", each with a daily, a weekly and a monthly rate."
        </li>
        <li><a href="/people">"Invite your foremen"</a> "."</li>
        <li><a href="/jobs">"Add your jobs"</a> ", and say who runs each."</li>
      </ol>
    </div>
  } else {
    <p class="empty">"You aren't on a job yet. Ask the accountant to add you to one."</p>
  }
}

view SiteSection(site: Site, today: Date) {
  live details = site.job.details
  var is_taking = false

  <section aria-label="Machines at {@details.name}">
    <header>
      <hgroup>
        <h2><a href="/jobs/{site.job.id}">{@details.name}</a></h2>
        <p>"Job {@details.number} · {words.foremen(site.job.foremen)}"</p>
      </hgroup>
      <button
        class="primary"
        aria-label="Take a machine for {@details.name}"
        on.click={@is_taking = true}
      >
        <Icon name={icons.plus}/>"Take a machine"
      </button>
    </header>
    if @is_taking {
      <TakeDialog job={site.job} on.close={@is_taking = false}/>
    }
    if site.stays.is_empty() {
      <p class="empty">"This job has no machines."</p>
    } else {
      <div class="stay-cards">
        for stay in site.stays { <StayCard stay={stay} today={today}/> }
      </div>
    }
  </section>
}
