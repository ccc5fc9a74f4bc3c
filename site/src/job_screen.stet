// One job, with what it has been charged for each stay and in each month.
import widgets/tabs
import ../../src/account
import ../../src/jobs
import ../../src/stays { ChargedStay }
import ./job_forms { EditJobDialog }
import ./job_log { JobLog }
import ./job_tables { MonthsTable, StaysTable }
import ./layout { Shell }
import ./words { money }

table Tab | label: Str {
  stays   | "By stay"
  months  | "By month"
  log     | "Log"
}

view JobScreen(id: Text, edit tab: Tab = :stays) at "/jobs/{id}" in Shell {
  live job = await Server.jobs.one(id)
  live job_stays = await Server.stays.of_job(id)
  live is_accountant = await Server.account.is_accountant()
  var is_editing = false

  <title>{@job.details.name}</title>
  <header>
    <hgroup>
      <h1>{@job.details.name}</h1>
      <p>
        "Job {@job.details.number} · {words.foremen(@job.foremen)}"
        if @job.is_finished { " · Finished" }
      </p>
    </hgroup>
    if @is_accountant {
      <div class="row">
        <button class="ghost" on.click={await Server.jobs.set_finished(id, not @job.is_finished)}>
          if @job.is_finished { "Reopen the job" } else { "Mark as finished" }
        </button>
        <button on.click={@is_editing = true}>"Change"</button>
      </div>
    }
  </header>
  <JobTotals job_stays={@job_stays}/>
  <tabs.Tabs id="job" aria-label="Charges" items={Tab.all} selected={@tab} on.select={@tab = value}>
    view label(item) { {item.label} }
  </tabs.Tabs>
  <tabs.Panel id="job">
    match @tab {
      :stays => <StaysTable job_stays={@job_stays}/>
      :log => <JobLog job_id={id}/>
      :months => <MonthsTable job_stays={@job_stays}/>
    }
  </tabs.Panel>
  if @is_editing {
    <EditJobDialog job={@job} on.close={@is_editing = false}/>
  }
}

view JobTotals(job_stays: List<ChargedStay>) {
  live charges = job_stays.flat_map(it => it.charges)
  live total = @charges.sum(it => it.amount)
  live closed = @charges.filter(it => it.is_closed).sum(it => it.amount)

  <dl class="stats">
    <div><dt>"Equipment cost so far"</dt><dd>{money(@total)}</dd></div>
    <div><dt>"In closed months"</dt><dd>{money(@closed)}</dd></div>
    <div><dt>"In open months"</dt><dd>{money(@total - @closed)}</dd></div>
    <div>
      <dt>"Machines on site"</dt>
      <dd>"{job_stays.count(it => it.stay.period.last_day is none and not it.stay.is_deleted)}"</dd>
    </div>
  </dl>
}
