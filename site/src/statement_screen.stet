// One month's charges, which the accountant checks and then closes.
import calls
import icons { Icon }
import locale
import time { YearMonth }
import widgets/dialog
import ../../src/months { Statement }
import ./layout { Shell }
import ./statement_file
import ./statement_table { StatementTable }
import ./words { money }

view StatementScreen(month: YearMonth) at "/months/{month}" in Shell {
  live statement = await Server.months.statement(month)
  live job_totals = @statement.review.jobs

  <title>{words.month(month)}</title>
  <header>
    <hgroup><h1>{words.month(month)}</h1><p>{standing(@statement)}</p></hgroup>
    <div class="row">
      if not @statement.lines.is_empty() {
        <button on.click={statement_file.download(@statement)}>
          <Icon name={icons.download}/>"Download CSV"
        </button>
      }
      if @statement.status is :ready { <CloseButton statement={@statement}/> }
    </div>
  </header>
  <dl class="stats">
    <div><dt>"Total charges"</dt><dd>{money(@job_totals.sum(job => job.amount))}</dd></div>
    <div><dt>"Jobs charged"</dt><dd>"{@job_totals.size}"</dd></div>
    <div><dt>"Machine days"</dt><dd>{@job_totals.sum(job => job.days).with_commas()}</dd></div>
  </dl>
  <StatementTable lines={@statement.lines}/>
}

fn standing(statement: Statement) -> Text {
  match (statement.status, statement.closed_by) {
    (:closed, some(closer)) => "Closed by {closer.name} on {locale.moment_date(closer.at)}."
    (:closed, none) => "Closed."
    (:ready, _) => "Ready to close."
    (:waiting, _) => "Still open. Months are closed in order."
    (:running, _) => "These are its charges through today. It can be closed once it has ended."
  }
}

view CloseButton(statement: Statement) {
  live decision = calls.deciding_on(statement.review)

  <button
    class="primary"
    on.click={
      total = money(statement.review.jobs.sum(job => job.amount))
      question = "Close {words.month(statement.review.month)} at {total}?"
      if await dialog.confirm(question, detail: warning(statement), accept: "Close it") {
        await Server.months.close(@decision.seen)
      }
    }
  >
    <Icon name={icons.lock}/>"Close the month"
  </button>
}

// A forgotten release is the usual mistake in a closed month, so this points to it.
fn warning(statement: Statement) -> Text {
  finality = "No foreman will be able to add or change a move in it, and it can't be reopened."
  held = statement.lines.count(line => line.period.last_day is none and line.charge.days > 0)
  if held == 0 { return finality }
  "{finality} It charges for {held.with_noun("machine", "machines")} that nobody has released, so check that no release was forgotten."
}
