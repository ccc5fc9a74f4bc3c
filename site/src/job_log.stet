// Who recorded what for a job, with the newest first.
import avatar { Avatar }
import locale
import ../../src/log { Entry }
import ./words

pub view JobLog(job_id: Text) {
  var cursor: Text? = none
  live page = Server.log.newest(job_id, @cursor)

  if @page is some(page) {
    if page.entries.is_empty() { <p class="empty">"Nothing has been recorded yet."</p> }
    <ul class="list log">
      for entry in page.entries {
        <li>
          <Avatar name={entry.person}/>
          <div>
            <p>"{entry.person} {deed(entry)}"</p>
            if entry.reason is some(reason) { <p class="reason">"Late correction: {reason}"</p> }
            <small>{locale.date_time(entry.at)}</small>
          </div>
        </li>
      }
    </ul>
    <div class="row">
      if @cursor is not none { <button on.click={@cursor = none}>"Newest"</button> }
      if page.next is not none {
        <button class="end" on.click={@cursor = page.next}>"Older"</button>
      }
    </div>
  }
}

fn deed(entry: Entry) -> Text {
  tag = entry.tag
  match entry.event {
    :took(period) => "took {tag} ({words.dates(period)})"
    :carried_on(days) => {
      until = if days.last_day is some(last) { " to {locale.date(last)}" } else { "" }
      "carried on the stay of {tag} from {locale.date(days.first_day)}{until}"
    }
    :released(day) => "released {tag} as of {locale.date(day)}"
    :corrected(was, now) => "corrected {tag}: {words.dates(was)} → {words.dates(now)}"
    :repriced(rates) => "repriced {tag} at {words.all_rates(rates)}"
    :repriced_stay(period, rates) =>
      "repriced {tag} ({words.dates(period)}) at {words.all_rates(rates)}"
    :deleted(period) => "deleted a stay of {tag} ({words.dates(period)})"
  }
}
