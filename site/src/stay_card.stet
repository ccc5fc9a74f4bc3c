// A machine that's on site, with what it has cost and what keeping it would add.
import locale
import time { Date }
import ../../share/outlook { Outlook }
import ../../share/period { day_after, days_from }
import ../../src/stays { Stay }
import ./machine_label { MachineLabel }
import ./release_dialog { ReleaseButton }
import ./words { money }

pub view StayCard(stay: Stay, today: Date) {
  live days = stay.period.days_through(today)
  live ahead = outlook.after_days(stay.rates, @days)
  live machine = stay.machine

  <article class="card stay-card">
    <header>
      <MachineLabel
        tag={@machine.tag}
        name={@machine.name}
        kind={@machine.kind}
        href="/stays/{stay.id}"
      />
      <p class="so-far">
        <strong>{money(@ahead.price_so_far)}</strong> " " <small>"so far"</small>
      </p>
    </header>
    if has_week_ahead(stay, today) { <WeekAhead ahead={@ahead} today={today}/> }
    <footer>
      <p class="muted">
        if @days == 0 {
          "Starts {words.coming_day(stay.period.first_day, today)}"
        } else {
          "Day {@days}, priced as {words.mix(@ahead.mix)}"
        }
      </p>
      <div class="row">
        <a class="button ghost" href="/stays/{stay.id}" aria-label="Details of {@machine.tag}">
          "Details"
        </a>
        if @days > 0 { <ReleaseButton stay={stay} today={today}/> }
      </div>
    </footer>
  </article>
}

// The quote counts from tomorrow, so it would be wrong for a stay that starts later.
pub fn has_week_ahead(stay: Stay, today: Date) -> Bool { stay.period.first_day <= day_after(today) }

pub view WeekAhead(ahead: Outlook, today: Date) {
  <dl class="outlook">
    <div>
      <dt>"Already paid for"</dt>
      if ahead.paid_days_left == 0 {
        <dd>"No more days"</dd>
      } else {
        <dd class="success">{ahead.paid_days_left.with_noun("more day", "more days")}</dd>
      }
      <dd class="muted">
        if ahead.paid_days_left == 0 {
          "Tomorrow adds {money(ahead.next_days[0])}"
        } else {
          "Through {words.weekday_and_day(days_from(today, ahead.paid_days_left))}"
        }
      </dd>
    </div>
    <div>
      <dt>"Another week"</dt>
      if ahead.another_week == 0 {
        <dd class="success">"Nothing more"</dd>
      } else {
        <dd>"+{money(ahead.another_week)}"</dd>
      }
      <dd class="muted">"Through {words.weekday_and_day(days_from(today, 7))}"</dd>
    </div>
  </dl>
  <ol class="next-days" aria-label="What each of the next seven days adds">
    for i, extra in ahead.next_days key i {
      <li class.paid={i < ahead.paid_days_left} class.costs={extra > 0}>
        <span>{locale.date(days_from(today, i + 1), :short_weekday)}</span>
        " "
        <b>
          if i < ahead.paid_days_left { "Paid" } else { "{words.short_money(extra)}" }
        </b>
      </li>
    }
  </ol>
}
