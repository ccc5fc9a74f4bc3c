// The form for taking a machine that has been chosen. take_terms.stet works out what it promises.
import locale
import time { Date }
import ../../share/period { day_after }
import ../../src/jobs { Job }
import ../../src/machines { Machine }
import ../../src/moves
import ./late_reason { LateReason, ReasonToCarryOn }
import ./layout { Field }
import ./take_terms
import ./words

pub view TakeForm(job: Job, machine: Machine, today: Date, on.back, on.close) {
  live ended_stays = Server.moves.ended_stays(job.id, machine.id)
  var first_day = FirstDay {}
  var reason = ""

  // The form waits, so that it can't be sent before it has said that it carries on a stay.
  if @ended_stays is none { <p class="muted">"Looking for earlier stays…"</p> }

  ended = @ended_stays else return
  day = @first_day.date(machine, today)
  terms = take_terms.expected(machine, ended, day, @reason)

  // allow(unchecked-edit): This adds a stay, and only suggests its first day.
  <form
    on.submit={
      said = terms  // The form will have followed any change by the time that the answer comes.
      taken = await Server.moves.take_machine(job.id, machine.id, form)
      take_terms.tell_sender(job, machine, said, taken)
      on.close()
    }
  >
    <h2>"Take {machine.details.tag} for {job.details.name}"</h2>
    <p class="two-lines">
      {machine.details.name} " " <small>{words.all_rates(terms.rates)}</small>
    </p>
    if terms.is_carried_on {
      <p class="alert" role="status">
        "This carries on the stay that began on {locale.date(terms.first_day)}, at its rates of {words.all_rates(terms.rates)}."
      </p>
    }
    <BookingWarning
      machine={machine}
      today={today}
      starts_on={if terms.is_carried_on or @first_day.is_blank { none } else { day }}
    />
    <div class="fields">
      <Field
        label="First day"
        name="first_day"
        type="date"
        value="{first_free_day(machine, today)}"
        on.input={@first_day.enter(value)}
        required
      />
      <Field label="Last day" name="last_day" type="date"/>
    </div>
    <p class="muted">"Leave the last day blank unless the machine has already gone."</p>
    <LateReason day={@first_day.typed}/>
    if take_terms.closed_release(ended, day) is some(last_day) {
      <ReasonToCarryOn
        last_day={last_day}
        may_correct_late={ended.may_correct_late}
        reason={edit @reason}
      />
    }
    <footer>
      <button type="button" on.click={on.back()}>"Back"</button>
      <button class="primary" autofocus>"Take it"</button>
    </footer>
  </form>
}

// The field for the first day follows the machine's first free day until another is typed. While
// it's blank, the rest of the form keeps to the date that it had.
data FirstDay { typed: Date? = none, is_blank: Bool = false }

fn FirstDay.enter(edit self, text: Str) {
  day = Date.parse(text)
  self = FirstDay { typed: day else @typed, is_blank: day is none }
}

fn FirstDay.date(self, machine: Machine, today: Date) -> Date {
  @typed else first_free_day(machine, today)
}

fn first_free_day(machine: Machine, today: Date) -> Date {
  machine.booking?.period.last_day.map(day_after) else today
}

pub fn is_held(machine: Machine) -> Bool {
  machine.booking is some(booking) and booking.period.last_day is none
}

// Says which job is in the way. `starts_on` is none unless the form shows a new stay's first day.
view BookingWarning(machine: Machine, today: Date, starts_on: Date?) {
  booking = machine.booking else return

  if is_held(machine) {
    <p class="alert warning">
      "{booking.job_name} hasn't released it, so you can only record a stay that ended before {locale.date(booking.period.first_day)}."
    </p>
  } else if booking.period.last_day == today and starts_on == day_after(today) {
    <p class="alert warning">
      "Today is charged to {booking.job_name}, so your stay starts tomorrow."
    </p>
  }
}
