// Taking a machine for a job: first which machine, and then for which days.
import locale
import text_search
import time { Date }
import widgets/combobox
import widgets/dialog
import widgets/toasts
import ../../share/period { day_after }
import ../../share/rates { rates_on }
import ../../share/records { reason_in }
import ../../src/jobs { Job }
import ../../src/machines { Machine }
import ../../src/moves { EndedStay, Taken, Terms }
import ./late_reason { LateReason }
import ./layout { Field }
import ./machine_label { KindIcon }
import ./words

pub view TakeDialog(job: Job, on.close) {
  live fleet = Server.machines.list()
  var chosen_id: Text? = none

  <dialog.Dialog aria-label="Taking a machine" class="machine-picker" on.close={on.close()}>
    if @fleet is some(fleet) {
      if fleet.machines.first_where(it => it.id == @chosen_id) is some(machine) {
        <TakeForm
          job={job}
          machine={machine}
          today={fleet.today}
          on.back={@chosen_id = none}
          on.close={on.close()}
        />
      } else {
        <div class="stack">
          <h2>"Take a machine for {job.details.name}"</h2>
          <MachinePicker
            fleet={fleet.machines}
            today={fleet.today}
            on.pick={@chosen_id = value.id}
          />
          <div class="row"><button class="end" on.click={on.close()}>"Cancel"</button></div>
        </div>
      }
    } else {
      <p class="muted">"Looking for machines…"</p>
    }
  </dialog.Dialog>
}

fn is_held(machine: Machine) -> Bool {
  machine.booking is some(booking) and booking.period.last_day is none
}

fn is_found_by(machine: Machine, search: Str) -> Bool {
  details = machine.details
  text_search.contains("{details.tag} {details.name} {details.kind.label}", search)
}

// A machine that a job still has is offered last, since an earlier stay may need recording.
view MachinePicker(fleet: List<Machine>, today: Date, on.pick: Machine) {
  var search = ""
  live matches =
    fleet.filter(it => not it.is_retired and is_found_by(it, @search)).sorted_by(is_held)
  live list = combobox.choices(@matches, mode: :always_open, on.pick: on.pick(value))

  <input
    type="search"
    aria-label="Find a machine"
    placeholder="Search by tag, name or kind"
    aria-controls={@list.id}
    aria-activedescendant={@list.active_id}
    value={edit @search}
    on.input={@list.start_over()}
    on.keydown={_ = @list.press(event)}
  />
  <combobox.Listbox list={@list} no_options="No machines were found.">
    view row(machine) {
      <div class="machine-option" class.muted={is_held(machine)}>
        <KindIcon kind={machine.details.kind}/>
        <div class="two-lines">
          <b>{machine.details.tag}</b> " {machine.details.name} "
          <small>
            if machine.booking is some(booking) {
              "At {booking.job_name} · {words.booking_note(booking, today)}"
            } else {
              "{words.all_rates(machine.todays_rates)}"
            }
          </small>
        </div>
      </div>
    }
  </combobox.Listbox>
}

view TakeForm(job: Job, machine: Machine, today: Date, on.back, on.close) {
  live first_free_day = machine.booking?.period.last_day.map(day => day_after(day)) else today
  var typed_day: Date? = none
  var is_day_blank = false
  var typed_reason = ""
  live first_day = @typed_day else @first_free_day
  live starts_tomorrow = not @is_day_blank and @first_day == day_after(today)
  live ended = Server.moves.ended_stays(job.id, machine.id)
  live earlier = (@ended?.stays else []).first_where(it => day_after(it.last_day) == @first_day)
  live needs_reason = @earlier is some(stay) and stay.last_day == @ended?.closed_through
  live carried_on = if @needs_reason and reason_in(@typed_reason) is none { none } else { @earlier }
  live rates =
    @carried_on?.rates else rates_on(@first_day, machine.earlier_rates, machine.details.rates)

  // While the field is blank, the rest of the form keeps to the date that it had.
  fn enter_first_day(text: Str) {
    day = Date.parse(text)
    @is_day_blank = day is none
    if day is not none { @typed_day = day }
  }

  // The form waits, so that it can't be sent before it has said that it carries on a stay.
  if @ended is none {
    <p class="muted">"Looking for earlier stays…"</p>
    return
  }

  // allow(unchecked-edit): This adds a stay, and only suggests its first day.
  <form
    on.submit={
      // The form will have followed any change by the time that the answer comes.
      said = Terms {
        is_carried_on: @carried_on is not none,
        first_day: @carried_on?.first_day else @first_day,
        rates: @rates,
      }

      taken = await Server.moves.take_machine(job.id, machine.id, form)
      charged = "{machine.details.tag} is charged to {job.details.name}"
      if taken.terms == said {
        toasts.show("{charged}.", kind: :success)
      } else {
        notice = "{charged}, but not as the form said. {what_was_saved(taken)}"
        toasts.show(notice, kind: :warning, duration: 0s)
      }

      on.close()
    }
  >
    <h2>"Take {machine.details.tag} for {job.details.name}"</h2>
    <p class="two-lines">
      {machine.details.name} " " <small>{words.all_rates(@rates)}</small>
    </p>
    if @carried_on is some(stay) {
      <p class="alert" role="status">
        "This carries on the stay that began on {locale.date(stay.first_day)}, at its rates of {words.all_rates(stay.rates)}."
      </p>
    }
    if machine.booking is some(booking) {
      if is_held(machine) {
        <p class="alert warning">
          "{booking.job_name} hasn't released it, so you can only record a stay that ended before {locale.date(booking.period.first_day)}."
        </p>
      } else if booking.period.last_day == today and @starts_tomorrow and @carried_on is none {
        <p class="alert warning">
          "Today is charged to {booking.job_name}, so your stay starts tomorrow."
        </p>
      }
    }
    <div class="fields">
      <Field
        label="First day"
        name="first_day"
        type="date"
        value="{@first_free_day}"
        on.input={enter_first_day(value)}
        required
      />
      <Field label="Last day" name="last_day" type="date"/>
    </div>
    <p class="muted">"Leave the last day blank unless the machine has already gone."</p>
    <LateReason day={@typed_day}/>
    if @needs_reason and @earlier is some(stay) {
      <ClosedRelease
        stay={stay}
        may_correct_late={@ended?.may_correct_late == true}
        reason={edit @typed_reason}
      />
    }
    <footer>
      <button type="button" on.click={on.back()}>"Back"</button>
      <button class="primary" autofocus>"Take it"</button>
    </footer>
  </form>
}

fn what_was_saved(taken: Taken) -> Text {
  (day, rates) = (locale.date(taken.terms.first_day), words.all_rates(taken.terms.rates))
  if taken.terms.is_carried_on {
    return "The stay that began on {day} was carried on, at {rates}."
  }

  started = "A new stay was started on {day}, at {rates}."
  if not taken.is_kept_apart { return started }
  month = words.month(day_after(taken.terms.first_day, days: -1).year_month())
  "{started} {month} is closed, which kept it apart from the stay before. The accountant can join them."
}

// The stay before this one ended on the last closed day, so carrying it on is a late correction.
view ClosedRelease(stay: EndedStay, may_correct_late: Bool, edit reason: Text) {
  <p class="alert warning" role="status">
    "The stay before this ended in {words.month(stay.last_day.year_month())}, which is closed. "
    if may_correct_late {
      "Give a reason to carry it on as a late correction, or leave that blank to start a new stay."
    } else {
      "So this starts a new stay. If the machine never left, ask the accountant to record this."
    }
  </p>
  if may_correct_late {
    <Field label="Reason" name="reason" autocomplete="off" maxlength="200" value={edit @reason}/>
  }
}
