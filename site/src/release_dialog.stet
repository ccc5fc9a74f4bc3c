// Releasing a machine, with what the stay then comes to.
import calls
import time { Date }
import widgets/dialog
import widgets/toasts
import ../../share/pricing
import ../../src/moves { StayDates }
import ../../src/stays { Stay }
import ./late_reason { LateReason }
import ./layout { Field }
import ./words { money }

pub view ReleaseButton(stay: Stay, today: Date) {
  live decision = calls.deciding_on(StayDates { id: stay.id, period: stay.period })
  var is_open = false
  var typed_day: Date? = none

  <button aria-label="Release {stay.machine.tag}" on.click={(@is_open, @typed_day) = (true, today)}>
    "Release"
  </button>
  if @is_open {
    <dialog.Dialog aria-label="Releasing a machine" on.close={@is_open = false}>
      <form
        on.submit={
          await Server.moves.release(@decision.seen, form)
          toasts.show("{stay.machine.tag} has been released.", kind: :success)
          @is_open = false
        }
      >
        <h2>"When did you last have {stay.machine.tag}?"</h2>
        <Field label="Last day" name="last_day" type="date" value={edit @typed_day} required/>
        if @typed_day is some(last_day) and stay.period.first_day <= last_day <= today {
          <FinalPrice stay={stay} last_day={last_day}/>
        }
        <LateReason day={@typed_day}/>
        <footer>
          <button type="button" on.click={@is_open = false}>"Cancel"</button>
          <button class="primary" autofocus>"Release it"</button>
        </footer>
      </form>
    </dialog.Dialog>
  }
}

view FinalPrice(stay: Stay, last_day: Date) {
  live days = stay.period.days_through(last_day)
  live mix = pricing.cheapest_mix(stay.rates, @days)

  <p class="alert" role="status">
    "A stay of {@days.with_noun("day", "days")} comes to {money(@mix.cost(stay.rates))}, priced as {words.mix(@mix)}."
  </p>
}
