// Putting a stay right. Once its months are closed, only an accountant can.
import calls
import editing { Draft }
import router
import widgets/dialog
import widgets/toasts
import ../../src/moves { StayDates }
import ../../src/stays { Stay, StayDetails }
import ./late_reason { LateReason }
import ./layout { Field }
import ./month_badge { MonthBadge }

pub view Corrections(details: StayDetails) {
  var is_editing = false

  if details.why_locked is none {
    if details.may_correct_late or not details.is_start_closed { <DeleteButton details={details}/> }
    if details.may_correct_late or not details.is_end_closed {
      <button on.click={@is_editing = true}>"Correct the dates"</button>
    }
  }
  if details.is_end_closed and not details.may_correct_late { <MonthBadge is_closed={true}/> }
  if @is_editing {
    <DatesDialog details={details} on.close={@is_editing = false}/>
  }
}

const about_deleting =
  "Do this if it was recorded by mistake. The job will be charged nothing for it."

view DeleteButton(details: StayDetails) {
  live decision = calls.deciding_on(StayDates { id: details.stay.id, period: details.stay.period })
  var is_asking_why = false

  fn leave() {
    toasts.show("The stay has been deleted.")
    router.replace("/jobs/{details.job.id}")
  }

  <button
    class="ghost"
    on.click={
      if details.is_start_closed {
        @is_asking_why = true
      } else if await dialog.confirm(
        "Delete this stay?",
        detail: about_deleting,
        accept: "Delete it",
        is_destructive: true,
      ) {
        await Server.moves.delete(@decision.seen)
        leave()
      }
    }
  >
    "Delete"
  </button>
  if @is_asking_why {
    <dialog.Dialog aria-label="Deleting a stay" on.close={@is_asking_why = false}>
      <form
        on.submit={
          await Server.moves.delete(@decision.seen, form)
          leave()
        }
      >
        <h2>"Delete this stay?"</h2>
        <p>{about_deleting}</p>
        <LateReason day={details.stay.period.first_day}/>
        <footer>
          <button type="button" on.click={@is_asking_why = false}>"Cancel"</button>
          <button class="danger">"Delete it"</button>
        </footer>
      </form>
    </dialog.Dialog>
  }
}

view DatesDialog(details: StayDetails, on.close) {
  var draft = Draft.of(details.stay.period)
  live is_start_fixed = details.is_start_closed and not details.may_correct_late

  <dialog.Dialog aria-label="Correcting a stay" on.close={on.close()}>
    <form
      edits={edit @draft}
      key={details.stay.id}
      on.submit={
        await Server.moves.correct(details.stay.id, form)
        on.close()
      }
    >
      <h2>"When did this job have {details.stay.machine.tag}?"</h2>
      <div class="fields">
        <Field
          label="First day"
          type="date"
          value={edit @draft.first_day}
          disabled={@is_start_fixed}
          required
        />
        <Field label="Last day" type="date" value={edit @draft.last_day}/>
      </div>
      <p class="muted">
        if @is_start_fixed {
          "The first day is in a closed month, so ask the accountant if it's wrong. "
        } else {
          "A new first day gives the stay that day's rates. "
        }
        "Leave the last day blank if the machine is still on site."
      </p>
      <LateReason
        day={
          if @draft.value() is some(typed) {
            details.stay.period.earliest_change(typed)
          } else {
            none
          }
        }
      />
      <footer>
        <button type="button" on.click={on.close()}>"Cancel"</button>
        <button class="primary">"Save"</button>
      </footer>
    </form>
  </dialog.Dialog>
}
