// Putting a stay right, for as long as its months are open.
import calls
import editing { Draft }
import router
import widgets/dialog
import widgets/toasts
import ../../src/moves { StayDates }
import ../../src/stays { Stay, StayDetails }
import ./layout { Field }
import ./month_badge { MonthBadge }

pub view Corrections(details: StayDetails) {
  var is_editing = false

  if not details.is_start_closed and details.why_locked is none {
    <DeleteButton stay={details.stay} job_id={details.job.id}/>
  }
  if details.is_end_closed {
    <MonthBadge is_closed={true}/>
  } else if details.why_locked is none {
    <button on.click={@is_editing = true}>"Correct the dates"</button>
  }
  if @is_editing {
    <DatesDialog details={details} on.close={@is_editing = false}/>
  }
}

view DeleteButton(stay: Stay, job_id: Text) {
  live decision = calls.deciding_on(StayDates { id: stay.id, period: stay.period })

  <button
    class="ghost"
    on.click={
      detail = "Do this if it was recorded by mistake. The job will be charged nothing for it."
      if await dialog.confirm(
        "Delete this stay?",
        detail: detail,
        accept: "Delete it",
        is_destructive: true,
      ) {
        await Server.moves.delete(@decision.seen)
        toasts.show("The stay has been deleted.")
        router.replace("/jobs/{job_id}")
      }
    }
  >
    "Delete"
  </button>
}

view DatesDialog(details: StayDetails, on.close) {
  var draft = Draft.of(details.stay.period)

  <dialog.Dialog aria-label="Correcting a stay" on.close={on.close()}>
    <form
      edits={edit @draft}
      key={details.stay.id}
      on.submit={
        await Server.moves.correct(details.stay.id, form)
        on.close()
      }
    >
      <h2>"When did this job have {details.stay.machine.tag}?"</h2>
      <div class="fields">
        <Field
          label="First day"
          type="date"
          value={edit @draft.first_day}
          disabled={details.is_start_closed}
          required
        />
        <Field label="Last day" type="date" value={edit @draft.last_day}/>
      </div>
      <p class="muted">
        if details.is_start_closed {
          "The first day is in a closed month, so it can't change. "
        } else {
          "A new first day gives the stay that day's rates. "
        }
        "Leave the last day blank if the machine is still on site."
      </p>
      <footer>
        <button type="button" on.click={on.close()}>"Cancel"</button>
        <button class="primary">"Save"</button>
      </footer>
    </form>
  </dialog.Dialog>
}
