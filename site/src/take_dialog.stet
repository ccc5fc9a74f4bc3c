// Taking a machine for a job: first which machine, and then for which days.
import text_search
import time { Date }
import widgets/combobox
import widgets/dialog
import ../../src/jobs { Job }
import ../../src/machines { Machine }
import ./machine_label { KindIcon }
import ./take_form { TakeForm, is_held }
import ./words

pub view TakeDialog(job: Job, on.close) {
  live fleet = Server.machines.list()
  var chosen_id: Text? = none

  <dialog.Dialog aria-label="Taking a machine" class="machine-picker" on.close={on.close()}>
    if @fleet is some(fleet) {
      if fleet.machines.first_where(it => it.id == @chosen_id) is some(machine) {
        <TakeForm
          job={job}
          machine={machine}
          today={fleet.today}
          on.back={@chosen_id = none}
          on.close={on.close()}
        />
      } else {
        <div class="stack">
          <h2>"Take a machine for {job.details.name}"</h2>
          <MachinePicker
            fleet={fleet.machines}
            today={fleet.today}
            on.pick={@chosen_id = value.id}
          />
          <div class="row"><button class="end" on.click={on.close()}>"Cancel"</button></div>
        </div>
      }
    } else {
      <p class="muted">"Looking for machines…"</p>
    }
  </dialog.Dialog>
}

fn is_found_by(machine: Machine, search: Str) -> Bool {
  details = machine.details
  text_search.contains("{details.tag} {details.name} {details.kind.label}", search)
}

// A machine that a job still has is offered last, since an earlier stay may need recording.
view MachinePicker(fleet: List<Machine>, today: Date, on.pick: Machine) {
  var search = ""
  live matches =
    fleet.filter(it => not it.is_retired and is_found_by(it, @search)).sorted_by(is_held)
  live list = combobox.choices(@matches, mode: :always_open, on.pick: on.pick(value))

  <input
    type="search"
    aria-label="Find a machine"
    placeholder="Search by tag, name or kind"
    aria-controls={@list.id}
    aria-activedescendant={@list.active_id}
    value={edit @search}
    on.input={@list.start_over()}
    on.keydown={_ = @list.press(event)}
  />
  <combobox.Listbox list={@list} no_options="No machines were found.">
    view row(machine) {
      <div class="machine-option" class.muted={is_held(machine)}>
        <KindIcon kind={machine.details.kind}/>
        <div class="two-lines">
          <b>{machine.details.tag}</b> " {machine.details.name} "
          <small>
            if machine.booking is some(booking) {
              "At {booking.job_name} · {words.booking_note(booking, today)}"
            } else {
              "{words.all_rates(machine.todays_rates)}"
            }
          </small>
        </div>
      </div>
    }
  </combobox.Listbox>
}
