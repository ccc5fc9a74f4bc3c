// The accountant's dialogs for adding a machine and changing one.
import editing { Draft }
import locale
import time { Date }
import widgets/dialog
import ../../share/records { MachineDetails, MachineKind }
import ../../src/machines { Machine }
import ./late_reason { LateReason }
import ./layout { Field }
import ./words

pub view NewMachineDialog(on.close) {
  var draft = Draft<MachineDetails>.blank()

  <dialog.Dialog aria-label="New machine" on.close={on.close()}>
    <form
      edits={edit @draft}
      key={1}
      on.submit={
        _ = await Server.machines.add(form)
        on.close()
      }
    >
      <h2>"New machine"</h2>
      <MachineFields machine={edit @draft}/>
      <footer>
        <button type="button" on.click={on.close()}>"Cancel"</button>
        <button class="primary">"Add"</button>
      </footer>
    </form>
  </dialog.Dialog>
}

pub view EditMachineDialog(machine: Machine, on.close) {
  var draft = Draft.of(machine.details)
  var rates_from: Date? = none

  <dialog.Dialog aria-label="Change a machine" on.close={on.close()}>
    <form
      edits={edit @draft}
      key={machine.id}
      on.submit={
        await Server.machines.update(machine.id, form)
        on.close()
      }
    >
      <h2>"Change {machine.details.tag}"</h2>
      <MachineFields machine={edit @draft}/>
      <Field label="These rates hold from" name="rates_from" type="date" value={edit @rates_from}/>
      <p class="muted">
        if machine.is_new {
          "New rates need a day, and earlier days will keep the first rates. "
          "To fix a mistake, enter a day no later than the machine's first use."
        } else {
          "Leave that blank for today. Stays that begin on that day or later move to the new rates, "
          "and earlier ones keep theirs."
        }
      </p>
      <LateReason day={@rates_from}/>
      <footer>
        <button type="button" on.click={on.close()}>"Cancel"</button>
        <button class="primary">"Save"</button>
      </footer>
    </form>
    <RateHistory machine={machine}/>
  </dialog.Dialog>
}

// Each set of rates began on the day when the one before it was replaced.
view RateHistory(machine: Machine) {
  live all_rates = machine.earlier_rates.map(it => it.rates) + [machine.details.rates]

  <h3>"Rates so far"</h3>
  <ul class="list">
    for i, rates in @all_rates key i {
      <li>
        <div>
          if i == 0 {
            "First rates"
          } else {
            "From {locale.date(machine.earlier_rates[i - 1].replaced_on)}"
          }
          " "
          <small>{words.all_rates(rates)}</small>
        </div>
      </li>
    }
  </ul>
}

view MachineFields(edit machine: Draft<MachineDetails>) {
  <div class="fields">
    <Field label="Tag" value={edit @machine.tag} placeholder="GEN-01" required/>
    <label>
      "Kind"
      <select value={edit @machine.kind}>
        for kind in MachineKind.all { <option value={kind.name}>{kind.label}</option> }
      </select>
    </label>
  </div>
  <Field label="Name" value={edit @machine.name} placeholder="20 kW towable generator" required/>
  <div class="fields">
    <Field label="Daily rate" inputmode="decimal" value={edit @machine.rates.day} required/>
    <Field label="Weekly rate" inputmode="decimal" value={edit @machine.rates.week} required/>
    <Field label="Monthly rate" inputmode="decimal" value={edit @machine.rates.month} required/>
  </div>
  <p class="muted">"The monthly rate covers 28 days."</p>
}
