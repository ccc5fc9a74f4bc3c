// The fleet, with where each machine is and what it costs.
import fields
import icons { Icon }
import time { Date }
import extra/data_table { DataTable, column }
import widgets/menus
import ../../share/rates { Money }
import ../../share/records { MachineKind }
import ../../src/account
import ../../src/machines { Machine }
import ./layout { Shell }
import ./machine_forms { EditMachineDialog, NewMachineDialog }
import ./machine_label { MachineLabel }
import ./words { money }

data Row {
  id: Text,
  tag: Text,
  name: Text,
  kind: MachineKind,
  is_retired: Bool,
  place: Text,
  booking_note: Text,
  day: Money,
  week: Money,
  month: Money,
}

Row is fields.Fields

fn row_of(machine: Machine, today: Date) -> Row {
  details = machine.details
  booking = if machine.is_retired { none } else { machine.booking }
  Row {
    id: machine.id,
    tag: details.tag,
    name: details.name,
    kind: details.kind,
    is_retired: machine.is_retired,
    place: if machine.is_retired { "Retired" } else { booking?.job_name else "In the yard" },
    booking_note: booking.map(it => words.booking_note(it, today)) else "",
    day: machine.todays_rates.day,
    week: machine.todays_rates.week,
    month: machine.todays_rates.month,
  }
}

fn columns() -> List<data_table.Column> {
  kinds =
    MachineKind.all.map(kind => data_table.FilterOption { value: kind.name, label: kind.label })
  [
    column("tag", "Machine", also_shows: ["name"]),
    column("kind", "Kind", options: kinds, cell_class: "wide-only"),
    column("place", "Where", filter: true, also_shows: ["booking_note"]),
    column("day", "Day"),
    column("week", "Week"),
    column("month", "Month"),
    data_table.actions_column("Actions"),
  ]
}

view MachinesScreen() at "/machines" in Shell {
  live fleet = await Server.machines.list()
  live is_accountant = await Server.account.is_accountant()
  live rows = @fleet.machines.map(machine => row_of(machine, @fleet.today))
  live table = data_table.table(@rows, row => row.id, columns(), default_sort: "tag")
  var is_adding = false
  var editing_id: Text? = none

  <title>"Machines"</title>
  <header>
    <hgroup><h1>"Machines"</h1><p>"A month's rate covers 28 days."</p></hgroup>
    if @is_accountant {
      <button class="primary" on.click={@is_adding = true}>
        <Icon name={icons.plus}/>"Add a machine"
      </button>
    }
  </header>
  <DataTable table={@table} label="Fleet" empty="No machines have been added yet.">
    view cell(row, field) {
      match field {
        "tag" => <MachineLabel tag={row.tag} name={row.name} kind={row.kind}/>
        "place" => <Place row={row}/>
        "day" => "{money(row.day)}"
        "week" => "{money(row.week)}"
        "month" => "{money(row.month)}"
        "actions" => if @is_accountant {
          <MachineMenu row={row} on.change={@editing_id = row.id}/>
        }
        else => "{@table.cell_text(row, field)}"
      }
    }
  </DataTable>
  if @is_adding { <NewMachineDialog on.close={@is_adding = false}/> }
  if @fleet.machines.first_where(machine => machine.id == @editing_id) is some(machine) {
    <EditMachineDialog machine={machine} on.close={@editing_id = none}/>
  }
}

view Place(row: Row) {
  live is_out = not row.booking_note.is_empty()

  <div class="two-lines">
    <span class="status" class.warning={@is_out} class.success={not @is_out and not row.is_retired}>
      {row.place}
    </span>
    " "
    <small>{row.booking_note}</small>
  </div>
}

view MachineMenu(row: Row, on.change) {
  <menus.Menu class="ghost icon" aria-label="Manage {row.tag}">
    view label() { <Icon name={icons.ellipsis}/> }
    <menus.MenuItem on.click={on.change()}>"Change rates or details"</menus.MenuItem>
    <menus.MenuItem on.click={await Server.machines.set_retired(row.id, not row.is_retired)}>
      if row.is_retired { "Return to service" } else { "Retire" }
    </menus.MenuItem>
  </menus.Menu>
}
