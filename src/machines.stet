// The fleet and its rates.
import calls { Edit }
import unicode
import server/backend { Staff, Tx, User }
import ../share/records { MachineDetails }
import ./state { State }

pub data Machine { key id: Text, details: MachineDetails, is_retired: Bool }

export query list(_user: User, db: State) -> List<Machine> {
  db.machines.all_by(it => it.tag).map(row => shown(row.key(), row.value()))
}

fn shown(id: Str, saved: state.Machine) -> Machine {
  Machine { id, details: saved.details, is_retired: saved.is_retired }
}

export mutation add(_: Staff, edit db: State, edit tx: Tx, details: MachineDetails) -> Text {
  id = tx.new_id()
  check_tag_is_free(db, id, details.tag)
  db.machines.insert(id, state.Machine { details })
  id
}

export mutation update(
  _: Staff,
  edit db: State,
  id: Text,
  change: Edit<MachineDetails>,
) -> MachineDetails {
  var machine = db.machine(id)
  machine.details = change.over(machine.details)
  check_tag_is_free(db, id, machine.details.tag)
  db.machines.put(id, machine)
  machine.details
}

fn check_tag_is_free(db: State, id: Str, tag: Str) {
  (owner_id, owner) = db.machines.find(it => it.tag, unicode.name_key(tag)) else return
  if owner_id != id {
    fail calls.invalid("{owner.details.name} already has that tag.", field: "tag")
  }
}
