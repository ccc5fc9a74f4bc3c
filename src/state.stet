// What the server saves. Rows are held in memory, and each change is synced to a log on disk before
// the reply is sent. rules.stet says how they may change, and access.stet who may see them.
part access
part rules

import calls
import time { Date }
import unicode
import server/backend { User }
import server/members
import server/saved_state
import server/store
import ./stay { Stay }
import ./dates
import ../share/records { JobDetails, MachineDetails, Name }
import ./roles { Role }

pub type UserName = Name

pub data Machine { details: MachineDetails, is_retired: Bool = false }

pub data MachineIndexes { tag: store.Index<Text> }

pub MachineIndexes is store.Indexes<Text, Machine> {
  fn add_keys(edit self, _id: Text, machine: Machine) {
    @tag.add_unique(unicode.name_key(machine.details.tag))
  }
}

pub data Job { details: JobDetails, is_finished: Bool = false }

pub data JobIndexes { number: store.Index<Text> }

pub JobIndexes is store.Indexes<Text, Job> {
  fn add_keys(edit self, _id: Text, job: Job) {
    @number.add_unique(unicode.name_key(job.details.number))
  }
}

pub data StayIndexes { machine: store.Index<Text>, job: store.Index<Text> }

pub StayIndexes is store.Indexes<Text, Stay> {
  fn add_keys(edit self, _id: Text, stay: Stay) {
    @machine.add(stay.machine_id)
    @job.add(stay.job_id)
  }
}

pub type State {
  // By user id. Show these to others, and not email addresses.
  pub names: store.Table<Text, UserName> = store.Table(),
  pub machines: store.Table<Text, Machine, store.InMemory, MachineIndexes> = store.Table(),
  pub jobs: store.Table<Text, Job, store.InMemory, JobIndexes> = store.Table(),

  // The tables from here on are private, so other modules can only read them through access.stet.
  stays: store.Table<Text, Stay, store.InMemory, StayIndexes> = store.Table(),
}

pub State is store.Tables

pub const database = saved_state.Database<State>.new()

// Users sign in with an email address that they've shown is theirs. Their session is in a cookie.
pub const store_options: saved_state.Options = saved_state.Options {
  members: members.Options {
    token_transport: :cookie,
    names: :confirmed_emails,
    top_role: Role.admin.rank(),  // An admin who leaves can then be removed by another.
  },
}

pub fn State.add_stay(edit self, id: Str, take stay: Stay) {
  @check_machine_is_free(id, stay)
  @stays.insert(id, stay)
}

pub fn State.replace_stay(edit self, id: Str, take stay: Stay) {
  @check_machine_is_free(id, stay)
  @stays.put(id, stay)
}

fn State.check_machine_is_free(self, id: Str, stay: Stay) {
  other = @clashes(id, stay).first() else return
  (tag, job) = (@machine(other.machine_id).details.tag, @job(other.job_id).details.name)
  since = dates.in_words(other.period.first_day)
  fail calls.invalid(match other.period.last_day {
    some(last) => "{tag} is charged to {job} from {since} through {dates.in_words(last)}."
    none => "{tag} is charged to {job} from {since}, and hasn't been released."
  })
}

// The other stays that have this one's machine on any of its days.
fn State.clashes(self, id: Str, stay: Stay) -> List<Stay> {
  claim result.is_empty() == every other_id: Text {
    if @stays.row(other_id) is some(other) and other_id != id { not stay.clashes_with(other) }
  }

  rows = @stays.all_with_key(it => it.machine, stay.machine_id).to_list()
  rows.filter(((other_id, other)) => other_id != id and stay.clashes_with(other)).map(row => row.1)
}
