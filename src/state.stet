// What the server saves. Rows are held in memory, and each change is synced to a log on disk before
// the reply is sent. rules.stet says how they may change, and access.stet who may see them.
part access
part rules

import calls
import unicode
import server/backend { User }
import server/members
import server/saved_state
import server/store
import ../share/records { JobDetails, MachineDetails, Name }
import ./roles { Role }

pub type UserName = Name

pub data Machine { details: MachineDetails, is_retired: Bool = false }

pub data MachineIndexes { tag: store.Index<Text> }

pub MachineIndexes is store.Indexes<Text, Machine> {
  fn add_keys(edit self, _id: Text, machine: Machine) {
    @tag.add_unique(unicode.name_key(machine.details.tag))
  }
}

pub data Job { details: JobDetails, is_finished: Bool = false }

pub data JobIndexes { number: store.Index<Text> }

pub JobIndexes is store.Indexes<Text, Job> {
  fn add_keys(edit self, _id: Text, job: Job) {
    @number.add_unique(unicode.name_key(job.details.number))
  }
}

pub type State {
  // By user id. Show these to others, and not email addresses.
  pub names: store.Table<Text, UserName> = store.Table(),
  pub machines: store.Table<Text, Machine, store.InMemory, MachineIndexes> = store.Table(),
  pub jobs: store.Table<Text, Job, store.InMemory, JobIndexes> = store.Table(),
}

pub State is store.Tables

pub const database = saved_state.Database<State>.new()

// Users sign in with an email address that they've shown is theirs. Their session is in a cookie.
pub const store_options: saved_state.Options = saved_state.Options {
  members: members.Options {
    token_transport: :cookie,
    names: :confirmed_emails,
    top_role: Role.admin.rank(),  // An admin who leaves can then be removed by another.
  },
}
