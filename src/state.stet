// What the server saves. Rows are held in memory, and each change is synced to a log on disk before
// the reply is sent. rules.stet says how they may change, and access.stet who may see them.
part access
part change_specs
part changes
part closing_proofs
part rule_helpers
part rules
part specs
part taking_specs

import calls
import time { Date }
import unicode
import zone { Zone }
import server/backend { Staff, User }
import server/members
import server/saved_state
import server/store
import ../share/period { Period, day_after }
import ../share/pricing
import ../share/rates { EarlierRates, Rates, rates_on }
import ../share/records { JobDetails, MachineDetails, Name, Reason, reason_in }
import ./dates
import ./log { Event, event_between }
import ./roles { Role }
import ./stay {
  Stay, a_close_charges_one_month, a_correction_leaves_charges_right, ends_a_month, is_whole_month,
}

pub type UserName = Name

// `details` has its latest rates. Use `rates_on` for those of a day, even today.
pub data Machine {
  details: MachineDetails,
  is_retired: Bool = false,
  earlier_rates: List<EarlierRates> = [],
}

pub fn Machine.rates_on(self, day: Date) -> Rates { rates_on(day, @earlier_rates, @details.rates) }

fn Machine.set_rates(edit self, since: Date, rates: Rates) {
  claim every day: Date {
    @rates_on(day) == if day < since { (old self).rates_on(day) } else { rates }
  }

  kept = @earlier_rates.find_where(it => since <= it.replaced_on) else @earlier_rates.size
  replaced = @earlier_rates.get(kept)?.rates else @details.rates
  @earlier_rates.truncate(kept)
  @earlier_rates.push(EarlierRates { replaced_on: since, rates: replaced })
  @details.rates = rates
}

pub data MachineIndexes { tag: store.Index<Text> }

pub MachineIndexes is store.Indexes<Text, Machine> {
  fn add_keys(edit self, _id: Text, machine: Machine) {
    @tag.add_unique(unicode.name_key(machine.details.tag))
  }
}

pub data Job { details: JobDetails, is_finished: Bool = false }

pub data JobIndexes { number: store.Index<Text> }

pub JobIndexes is store.Indexes<Text, Job> {
  fn add_keys(edit self, _id: Text, job: Job) {
    @number.add_unique(unicode.name_key(job.details.number))
  }
}

pub data StayIndexes {
  machine: store.Index<Text>,
  job: store.Index<Text>,
  last_day: store.Index<Int>,  // a day number, since a proof can't follow a walk by dates
  corrected_late: store.Index<Bool>,
}

const end_of_time = Date { year: 9999, month: 12, day: 31 }

pub StayIndexes is store.Indexes<Text, Stay> {
  fn add_keys(edit self, _id: Text, stay: Stay) {
    @machine.add(stay.machine_id)
    @job.add(stay.job_id)
    if not stay.is_deleted {
      @last_day.add((stay.period.last_day else end_of_time).day_number())
    }

    if stay.late_reason is not none { @corrected_late.add(true) }
  }
}

pub data Closing { user_id: Text, at: Moment }

// It has a reason if it's for a late correction.
pub data LogEntry {
  user_id: Text,
  at: Moment,
  machine_id: Text,
  event: Event,
  reason: Reason? = none,
}

pub type State {
  // By user id. Show these to others, and not email addresses.
  pub names: store.Table<Text, UserName> = store.Table(),
  pub machines: store.Table<Text, Machine, store.InMemory, MachineIndexes> = store.Table(),
  pub jobs: store.Table<Text, Job, store.InMemory, JobIndexes> = store.Table(),
  pub readonly closed_through: Date? = none,  // the last day of the latest closed month

  // The tables from here on are private, so other modules only get their rows from access.stet.
  stays: store.Table<Text, Stay, store.InMemory, StayIndexes> = store.Table(),
  closings: store.Table<Date, Closing> = store.Table(),  // by the month's last day
  // by job, with the oldest first
  log_entries: store.Table<(Text, Text), LogEntry> = store.Table(),

  // A late correction leaves its reason here, and the same change moves it into the log.
  reason_to_log: Reason? = none,

  // `record_taking` leaves its outcome for the log in the same way. The log is written from the
  // rows before and after a change, and in those, carrying on a stay looks just like a correction.
  is_carrying_on: Bool = false,
}

pub State is store.Tables

pub const database = saved_state.Database<State>.new()

// Users sign in with an email address that they've shown is theirs. Their session is in a cookie.
pub const store_options: saved_state.Options = saved_state.Options {
  members: members.Options {
    token_transport: :cookie,
    names: :confirmed_emails,
    top_role: Role.admin.rank(),  // An admin who leaves can then be removed by another.
  },
  max_change_bytes: 256 << 20,  // One change saves the largest close that routes.stet lets in.
}

pub fn State.is_closed(self, day: Date) -> Bool {
  // The rules and the mutations both call this, so only this claim would notice a mistake in it.
  claim result != (@closed_through is none or (@closed_through is some(end) and end < day))

  @closed_through is some(last) and day <= last
}

// A closed month has ended, whatever the clock says.
pub fn State.today(self, company_zone: Zone, now: Moment) -> Date {
  spec on_clock = dates.day_on_clock(company_zone, now)

  claim not @is_closed(result) and on_clock <= result
  claim every day: Date {
    if on_clock <= day < result { @is_closed(day) }
  }

  shown = dates.day_on_clock(company_zone, now)
  if @closed_through is some(last) and shown <= last { day_after(last) } else { shown }
}

// Whether it has only its first rates, and no stay but deleted ones.
pub fn State.is_new_machine(self, id: Str) -> Bool {
  claim result == @has_no_history(id)

  @machines.get(id)?.earlier_rates.is_empty() == true
    and @stays.all_with_key(it => it.machine, id).all(row => row.value().is_deleted)
}
