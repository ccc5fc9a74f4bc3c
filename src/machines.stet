// The fleet and its rates.
import calls { Edit }
import time { Date }
import unicode
import server/backend { Now, ServerZone, Staff, Tx, User }
import ../share/rates { EarlierRates, Rates }
import ../share/records { MachineDetails }
import ./bookings { Booking }
import ./dates
import ./state { State }

// `booking` is its latest stay, unless that ended before today. New rates need a day while it
// `is_new`.
pub data Machine {
  key id: Text,
  details: MachineDetails,
  earlier_rates: List<EarlierRates>,
  todays_rates: Rates,  // These are the latest, in `details`, unless the clock has been put back.
  is_retired: Bool,
  is_new: Bool,
  booking: Booking?,
}

pub data Fleet { today: Date, machines: List<Machine> }

export query list(user: User, zone: ServerZone, now: Now, db: State) -> Fleet {
  today = db.today(zone, now)
  current = bookings.by_machine(db, user, db.whereabouts_since(today))
  machines = db.machines
    .all_by(it => it.tag)
    .map(row => shown(db, row.key(), row.value(), current.get(row.key())?.last(), today))
  Fleet { today, machines }
}

fn shown(db: State, id: Str, saved: state.Machine, booking: Booking?, today: Date) -> Machine {
  state.Machine { details, earlier_rates, is_retired } = saved
  (todays_rates, is_new) = (saved.rates_on(today), db.is_new_machine(id))
  Machine { id, details, earlier_rates, todays_rates, is_retired, is_new, booking }
}

export mutation add(_: Staff, edit db: State, edit tx: Tx, details: MachineDetails) -> Text {
  id = tx.new_id()
  check_tag_is_free(db, id, details.tag)
  db.machines.insert(id, state.Machine { details })
  id
}

// New rates hold from today, unless `rates_from` gives a day. Giving one counts as a change of
// rates even if they're the latest ones, since that's how a change that was dated too late is put
// right. A day in a closed month needs a `reason`.
export mutation update(
  staff: Staff,
  zone: ServerZone,
  edit db: State,
  edit tx: Tx,
  id: Text,
  change: Edit<MachineDetails>,
  rates_from: Date?,
  reason: Text? = none,
) -> MachineDetails {
  // A new tag, name or kind reprices nothing. New rates hold from their day, and not before it.
  claim if succeeds {
    if rates_from is none and result.rates == (old db).machines.row(id)?.details.rates {
      state.keeps_all_rates(old db, db, id)
    } else {
      state.has_new_rates(old db, db, id, rates_from else db.today(zone, tx.now), result.rates)
    }
  }

  claim if succeeds and rates_from is some(day) and db.is_closed(day) { reason is not none }

  // Unless a day is entered, a new machine's earlier days never have other rates than it shows.
  claim if succeeds and rates_from is none and (old db).has_no_history(id) {
    every day: Date { db.machines.row(id)?.rates_on(day) == result.rates }
  }

  was = db.machine(id).details
  details = change.over(was)
  check_tag_is_free(db, id, details.tag)
  if details.rates != was.rates or rates_from is not none {
    // A fix to its first rates looks just like a real change, so this doesn't guess.
    if rates_from is none and db.is_new_machine(id) {
      fail calls.invalid(
        "Enter a day. Earlier days will keep the first rates, so a fix needs a day no later than the machine's first use.",
        field: "rates_from",
      )
    }

    today = db.today(zone, tx.now)
    since = rates_from else today
    if since > today {
      fail calls.invalid("New rates can't begin later than today.", field: "rates_from")
    }

    dates.check_not_too_early(since, today, field: "rates_from")
    db.change_rates(staff, id, since, details.rates, reason)
  }

  db.machines.put(id, state.Machine { ..db.machine(id), details })
  details
}

export mutation set_retired(_: Staff, edit db: State, id: Text, is_retired: Bool) {
  machine = db.machine(id)
  if is_retired and db.unreleased().first_where(it => it.machine_id == id) is some(stay) {
    fail calls.invalid(
      "{db.job(stay.job_id).details.name} has to release {machine.details.tag} first."
    )
  }

  db.machines.put(id, state.Machine { ..machine, is_retired })
}

fn check_tag_is_free(db: State, id: Str, tag: Str) {
  (owner_id, owner) = db.machines.find(it => it.tag, unicode.name_key(tag)) else return
  if owner_id != id {
    fail calls.invalid("{owner.details.name} already has that tag.", field: "tag")
  }
}
