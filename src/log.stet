// Each job's log of who recorded what, and when. It outlasts a stay that's deleted.
import time { Date }
import server/backend { User }
import ../share/period { Period, day_after }
import ../share/rates { Rates }
import ./account
import ./state { State }
import ./stay { Stay }

pub type Event =
  | took(Period)
  | released(Date)
  | corrected(was: Period, now: Period)
  | repriced(Rates)  // only in entries from before rates had dates
  | deleted(Period)
  | repriced_stay(Period, Rates)
  | carried_on(Period)  // with just the days that it gained

// Says what a change did to a stay. A close only adds a charge, which isn't logged.
pub fn event_between(old_stay: Stay?, new_stay: Stay?, is_carrying_on: Bool) -> Event? {
  was = old_stay else return :took((try new_stay).period)
  now = new_stay else return :deleted(was.period)
  if now.is_deleted and not was.is_deleted { return :deleted(was.period) }
  if was.period == now.period {
    return if was.rates == now.rates { none } else { :repriced_stay(now.period, now.rates) }
  }

  if is_carrying_on and was.period.last_day is some(day) {
    return :carried_on(Period { ..now.period, first_day: day_after(day) })
  }

  if now.period.last_day is some(day) and was.period == Period { first_day: now.period.first_day } {
    return :released(day)
  }

  :corrected(was.period, now.period)
}

pub data Entry { key id: Text, at: Moment, person: Text, tag: Text, event: Event, reason: Text? }

// `next` is the cursor for the older entries, if there are any.
pub data LogPage { entries: List<Entry>, next: Text? }

const page_size = 30

export query newest(user: User, db: State, job_id: Text, cursor: Text?) -> LogPage {
  page = db.own_log(user, job_id).reversed().page(cursor else "", page_size, (key, saved) => Entry {
    id: key.1,
    at: saved.at,
    person: account.name_of(db, saved.user_id),
    tag: db.machines.get(saved.machine_id)?.details.tag else panic("machines are never removed"),
    event: saved.event,
    reason: saved.reason,
  })

  LogPage { entries: page.items, next: page.next }
}
