// Where each machine was on each day of a month.
import time { Date, YearMonth }
import server/backend { Now, ServerZone, User }
import ../share/records { MachineDetails }
import ./bookings { Booking }
import ./state { State }

pub data Lane { key machine_id: Text, machine: MachineDetails, bookings: List<Booking> }
pub data Calendar { month: YearMonth, today: Date, is_closed: Bool, lanes: List<Lane> }

// With no month, this gives the present one, which is also the latest that it will give.
export query of_month(
  user: User,
  zone: ServerZone,
  now: Now,
  db: State,
  wanted: YearMonth?,
) -> Calendar {
  today = db.today(zone, now)
  month = min(wanted else today.year_month(), today.year_month())
  stays =
    db.whereabouts_since(month.first_day()).filter(it => it.period.first_day <= month.last_day())
  by_machine = bookings.by_machine(db, user, stays)

  var lanes = List<Lane>()
  for row in db.machines.all_by(it => it.tag) {
    (machine_id, machine) = (row.key(), row.value())
    if machine.is_retired and not by_machine.has(machine_id) { continue }
    lanes.push(Lane {
      machine_id,
      machine: machine.details,
      bookings: by_machine.get(machine_id) else [],
    })
  }

  Calendar { month, today, is_closed: db.is_closed(month.last_day()), lanes }
}
