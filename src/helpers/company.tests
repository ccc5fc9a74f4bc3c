// The small contractor that most scenes begin with. A scene starts on Monday, March 1, 2027.
import calls { Edit, Seen }
import time { Date }
import server/scenarios { TestClient, move_clock }
import ../../share/period { Period, dec, nov }
import ../../share/rates { Money, Rates }
import ../../share/records { JobDetails, MachineDetails }
import ../jobs
import ../log
import ../machines
import ../months { Statement }
import ../moves { StayDates }
import ../stays
import ./users { invited, signed_in }

// The generator's first rates are 100 a day, 350 a week and 1,000 a month.
pub fn generator() -> MachineDetails {
  MachineDetails {
    tag: "GEN-01",
    name: "20 kW generator",
    rates: Rates { day: 100, week: 350, month: 1000 },
  }
}

pub const doubled = Rates { day: 200, week: 700, month: 2000 }
pub const halved = Rates { day: 50, week: 175, month: 500 }

// Cleo is the accountant. Ann is the school's foreman, and Bo is the bridge's. The rest are ids.
pub data Company {
  cleo: TestClient,
  ann: TestClient,
  bo: TestClient,
  school: Text,
  bridge: Text,
  generator: Text,
  compactor: Text,
}

// ## Starting points

pub fn set_up() -> Company {
  (cleo, _) = invited("cleo", :accountant)
  ((ann, ann_id), (bo, bo_id)) = (invited("ann"), invited("bo"))
  school = JobDetails { number: "2701", name: "School", foreman_ids: [ann_id] }
  bridge = JobDetails { number: "2702", name: "Bridge", foreman_ids: [bo_id] }
  compactor = MachineDetails {
    tag: "CMP-01",
    name: "Plate compactor",
    kind: :compactor,
    rates: Rates { day: 45.50, week: 160, month: 480 },
  }

  Company {
    school: cleo.send(Server.jobs.add(school)),
    bridge: cleo.send(Server.jobs.add(bridge)),
    generator: cleo.send(Server.machines.add(generator())),
    compactor: cleo.send(Server.machines.add(compactor)),
    cleo,
    ann,
    bo,
  }
}

// The same company, on January 8, 2027.
pub fn set_up_in_january() -> Company {
  move_clock(-24h * 52)
  set_up()
}

// It's January 8. The school has had the generator since November 3, and November is closed.
pub fn with_forgotten_release() -> (Company, StayDates) {
  co = set_up_in_january()
  stay = record(co.ann, co.school, co.generator, nov(3))
  close_month(co.cleo, nov(1))
  (co, stay)
}

// It's January 8. The school has December 1 to 4, and the rates are doubled from December 3.
pub fn with_december_stay() -> (Company, StayDates) {
  co = set_up_in_january()
  stay = record(co.ann, co.school, co.generator, dec(1), dec(4))
  co.set_rates(doubled, since: dec(3))
  (co, stay)
}

// ## Changing things

// Has someone record a stay, and returns what they'd then see of it.
pub fn record(
  person: TestClient,
  job_id: Text,
  machine_id: Text,
  first_day: Date,
  last_day: Date? = none,
  reason: Text? = none,
) -> StayDates {
  period = Period { first_day, last_day }
  StayDates {
    id: person.send(Server.moves.take_machine(job_id, machine_id, period, reason)).stay_id,
    period,
  }
}

// Has someone correct a stay's dates, and returns what they'd then see of it.
pub fn correct(
  person: TestClient,
  stay: StayDates,
  first_day: Date,
  last_day: Date?,
  reason: Text? = none,
) -> StayDates {
  change = Edit.of(stay.period, Period { first_day, last_day })
  StayDates { id: stay.id, period: person.send(Server.moves.correct(stay.id, change, reason)) }
}

// Has the accountant change the generator's rates.
pub fn Company.set_rates(self, rates: Rates, since: Date? = none, reason: Text? = none) {
  fleet = @cleo.send(Server.machines.list()).machines
  was = (fleet.first_where(it => it.id == @generator) else panic("it's in the fleet")).details
  change = Edit.of(was, MachineDetails { ..was, rates })
  _ = @cleo.send(Server.machines.update(@generator, change, since, reason))
}

// Closes the month that this day is in.
pub fn close_month(accountant: TestClient, day: Date) {
  statement = accountant.send(Server.months.statement(day.year_month()))
  accountant.send(Server.months.close(Seen.of(statement.review)))
}

pub fn Company.set_clock(edit self, from: Date, to: Date) {
  move_clock(24h * time.days_between(from, to))
  (@cleo, @ann) = (signed_in("cleo"), signed_in("ann"))  // 30 days either way ends a session.
}

// ## Reading things back

// Finds the school's stay that begins on this day.
pub fn Company.stay_from(self, first_day: Date) -> StayDates {
  all_stays = @ann.send(Server.stays.of_job(@school)).map(it => it.stay)
  found = all_stays.first_where(it => it.period.first_day == first_day) else panic("it has none")
  StayDates { id: found.id, period: found.period }
}

pub fn Company.cost_of(self, stay: StayDates) -> Money {
  @cleo.send(Server.stays.one(stay.id)).charges.sum(charge => charge.amount)
}

// Each of the school's stays, with its first day, its number of days and its cost.
pub fn Company.schools_stays(self) -> List<(Date, Int, Money)> {
  @ann.send(Server.stays.of_job(@school)).map(it => {
    (it.stay.period.first_day, Int(it.days), it.charges.sum(charge => charge.amount))
  })
}

// The reason that each entry in the school's log has, with the newest first.
pub fn Company.schools_reasons(self) -> List<Text?> {
  @ann.send(Server.log.newest(@school, none)).entries.map(entry => entry.reason)
}

// The statement of the month that this day is in.
pub fn Company.statement(self, day: Date) -> Statement {
  @cleo.send(Server.months.statement(day.year_month()))
}

pub fn Company.amounts_in(self, day: Date) -> List<Money> {
  @statement(day).lines.map(line => line.charge.amount)
}

// The days and the amount on each of that statement's lines.
pub fn Company.lines_in(self, day: Date) -> List<(Int, Money)> {
  @statement(day).lines.map(line => (line.charge.days, line.charge.amount))
}
