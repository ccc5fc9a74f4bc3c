// A few months of random work on the real server, with two machines and two jobs. Each call has to
// be accepted just when the wall calendar allows it, and the two have to agree after every step.
import calls { CallError, Edit, Seen }
import random { Rng }
import time { Date, YearMonth }
import server/scenarios { TestClient, kill, move_clock, start, wait }
import ../share/period { Period }
import ../share/rates { Money, Rates }
import ../share/records { MachineDetails }
import ./calendar
import ./helpers/company { set_up }
import ./helpers/users { signed_in }
import ./jobs
import ./log { Event }
import ./machines
import ./main { play }
import ./months { MonthStatus }
import ./moves { StayDates, Taken }
import ./stay { MonthlyCharge }
import ./stays
import ./wall { Bill, Entry, Wall, month_of, month_starts }

with scenarios

type Step =
  | take_machine
  | release
  | correct
  | delete
  | set_rates
  | retire
  | finish
  | close
  | pass_days
  | set_clock
  | crash

// A step that's listed more often is drawn more often.
const deck: List<Step> = Step.all.list() + [
  :take_machine, :take_machine, :take_machine, :release, :correct, :correct, :set_rates, :pass_days,
  :release, :close,
]

test "the server agrees with a wall calendar" (seed: u32) {
  set_time_limit(5m)
  play(() => { _ = play_season(seed, step_count: 60) })
}

// This keeps the drawing honest: it fails if some kind of step stops getting through.
test "three long seasons have each kind of call both accepted and refused" {
  set_time_limit(5m)
  var outcomes = List<(Step, Outcome)>()
  for seed in 1..=3 {
    play(() => { outcomes += play_season(seed, step_count: 250) })
  }

  expect outcomes.has((:take_machine, :carried_on))
  for step in Step.all {
    expect outcomes.has((step, :accepted))
    expect outcomes.has((step, :refused)) or step is :pass_days | :set_clock | :crash
    expect outcomes.has((step, :accepted_late))
      == (step is :take_machine | :release | :correct | :delete | :set_rates)
  }
}

// Person 0 is job 0's foreman, and person 1 is job 1's.
const names: List<Text> = ["ann", "bo", "cleo"]
const accountant = 2

type Season {
  rng: Rng,
  wall: Wall,
  people: List<TestClient>,
  job_ids: List<Text>,
  machine_ids: List<Text>,
  // by job, with who did what, and why if it was late
  logs: List<List<(Text, Event, Text?)>> = [[], []],
  wrong_clock: (Int, Int)? = none,  // the day that it shows, and the right one
}

type Outcome = refused | accepted | accepted_late | carried_on

fn play_season(seed: Int, step_count: Int) -> List<(Step, Outcome)> {
  co = set_up()
  fleet = co.cleo.send(Server.machines.list()).machines
  var season = Season {
    rng: random.new(seed),
    wall: Wall {
      today: month_starts[2],
      rates: fleet.map(it => List.filled(365, it.details.rates)),
    },
    people: [co.ann, co.bo, co.cleo],
    job_ids: [co.school, co.bridge],
    machine_ids: fleet.map(it => it.id),
  }

  var outcomes = List<(Step, Outcome)>()
  for _ in 0..step_count {
    step = deck[season.rng.below(deck.size)]
    (reasons_before, stays_before) = (season.reasons_logged(), season.wall.entries.size)
    is_accepted = season.try_step(step) else continue
    outcomes.push((step, if is_accepted { :accepted } else { :refused }))
    if season.reasons_logged() > reasons_before { outcomes.push((step, :accepted_late)) }
    if step is :take_machine and is_accepted and season.wall.entries.size == stays_before {
      outcomes.push((step, :carried_on))
    }

    for job in 0..2 { season.compare_job(job) }
    season.compare_months()
    month = season.any_month()
    season.compare_month(month)
  }

  for month in 0..=month_of(season.wall.today) { season.compare_month(month) }
  outcomes
}

fn Season.reasons_logged(self) -> Int { @logs.sum(log => log.count(entry => entry.2 is not none)) }

// ## The steps

// Returns whether the step was accepted, or none if there's nothing to try it on.
fn Season.try_step(edit self, step: Step) -> Bool? {
  match step {
    :take_machine => @take_machine()
    :release => @release(try @any_entry())
    :correct => @correct(try @any_entry())
    :delete => @delete(try @any_entry())
    :set_rates => @set_rates()
    :retire => @retire()
    :finish => @finish()
    :close => @close()
    :pass_days => @pass_days()
    :set_clock => if @wrong_clock is none { @put_clock_back() } else { @put_clock_right() }
    :crash => {
      kill()
      start([])
      true
    }
  }
}

fn Season.take_machine(edit self) -> Bool {
  (job, machine) = (@rng.below(2), @rng.below(2))
  first = if @rng.below(3) == 0 { @day_when_free(machine) } else { @any_day() }
  last = @any_last_day(first)
  var entry = Entry { id: "", job, machine, first, last }
  is_late = @wall.is_late(none, entry)
  (who, typed) = (@any_person(job, is_late: is_late), @any_reason())
  call = Server.moves.take_machine(@job_ids[job], @machine_ids[machine], period_of(entry), typed)
  var answer: Taken? = none
  is_accepted = accepts(() => { answer = @people[who].send(call) })
  expect is_accepted
    == (@may_change(who, entry) and @wall.allows(none, entry) and is_excused(is_late, who, typed))
  taken = answer else return false
  entry.id = taken.stay_id
  carried_on = @wall.carried_on_by(entry, is_excused(is_late: true, who, typed))
  saved = carried_on.map(at => @wall.entries[at]) else entry
  expect (taken.terms.is_carried_on, taken.terms.first_day, taken.terms.rates)
    == (carried_on is not none, on(saved.first), @wall.rates_for(saved))
  expect taken.is_kept_apart
    == (carried_on is none and @wall.carried_on_by(entry, has_accountants_reason: true) is not none)
  if carried_on is some(at) {
    was = copy @wall.entries[at]
    wanted = Entry { ..was, last }
    reason = if @wall.is_late(was, wanted) { typed } else { none }
    expect entry.id == was.id
    @logs[job].push((names[who], :carried_on(period_of(entry)), reason))
    @wall.change(at, wanted, reason)
    return true
  }

  entry.reason = if is_late { typed } else { none }
  @logs[job].push((names[who], :took(period_of(entry)), entry.reason))
  @wall.entries.push(entry)
  true
}

fn Season.release(edit self, at: Int) -> Bool {
  was = copy @wall.entries[at]
  last = if @rng.below(2) == 0 { was.first + @rng.below(5) } else { @any_day() }
  wanted = Entry { ..was, last }
  is_late = @wall.is_late(was, wanted)
  (who, typed) = (@any_person(was.job, is_late: is_late), @any_reason())
  is_accepted = accepts(() => @people[who].send(Server.moves.release(seen(was), on(last), typed)))
  expect is_accepted
    == (@may_change(who, was)
      and was.last is none
      and @wall.allows(was, wanted)
      and is_excused(is_late, who, typed))
  if not is_accepted { return false }
  reason = if is_late { typed } else { none }
  @logs[was.job].push((names[who], :released(on(last)), reason))
  @wall.change(at, wanted, reason)
  true
}

fn Season.correct(edit self, at: Int) -> Bool {
  was = copy @wall.entries[at]
  first = if @rng.below(2) == 0 { was.first } else { @any_day() }
  wanted = Entry { ..was, first, last: @any_last_day(first) }
  is_late = @wall.is_late(was, wanted)
  (who, typed) = (@any_person(was.job, is_late: is_late), @any_reason())
  call = Server.moves.correct(was.id, Edit.of(period_of(was), period_of(wanted)), typed)
  is_accepted = accepts(() => { _ = @people[who].send(call) })
  expect is_accepted
    == (@may_change(who, was) and @wall.allows(was, wanted) and is_excused(is_late, who, typed))
  if not is_accepted { return false }
  reason = if is_late { typed } else { none }
  if wanted.last is some(last) and was.last is none and first == was.first {
    @logs[was.job].push((names[who], :released(on(last)), reason))
  } else if wanted != was {
    @logs[was.job].push((names[who], :corrected(period_of(was), period_of(wanted)), reason))
  }

  @wall.change(at, wanted, reason)
  true
}

fn Season.delete(edit self, at: Int) -> Bool {
  was = copy @wall.entries[at]
  is_late = @wall.is_late(was, none)
  (who, typed) = (@any_person(was.job, is_late: is_late), @any_reason())
  is_accepted = accepts(() => @people[who].send(Server.moves.delete(seen(was), typed)))
  expect is_accepted
    == (@may_change(who, was) and @wall.allows(was, none) and is_excused(is_late, who, typed))
  if not is_accepted { return false }
  reason = if is_late { typed } else { none }
  @logs[was.job].push((names[who], :deleted(period_of(was)), reason))
  @wall.delete(at, reason)
  true
}

fn Season.set_rates(edit self) -> Bool {
  (who, machine) = (@any_person(accountant), @rng.below(2))
  was = @people[accountant].send(Server.machines.list()).machines[machine].details
  rates = if @rng.below(4) == 0 { was.rates } else { @any_rates() }
  entered = if @rng.below(4) == 0 { none } else { some(@any_day()) }
  since = entered else @wall.today
  change = Edit.of(was, MachineDetails { ..was, rates })
  (is_late, typed) = (@wall.is_closed(since), @any_reason())
  call = Server.machines.update(@machine_ids[machine], change, entered.map(on), typed)
  is_accepted = accepts(() => { _ = @people[who].send(call) })
  if entered is none and rates == was.rates {
    expect is_accepted == (who == accountant)
    return is_accepted
  }

  is_dated_well = if entered is none { not @wall.is_new(machine) } else { @wall.may_enter(since) }
  expect is_accepted == (who == accountant and is_dated_well and is_excused(is_late, who, typed))
  if not is_accepted { return false }
  (earlier, reason) = (copy @wall, if is_late { typed } else { none })
  @wall.set_rates(machine, since, rates)
  for at, entry in earlier.entries {
    if @wall.rates_for(entry) == earlier.rates_for(entry) { continue }
    @logs[entry.job].push((names[who], :repriced_stay(period_of(entry), rates), reason))
    @wall.change(at, entry, reason)
  }

  true
}

// This and `finish` first undo what they did before, so that there's usually work going on.
fn Season.retire(edit self) -> Bool {
  machine = @wall.is_retired.find(true) else @rng.below(2)
  wanted = not @wall.is_retired[machine]
  call = Server.machines.set_retired(@machine_ids[machine], wanted)
  is_accepted = accepts(() => @people[accountant].send(call))
  expect is_accepted != @wall.entries.any(it => it.machine == machine and it.is_held())
  if is_accepted { @wall.is_retired[machine] = wanted }
  is_accepted
}

fn Season.finish(edit self) -> Bool {
  job = @wall.is_finished.find(true) else @rng.below(2)
  wanted = not @wall.is_finished[job]
  call = Server.jobs.set_finished(@job_ids[job], wanted)
  is_accepted = accepts(() => @people[accountant].send(call))
  expect is_accepted != @wall.entries.any(it => it.job == job and it.is_held())
  if is_accepted { @wall.is_finished[job] = wanted }
  is_accepted
}

fn Season.close(edit self) -> Bool {
  (who, drawn) = (@any_person(accountant), @any_month())
  month = if @rng.below(2) == 0 { @wall.month_to_close() else drawn } else { drawn }
  review = @people[accountant].send(Server.months.statement(named(month))).review
  is_accepted = accepts(() => @people[who].send(Server.months.close(Seen.of(review))))
  expect is_accepted == (who == accountant and @wall.month_to_close() == month)
  if is_accepted { @wall.close(month) }
  is_accepted
}

// While it shows a closed day, the first open day counts as today.
fn Season.put_clock_back(edit self) -> Bool? {
  if @wall.months_closed == 0 { return none }
  first_open_day = month_starts[@wall.months_closed]
  shown = first_open_day - 1 - @rng.below(60)
  @move_clock_by(shown - @wall.today)
  @wrong_clock = (shown, @wall.today)
  @wall.today = first_open_day
  true
}

fn Season.put_clock_right(edit self) -> Bool? {
  (shown, right) = try @wrong_clock.take()
  @move_clock_by(right - shown)
  @wall.today = right
  true
}

fn Season.move_clock_by(edit self, days: Int) {
  move_clock(24h * days)
  @people = names.map(name => signed_in(name))  // 30 days either way ends a session.
}

fn Season.pass_days(edit self) -> Bool {
  _ = @put_clock_right()

  // It stops on each month's last day, which is when a close would be just too early.
  days = min(1 + @rng.below(12), month_starts[month_of(@wall.today + 1) + 1] - 1 - @wall.today)
  if month_of(@wall.today + days) == 11 { return true }  // The wall only has room for 2027.
  wait(24h * days, jumps: 1)
  @wall.today += days
  @people = names.map(name => signed_in(name))  // A session only lasts for 30 days.
  true
}

// A refusal has to come from the mutation, and not from a broken rule or a panic.
fn accepts(call: fn() fails CallError) -> Bool {
  call() catch e {
    expect e.kind is :invalid | :forbidden
    return false
  }

  true
}

fn Season.may_change(self, who: Int, entry: Entry) -> Bool {
  who == accountant or (who == entry.job and @wall.is_in_use(entry))
}

fn is_excused(is_late: Bool, who: Int, typed: Text?) -> Bool {
  not is_late or (who == accountant and typed is some(text) and text != "  ")
}

// ## Drawing

// Half of these are on or beside a day at which some rule changes its answer.
fn Season.any_day(edit self) -> Int {
  if @rng.below(2) == 0 { return max(0, @wall.today + 2 - @rng.below(60)) }
  var edges: List<Int> = [@wall.today, @wall.today + 1, month_starts[@wall.months_closed]]
  if @wall.entries.last() is some(entry) { edges += [entry.first, entry.last else @wall.today] }
  max(0, edges[@rng.below(edges.size)] + @rng.below(3) - 1)
}

// A stay that hasn't ended only fits after all of its machine's others.
fn Season.day_when_free(self, machine: Int) -> Int {
  ends = @wall.entries
    .filter(it => it.machine == machine and not it.is_deleted())
    .filter_map(it => it.last)
  (ends.max() else 0) + 1
}

fn Season.any_last_day(edit self, first: Int) -> Int? {
  match @rng.below(3) {
    0 => none
    1 => first + @rng.below(5)
    else => max(first, @any_day())
  }
}

fn Season.any_rates(edit self) -> Rates {
  day = Money.units(1 + @rng.below(10_000))
  week = day + Money.units(@rng.below(day.units * 8))
  Rates { day, week, month: week + Money.units(@rng.below(week.units * 4)) }
}

fn Season.any_month(edit self) -> Int { @rng.below(month_of(@wall.today) + 1) }

fn Season.any_person(edit self, usual: Int, is_late: Bool = false) -> Int {
  if @rng.below(3) == 0 { @rng.below(names.size) } else if is_late { accountant } else { usual }
}

fn Season.any_reason(edit self) -> Text? {
  match @rng.below(8) {
    0 => none
    1 => "  "
    else => "Slip {@rng.below(1000)}"
  }
}

// Returns a position on the wall. Half the time it's the newest stay that's still going.
fn Season.any_entry(edit self) -> Int? {
  if @wall.entries.is_empty() { return none }
  drawn = @rng.below(@wall.entries.size)
  if @rng.below(2) == 0 { return drawn }
  @wall.entries.find_last_where(it => it.is_held()) else drawn
}

// ## Comparing

fn Season.compare_job(self, job: Int) {
  (foreman, entries) = (@people[job], @wall.entries.filter(it => it.job == job))
  shown = foreman.send(Server.stays.of_job(@job_ids[job]))
  expect shown.map(it => (it.stay.id, it.stay.machine_id, it.stay.period, it.stay.rates))
    == entries.map(it => (it.id, @machine_ids[it.machine], period_of(it), @wall.rates_for(it)))
  expect shown.map(it => it.stay.is_deleted) == entries.map(it => it.is_deleted())
  expect shown.flat_map(it => it.charges.map(charge => bill_of(it.stay.id, charge)))
    == entries.flat_map(it => @wall.bills_for(it))

  held = foreman.send(Server.stays.on_site()).sites.flat_map(site => site.stays.map(it => it.id))
  expect held.sorted() == entries.filter(it => it.is_held()).map(it => it.id)

  newest = foreman.send(Server.log.newest(@job_ids[job], none)).entries
  expect newest.map(it => (it.person, it.event, it.reason))
    == @logs[job].reversed()[..min(30, @logs[job].size)]
}

fn Season.compare_months(self) {
  listed = @people[accountant].send(Server.months.list())
  expect listed.size == month_of(@wall.today) - @wall.first_month() + 1
  bills = @wall.entries.flat_map(it => @wall.bills_for(it))
  for i, summary in listed {
    month = @wall.first_month() + i
    expect summary.month == named(month) and summary.status == @status_of(month)
    expect (summary.days, summary.amount) == total(bills.filter(it => it.month == month))
  }
}

fn Season.compare_month(self, month: Int) {
  statement = @people[accountant].send(Server.months.statement(named(month)))
  expect statement.status == @status_of(month)
  for job, job_id in @job_ids {
    entries = @wall.entries.filter(it => it.job == job)
    bills = entries.flat_map(it => @wall.bills_for(it)).filter(it => it.month == month)
    lines = statement.lines.filter(it => it.job_id == job_id).sorted_by(it => it.stay_id[..])
    expect lines.map(it => bill_of(it.stay_id, it.charge)) == bills
    billed = entries.filter(entry => bills.any(it => it.stay_id == entry.id))
    expect lines.map(it => it.period)
      == billed.map(it => period_of(@wall.kept_dates.get((it.id, month)) else it))
    found = statement.review.jobs.first_where(it => it.job_id == job_id)
    expect (found?.days else 0, found?.amount else 0) == total(bills)
  }

  lanes = @people[0].send(Server.calendar.of_month(named(month))).lanes
  for machine, machine_id in @machine_ids {
    entries = @wall.entries.filter(it => {
      it.machine == machine
        and not it.is_deleted()
        and month_of(it.first) <= month <= month_of(it.last else @wall.today + 31)
    })

    bookings = lanes.filter(it => it.machine_id == machine_id).flat_map(it => it.bookings)
    expect bookings.map(it => it.period) == entries.sorted_by(it => it.first).map(period_of)
  }
}

fn Season.status_of(self, month: Int) -> MonthStatus {
  if month < @wall.months_closed { return :closed }
  if @wall.month_to_close() == month { return :ready }
  if month == month_of(@wall.today) { :running } else { :waiting }
}

fn total(bills: [Bill]) -> (Int, Money) { (bills.sum(it => it.days), bills.sum(it => it.amount)) }

// ## From the wall's terms to the server's, and back

fn on(day: Int) -> Date {
  month = month_of(day)
  Date { year: 2027, month: month + 1, day: day - month_starts[month] + 1 }
}

fn named(month: Int) -> YearMonth { YearMonth { year: 2027, month: month + 1 } }

fn period_of(entry: Entry) -> Period {
  Period { first_day: on(entry.first), last_day: entry.last.map(on) }
}

fn seen(entry: Entry) -> Seen<StayDates> {
  Seen.of(StayDates { id: entry.id, period: period_of(entry) })
}

fn bill_of(stay_id: Text, charge: MonthlyCharge) -> Bill {
  MonthlyCharge { month, days, days_so_far, amount, is_closed, .. } = charge
  mark = charge.late_correction.map(it => (it.amount, Text(it.reason)))
  Bill { stay_id, month: named(0).months_until(month), days, days_so_far, amount, mark, is_closed }
}
