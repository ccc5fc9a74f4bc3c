// A wall calendar, on which each machine has one square for each day. It's written from SPEC.md and
// NOTES.md, and shares none of the server's sums on days or money. seasons.tests compares the two.
//
// Days are counted from January 1, 2027, and months from that January. Jobs and machines are 0
// or 1.
import ../share/pricing { prices_by_search }
import ../share/rates { Money, Rates }

pub const month_starts: List<Int> = [0, 31, 59, 90, 120, 151, 181, 212, 243, 273, 304, 334, 365]

pub fn month_of(day: Int) -> Int { month_starts.count(start => start <= day) - 1 }

pub data Entry {
  id: Text,
  job: Int,
  machine: Int,
  first: Int,
  last: Int?,
  reason: Text? = none,
  rates_if_deleted: Rates? = none,
}

pub fn Entry.is_deleted(self) -> Bool { @rates_if_deleted is not none }

pub fn Entry.is_held(self) -> Bool { @last is none and not @is_deleted() }

pub fn Entry.has(self, day: Int) -> Bool { @first <= day <= (@last else day) and not @is_deleted() }

// What one month charges for one stay. `mark` has a late correction's difference and reason.
pub data Bill {
  stay_id: Text,
  month: Int,
  days: Int = 0,
  days_so_far: Int,
  amount: Money = 0,
  mark: (Money, Text)? = none,
  is_closed: Bool = false,
}

pub data Wall {
  today: Int,
  rates: List<List<Rates>>,  // by machine, and then by day
  has_new_rates: List<Bool> = [false, false],
  entries: List<Entry> = [],
  months_closed: Int = 0,
  closed_bills: List<Bill> = [],                // as they were on the day of each close
  kept_dates: Map<(Text, Int), Entry> = Map(),  // by a closed bill's stay and month
  is_retired: List<Bool> = [false, false],
  is_finished: List<Bool> = [false, false],
}

// Whether a stay may be changed from `was` to `wanted`. It's none if it isn't on the wall.
pub fn Wall.allows(self, was: Entry?, wanted: Entry?) -> Bool {
  if was?.is_deleted() == true { return false }
  entry = wanted else return true
  (entry.first == was?.first or @may_enter(entry.first, days_ahead: 1))
    and (entry.last == was?.last or @may_enter(entry.last else @today))
    and entry.first <= (entry.last else entry.first)
    and (@is_in_use(entry) or (was is not none and entry.last is not none))
    and @has_room_for(entry)
}

pub fn Wall.may_enter(self, day: Int, days_ahead: Int = 0) -> Bool {
  @today - 330 <= day <= @today + days_ahead
}

pub fn Wall.is_in_use(self, entry: Entry) -> Bool {
  not @is_retired[entry.machine] and not @is_finished[entry.job]
}

// Where on the wall the stay is that a taking carries on, if it doesn't start a new one. A release
// in a closed month is only rubbed out by an accountant who gives a reason.
pub fn Wall.carried_on_by(self, taking: Entry, has_accountants_reason: Bool) -> Int? {
  eve = taking.first - 1
  at = try @entries.find_where(it => it.machine == taking.machine and it.has(eve))
  if @is_closed(eve) and not has_accountants_reason { return none }
  if @entries[at].job == taking.job { at } else { none }
}

// Whether a closed month would have refused that change.
pub fn Wall.is_late(self, was: Entry?, wanted: Entry?) -> Bool {
  @closed_moves(was) != @closed_moves(wanted)
}

fn Wall.closed_moves(self, entry: Entry?) -> List<Int> {
  [entry?.first, entry?.last].filter_map(day => day).filter(day => @is_closed(day))
}

// Writes a stay's new dates on the wall. It's a late correction if it has a reason.
pub fn Wall.change(edit self, at: Int, wanted: Entry, reason: Text?) {
  was = copy @entries[at]
  @entries[at] = Entry { ..wanted, reason: reason else was.reason }
  if reason is none and @is_closed(was.first) { return }
  for month in 0..@months_closed { _ = @kept_dates.get_or_insert((was.id, month), was) }
}

// A stay that a closed month has billed is struck through, and any other is rubbed out.
pub fn Wall.delete(edit self, at: Int, reason: Text?) {
  was = copy @entries[at]
  @change(at, Entry { ..was, rates_if_deleted: @rates_for(was) }, reason)
  if not @closed_bills.any(it => it.stay_id == was.id) { @entries.remove(at) }
}

pub fn Wall.close(edit self, month: Int) {
  for entry in copy @entries {
    for bill in @bills_for(entry).filter(it => it.month == month) {
      @closed_bills.push(Bill { ..bill, is_closed: true })
    }
  }

  @months_closed = month + 1
}

pub fn Wall.is_closed(self, day: Int) -> Bool { month_of(day) < @months_closed }

fn Wall.has_room_for(self, entry: Entry) -> Bool {
  others = @entries.filter(it => it.machine == entry.machine and it.id != entry.id)
  for day in 0..365 {
    if entry.has(day) and others.any(it => it.has(day)) { return false }
  }

  true
}

pub fn Wall.first_month(self) -> Int {
  months = @entries.map(it => month_of(it.first)) + @closed_bills.map(it => it.month)
  min(months.min() else 11, month_of(@today))
}

pub fn Wall.month_to_close(self) -> Int? {
  month = max(@months_closed, @first_month())
  if month < month_of(@today) { month } else { none }
}

// A stay has no rates of its own here. They're read from the square on which it begins.
pub fn Wall.rates_for(self, entry: Entry) -> Rates {
  entry.rates_if_deleted else @rates[entry.machine][entry.first]
}

pub fn Wall.set_rates(edit self, machine: Int, first_day: Int, rates: Rates) {
  for day in first_day..365 { @rates[machine][day] = rates }
  @has_new_rates[machine] = true
}

// Whether new rates for it could be a fix to its first ones, so that they need a day.
pub fn Wall.is_new(self, machine: Int) -> Bool {
  not @has_new_rates[machine] and @entries.all(it => it.machine != machine or it.is_deleted())
}

// Goes through a stay's open days, and bills each one's month for what that day adds to the price.
// The first open month also gets whatever the closed bills have left unpaid, or overpaid.
pub fn Wall.bills_for(self, entry: Entry) -> List<Bill> {
  prices = prices_by_search(@rates_for(entry), @today + 1)
  closed = @closed_bills.filter(it => it.stay_id == entry.id)
  first_open_day = month_starts[@months_closed]
  var bills = Map<Int, Bill>()
  var days = List.filled_by(first_open_day, day => day).count(day => entry.has(day))
  difference = prices[days] - closed.sum(it => it.amount)
  if difference != 0 {
    bills[@months_closed] = Bill {
      stay_id: entry.id,
      month: @months_closed,
      days_so_far: days,
      amount: difference,
      mark: (difference, entry.reason else panic("it was never corrected late")),
    }
  }

  for day in first_open_day..=@today {
    if not entry.has(day) { continue }
    month = month_of(day)
    edit bill = bills.get_or_insert(month, Bill { stay_id: entry.id, month, days_so_far: days })
    bill.days += 1
    bill.days_so_far += 1
    bill.amount += prices[days + 1] - prices[days]
    days += 1
  }

  closed + bills.values()
}
