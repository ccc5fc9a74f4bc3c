// A wall calendar, on which each machine has one square for each day. It's written from SPEC.md and
// NOTES.md, and shares none of the server's sums on days or money. seasons.tests compares the two.
//
// Days are counted from January 1, 2027, and months from that January. Jobs and machines are 0
// or 1.
import ../share/pricing { prices_by_search }
import ../share/rates { Money, Rates }

pub const month_starts: List<Int> = [0, 31, 59, 90, 120, 151, 181, 212, 243, 273, 304, 334, 365]

pub fn month_of(day: Int) -> Int { month_starts.count(start => start <= day) - 1 }

pub data Entry { id: Text, job: Int, machine: Int, first: Int, last: Int? }

pub fn Entry.has(self, day: Int) -> Bool { @first <= day <= (@last else day) }

// What one month charges for one stay.
pub data Bill { stay_id: Text, month: Int, days: Int, amount: Money, is_closed: Bool }

pub data Wall {
  today: Int,
  rates: List<List<Rates>>,  // by machine, and then by day
  entries: List<Entry> = [],
  months_closed: Int = 0,
  is_retired: List<Bool> = [false, false],
  is_finished: List<Bool> = [false, false],
}

// Whether a stay may be changed from `was` to `wanted`. It's none if it isn't on the wall.
pub fn Wall.allows(self, was: Entry?, wanted: Entry?) -> Bool {
  if @closed_moves(was) != @closed_moves(wanted) { return false }
  entry = wanted else return true
  entry.first <= @today + 1
    and (entry.last else @today) <= @today
    and entry.first <= (entry.last else entry.first)
    and (@is_in_use(entry) or (was is not none and entry.last is not none))
    and @has_room_for(entry)
}

pub fn Wall.is_in_use(self, entry: Entry) -> Bool {
  not @is_retired[entry.machine] and not @is_finished[entry.job]
}

fn Wall.closed_moves(self, entry: Entry?) -> List<Int> {
  [entry?.first, entry?.last].filter_map(day => day).filter(day => @is_closed(day))
}

pub fn Wall.is_closed(self, day: Int) -> Bool { month_of(day) < @months_closed }

fn Wall.has_room_for(self, entry: Entry) -> Bool {
  others = @entries.filter(it => it.machine == entry.machine and it.id != entry.id)
  for day in 0..365 {
    if entry.has(day) and others.any(it => it.has(day)) { return false }
  }

  true
}

pub fn Wall.first_month(self) -> Int {
  month_of(min(@entries.map(it => it.first).min() else @today, @today))
}

pub fn Wall.month_to_close(self) -> Int? {
  month = max(@months_closed, @first_month())
  if month < month_of(@today) { month } else { none }
}

// A stay has no rates of its own here. They're read from the square on which it begins.
pub fn Wall.rates_for(self, entry: Entry) -> Rates { @rates[entry.machine][entry.first] }

pub fn Wall.set_rates(edit self, machine: Int, first_day: Int, rates: Rates) {
  for day in first_day..365 { @rates[machine][day] = rates }
}

// Goes through a stay's days, and bills each one's month for what that day adds to the price.
pub fn Wall.bills_for(self, entry: Entry) -> List<Bill> {
  prices = prices_by_search(@rates_for(entry), @today + 1)
  var bills = Map<Int, Bill>(), days = 0
  for day in 0..=@today {
    if not entry.has(day) { continue }
    (month, is_closed) = (month_of(day), @is_closed(day))
    edit bill =
      bills.get_or_insert(month, Bill { stay_id: entry.id, month, days: 0, amount: 0, is_closed })
    bill.days += 1
    bill.amount += prices[days + 1] - prices[days]
    days += 1
  }

  bills.values()
}
