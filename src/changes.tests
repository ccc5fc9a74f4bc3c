// Random moves and closes are compared with a wall calendar, on which each day has room for one
// stay. The proofs would pass if every move were refused, and this wouldn't.
import ../share/period { days_from, jan }

// Days are counted from January 1, 2027.
type Day = Int where 0 <= it < 100
type ExtraDays = Int where 0 <= it <= 45
type Step = stay_for(Day, ExtraDays) | close

const month_ends = [30, 58, 89, 119, 150]

fn on(day: Int) -> Date { days_from(jan(1), day) }

test "a stay is accepted just when its days are free and open, and each closed day is charged" (
  steps: List<Step>,
) {
  var db = State {}, wall = Map<Int, Text>(), months_closed = 0, first_open_day = 0
  db.machines.insert("generator", a_machine())
  db.jobs.insert("school", job_of("ann"))

  for number, step in steps {
    match step {
      :stay_for(first, extra) => {
        is_free = List.filled_by(extra + 1, i => first + i).all(day => not wall.has(day))
        days = Period { first_day: on(first), last_day: on(first + extra) }
        is_refused = db.add_stay("{number}", "generator", "school", days, reason: none) fails _
        expect is_refused != (is_free and first >= first_open_day)
        if is_refused { continue }
        for day in first..=first + extra { wall[day] = "{number}" }
      }
      :close => {
        end = month_ends.get(months_closed) else continue
        db.close_through(on(end), by_cleo)
        (months_closed, first_open_day) = (months_closed + 1, end + 1)
      }
    }
  }

  for (id, saved) in db.stays.all().to_list() {
    closed_days = wall.count((day, holder) => holder == id and day < first_open_day)
    expect saved.charged() == pricing.price(usual_rates, closed_days)
  }
}
