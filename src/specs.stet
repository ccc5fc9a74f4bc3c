// What's proved to be true of all the stays at once. None of this is run.
part of state

// This lets other modules' claims read a stay, though their code can't.
pub spec fn State.stay_row(self, id: Text) -> Stay? { @stays.row(id) }

// Its saved charges add up to the cheapest price of its closed days.
spec fn is_settled(stay: Stay, closed_through: Date?) -> Bool {
  day = closed_through else return stay.charges.is_empty()
  stay.charges.sum(charge => charge.amount)
    == if stay.is_deleted { 0 } else { pricing.price(stay.rates, stay.period.days_through(day)) }
}

// A stay that has been corrected late may be waiting for the first open month to take a difference.
spec fn State.uncorrected_are_settled(self) -> Bool {
  every id: Text {
    if @stays.row(id) is some(stay) and stay.late_reason is none {
      is_settled(stay, @closed_through)
    }
  }
}

// A close leaves even those settled.
spec fn State.all_are_settled(self) -> Bool {
  every id: Text {
    if @stays.row(id) is some(stay) { is_settled(stay, @closed_through) }
  }
}

// Each closed month has charged each stay just what was due for that month.
pub spec fn State.has_right_charges(self) -> Bool {
  @uncorrected_are_settled()
    and (if @closed_through is some(day) { ends_a_month(day) })
    and every id: Text {
      if @stays.row(id) is some(stay) { stay.has_right_charges(@closed_through) }
    }
}

// Closing through `last_day` skips no month.
pub spec fn State.is_next_close(self, last_day: Date) -> Bool {
  month = last_day.year_month()
  ends_a_month(last_day) and match @closed_through {
    some(day) => day.year_month().months_until(month) == 1
    none => @has_no_stay_before(month)
  }
}

pub spec fn State.has_no_stay_before(self, month: time.YearMonth) -> Bool {
  every id: Text {
    if @stays.row(id) is some(stay) { month <= stay.period.first_day.year_month() }
  }
}

// This is the harm that the rule about clashes is there to prevent, in terms that don't rely on it.
spec fn State.charges_no_day_twice(self) -> Bool {
  every id: Text, other_id: Text, day: Date {
    if @stays.row(id) is some(stay) and @stays.row(other_id) is some(other) and id != other_id {
      not (stay.machine_id == other.machine_id and pays_for(stay, day) and pays_for(other, day))
    }
  }
}

spec fn pays_for(stay: Stay, day: Date) -> Bool {
  not stay.is_deleted and stay.period.first_day <= day <= (stay.period.last_day else day)
}

pub proof fn a_new_server_starts_right() {
  claim State {}.charges_no_day_twice() and State {}.has_right_charges()
}

pub proof fn the_check_of_sums_is_exact(db: State, stay: Stay) {
  claim if db.is_fully_charged(stay) returns passes {
    passes == is_settled(stay, db.closed_through)
  }
}
