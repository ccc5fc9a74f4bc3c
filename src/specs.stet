// What's proved to be true of all the stays at once. None of this is run.
part of state

spec fn State.charges_add_up(self) -> Bool {
  every id: Text {
    if @stays.row(id) is some(stay) { adds_up(stay, @closed_through) }
  }
}

spec fn adds_up(stay: Stay, closed_through: Date?) -> Bool {
  if closed_through is some(day) and stay.period.first_day <= day {
    stay.charges.sum(charge => charge.amount)
      == pricing.price(stay.rates, stay.period.days_through(day))
  } else {
    stay.charges.is_empty()
  }
}

// This is the harm that the rule about clashes is there to prevent, in terms that don't rely on it.
spec fn State.charges_no_day_twice(self) -> Bool {
  every id: Text, other_id: Text, day: Date {
    if @stays.row(id) is some(stay) and @stays.row(other_id) is some(other) and id != other_id {
      not (stay.machine_id == other.machine_id and pays_for(stay, day) and pays_for(other, day))
    }
  }
}

spec fn pays_for(stay: Stay, day: Date) -> Bool {
  stay.period.first_day <= day <= (stay.period.last_day else day)
}

pub proof fn a_new_server_starts_right() {
  claim State {}.charges_no_day_twice() and State {}.charges_add_up()
}
