// What a taking's form promises, and whether that came true. The form shows one `Terms`, and the
// server answers with another.
import locale
import time { Date }
import widgets/toasts
import ../../share/period { day_after, day_before }
import ../../share/rates { rates_on }
import ../../share/records { reason_in }
import ../../src/jobs { Job }
import ../../src/machines { Machine }
import ../../src/moves { EndedStay, EndedStays, Taken, Terms }
import ./words

// What the server would save as things stand. `reason` is from the field in `ReasonToCarryOn`.
pub fn expected(machine: Machine, ended: EndedStays, first_day: Date, reason: Str) -> Terms {
  is_kept_apart = closed_release(ended, first_day) is not none and reason_in(reason) is none
  if stay_before(ended, first_day) is some(stay) and not is_kept_apart {
    return Terms { is_carried_on: true, first_day: stay.first_day, rates: stay.rates }
  }

  rates = rates_on(first_day, machine.earlier_rates, machine.details.rates)
  Terms { is_carried_on: false, first_day, rates }
}

// The last day of the stay before, if a close falls just between that and the first day.
pub fn closed_release(ended: EndedStays, first_day: Date) -> Date? {
  stay = try stay_before(ended, first_day)
  if stay.last_day == ended.closed_through { stay.last_day } else { none }
}

fn stay_before(ended: EndedStays, first_day: Date) -> read EndedStay? {
  ended.stays.first_where(it => day_after(it.last_day) == first_day)
}

// If the taking wasn't saved as its form `said`, the message remains until it's dismissed.
pub fn tell_sender(job: Job, machine: Machine, said: Terms, taken: Taken) {
  charged = "{machine.details.tag} is charged to {job.details.name}"
  if taken.terms == said {
    toasts.show("{charged}.", kind: :success)
  } else {
    notice = "{charged}, but not as the form said. {what_was_saved(taken)}"
    toasts.show(notice, kind: :warning, duration: 0s)
  }
}

fn what_was_saved(taken: Taken) -> Text {
  (day, rates) = (locale.date(taken.terms.first_day), words.all_rates(taken.terms.rates))
  if taken.terms.is_carried_on {
    return "The stay that began on {day} was carried on, at {rates}."
  }

  started = "A new stay was started on {day}, at {rates}."
  if not taken.is_kept_apart { return started }
  month = words.month(day_before(taken.terms.first_day).year_month())
  "{started} {month} is closed, which kept it apart from the stay before. The accountant can join them."
}
