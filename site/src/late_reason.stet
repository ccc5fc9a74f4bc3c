// The part of a form that asks the accountant why they're changing a closed month.
import time { Date }
import ../../share/period { day_after }
import ../../src/moves
import ./layout { Field }
import ./words

// `day` is the earliest that the form would change. Nothing is drawn unless that's closed.
pub view LateReason(day: Date?) {
  live answer = Server.moves.late_through()

  if day is some(changed) and @answer is some(some(end)) and changed <= end {
    <p class="alert warning" role="status">
      "{words.month(changed.year_month())} is closed, so this is a late correction. "
      "{words.month(day_after(end).year_month())} will take the difference."
    </p>
    <Field label="Reason" name="reason" autocomplete="off" required/>
  }
}
