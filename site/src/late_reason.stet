// The parts of a form that ask the accountant why they're changing a closed month.
import time { Date }
import ../../share/period { day_after }
import ../../src/moves
import ./layout { Field }
import ./words

// `day` is the earliest that the form would change. Nothing is drawn unless that's closed. The
// server refuses the change if this reason is blank or too long, and says so.
pub view LateReason(day: Date?) {
  live answer = Server.moves.late_through()

  if day is some(changed) and @answer is some(some(end)) and changed <= end {
    <p class="alert warning" role="status">
      "{words.month(changed.year_month())} is closed, so this is a late correction. "
      "{words.month(day_after(end).year_month())} will take the difference."
    </p>
    <ReasonField required/>
  }
}

// For a taking from the first open day, when the stay before it ended on `last_day`. This reason
// is a choice, so it isn't required, and the form follows it as it's typed. The server would take
// one that's too long for none and start a new stay, so the field stops at the limit.
pub view ReasonToCarryOn(last_day: Date, may_correct_late: Bool, edit reason: Text) {
  <p class="alert warning" role="status">
    "The stay before this ended in {words.month(last_day.year_month())}, which is closed. "
    if may_correct_late {
      "Give a reason to carry it on as a late correction, or leave that blank to start a new stay."
    } else {
      "So this starts a new stay. If the machine never left, ask the accountant to record this."
    }
  </p>
  if may_correct_late { <ReasonField maxlength="200" value={edit @reason}/> }
}

view ReasonField(...input) {<Field label="Reason" name="reason" autocomplete="off" .../>}
