// The mark on a line that has a late correction.
import ../../src/stay { LateCorrection }
import ./words { money }

pub view LateMark(correction: LateCorrection?) {
  if correction is some(late) {
    <p class="late-mark">
      <span class="badge warning">"Late correction"</span>
      " "
      <small class="reason">"{money(late.amount)} · {late.reason}"</small>
    </p>
  }
}
