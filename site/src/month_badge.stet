// Whether a month is open or closed.
import icons { Icon }
import ../../src/months { MonthStatus }

pub view MonthBadge(is_closed: Bool) {
  if is_closed {
    <span class="badge"><Icon name={icons.lock}/>"Closed"</span>
  } else {
    <span class="badge success">"Open"</span>
  }
}

pub view StatusBadge(status: MonthStatus) {
  if status is :ready {
    <span class="badge warning">"Ready to close"</span>
  } else {
    <MonthBadge is_closed={status is :closed}/>
  }
}
