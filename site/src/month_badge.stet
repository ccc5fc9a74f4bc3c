import icons { Icon }

pub view MonthBadge(is_closed: Bool) {
  if is_closed {
    <span class="badge"><Icon name={icons.lock}/>"Closed"</span>
  } else {
    <span class="badge success">"Open"</span>
  }
}
