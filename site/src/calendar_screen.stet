// A month of the fleet, with a lane for each machine and a bar for each stay.
import icons { Icon }
import time { Date, YearMonth }
import ../../src/bookings { Booking }
import ../../src/calendar { Calendar, Lane }
import ./layout { Shell }
import ./words

const color_count = 6

view CalendarScreen(month: YearMonth? = none) at "/calendar" in Shell {
  live shown = await Server.calendar.of_month(month)
  live days = @shown.month.first_day().through(@shown.month.last_day())
  live job_names = jobs_in(@shown)

  <title>"Calendar"</title>
  <header>
    <hgroup>
      <h1>{words.month(@shown.month)}</h1>
      <p>
        "Which job had each machine." if @shown.is_closed { " This month is closed." }
      </p>
    </hgroup>
    <MonthLinks month={@shown.month} today={@shown.today}/>
  </header>
  if @shown.lanes.is_empty() {
    <p class="empty">"No machines have been added yet."</p>
  } else {
    <div class="calendar" tabindex="0" role="group" aria-label="Stays by machine">
      <div class="lane">
        <div class="name"></div>
        <div class="track"><DayColumns days={@days} today={@shown.today} has_numbers={true}/></div>
      </div>
      for lane in @shown.lanes {
        <MachineLane lane={lane} days={@days} today={@shown.today} job_names={@job_names}/>
      }
    </div>
    <div class="row">
      for i, name in @job_names key name {
        <span class="badge hue-{i % color_count + 1}">{name}</span>
      }
    </div>
  }
}

fn job_of(booking: Booking) -> Text { words.job(booking.job_number, booking.job_name) }

fn jobs_in(shown: Calendar) -> List<Text> {
  var names = List<Text>()
  for booking in shown.lanes.flat_map(lane => lane.bookings) {
    if not names.has(job_of(booking)) { names.push(job_of(booking)) }
  }

  names.sorted()
}

view MonthLinks(month: YearMonth, today: Date) {
  <div class="row">
    if month.plus_months(-1) is some(previous) {
      <a class="button" href="/calendar?month={previous}">
        <Icon name={icons.chevron_left}/>"Earlier"
      </a>
    }
    if month.plus_months(1) is some(next) and next.first_day() <= today {
      <a class="button" href="/calendar?month={next}">"Later"<Icon name={icons.chevron_right}/></a>
    } else {
      <button disabled>"Later"<Icon name={icons.chevron_right}/></button>
    }
  </div>
}

view DayColumns(days: List<Date>, today: Date, has_numbers: Bool = false) {
  for date in days key date.day {
    <span
      class="day"
      class.weekend={date.weekday() >= 6}
      class.today={date == today}
      aria-hidden="true"
    >
      if has_numbers { "{date.day}" }
    </span>
  }
}

view MachineLane(lane: Lane, days: List<Date>, today: Date, job_names: List<Text>) {
  <div class="lane">
    <div class="name"><b>{lane.machine.tag}</b> " " <small>{lane.machine.name}</small></div>
    <div class="track">
      <DayColumns days={days} today={today}/>
      for booking in lane.bookings {
        position = job_names.find(job_of(booking)) else continue
        <Bar booking={booking} days={days} today={today} hue={position % color_count + 1}/>
      }
    </div>
  </div>
}

// A stay that's still going on is drawn through today, or for one day if it starts tomorrow.
view Bar(booking: Booking, days: List<Date>, today: Date, hue: Int) {
  live period = booking.period
  live end = @period.last_day else max(today, @period.first_day)
  live days_before = days.count(date => date < @period.first_day)
  live length = days.count(date => @period.first_day <= date <= @end)

  <a
    class="bar badge hue-{hue}"
    class.goes-on={@period.last_day is none or not days.has(@end)}
    href={if booking.may_open { "/stays/{booking.stay_id}" }}
    tabindex="0"
    data-tip="{job_of(booking)}: {words.dates(@period)}"
    style.grid-column="{@days_before + 1} / span {@length}"
  >
    <span class.sr-only={@length == 1}>{booking.job_name}</span>
  </a>
}
