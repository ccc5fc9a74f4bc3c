// Which days may be entered, and how they're shown. clock.tests has those of a wrong clock.
import calls { Seen }
import test_tabs { css }
import time { Date }
import server/scenarios { wait }
import ../share/period { date, days_from, dec, feb, jan, mar }
import ../share/rates { Rates }
import ./helpers/company { Company, correct, doubled, record, set_up, set_up_in_january }
import ./helpers/screens { choose, notices, open_generators_form, usual_text }
import ./helpers/users { signed_in }
import ./main { play, play_in }
import ./moves { StayDates }
import ./stays

with scenarios, test_tabs

// ## Today and tomorrow

test "a date that can't be right is explained" {
  play(() => {
    co = set_up()
    expect record(co.ann, co.school, co.generator, mar(3)) fails e
      and e.message.contains("later than tomorrow")
    expect record(co.ann, co.school, co.generator, mar(1), mar(2)) fails e
      and e.message.contains("later than today")
    expect record(co.ann, co.school, co.generator, date("2026-02-27")) fails e
      and e.message.contains("over 330 days ago")
    stay = Seen.of(record(co.ann, co.school, co.generator, feb(20)))
    expect co.ann.send(Server.moves.release(stay, feb(19))) fails e
      and e.message == "This stay only began on February 20, 2027."
    expect co.ann.send(Server.moves.release(stay, date("9999-12-31"))) fails e
      and e.message.contains("later than today")
  })
}

test "today is the day in the company's time zone" {
  // In Hawaii it's still the evening of February 28.
  play_in("HST10", () => {
    co = set_up()
    stay = Seen.of(record(co.ann, co.school, co.generator, feb(20)))
    expect co.ann.send(Server.moves.release(stay, mar(1))) fails e and e.kind is :invalid
    co.ann.send(Server.moves.release(stay, feb(28)))
  })
}

// ## The limit of 330 days
// In January, people still type last year's number.

const refusal = "That's over 330 days ago. Check the year."

test "a taking can be dated 330 days back and no further, and its stay can then grow older" {
  play(() => {
    co = set_up_in_january()
    for day in ["2026-01-08", "2026-02-11"] {
      expect record(co.ann, co.school, co.generator, date(day)) fails e and e.message == refusal
    }

    stay = record(co.ann, co.school, co.generator, date("2026-02-12"))
    expect co.ann.send(Server.stays.one(stay.id)).days == 331 and co.cost_of(stay) == 12_000
    expect correct(co.ann, stay, date("2026-02-11"), none) fails e and e.message == refusal

    wait(48h)
    if each(true, false) {
      co.ann.send(Server.moves.release(Seen.of(stay), jan(8)))
    } else {
      _ = correct(co.ann, stay, stay.period.first_day, jan(8))
    }

    expect co.ann.send(Server.stays.one(stay.id)).days == 331 and co.cost_of(stay) == 12_000
  })
}

test "rates that are dated over 330 days back reprice nothing, and replace no later ones" {
  play(() => {
    co = set_up_in_january()
    stay = record(co.ann, co.school, co.generator, dec(1), dec(4))
    co.set_rates(Rates { day: 110, week: 385, month: 1100 }, since: dec(20))
    for day in ["2026-01-08", "2026-02-11"] {
      expect co.set_rates(doubled, since: date(day)) fails e and e.message == refusal
    }

    expect co.cost_of(stay) == 350
    expect open_generators_form(co).texts(css("dialog li"))
      == ["First rates {usual_text}", "From Dec 20, 2026 $110 a day · $385 a week · $1,100 a month"]

    co.set_rates(doubled, since: date("2026-02-12"))
    expect co.cost_of(stay) == 700
  })
}

type DateField = taking | release | corrected_first_day | corrected_last_day | rates

// The stay is so old that only the limit stands in the way. The later todays are near a leap day.
test "no field takes a recent day, or tomorrow, with last year's number" {
  set_time_limit(2m)
  play(() => {
    var co = set_up_in_january()
    stay = record(co.ann, co.school, co.generator, date("2026-02-12"))
    today = date(each("2027-04-01", "2028-01-01", "2028-03-01"))
    wait(24h * time.days_between(jan(8), today), jumps: 1)
    co.cleo = signed_in("cleo")
    field = each(DateField.all)
    for days_ahead in [-30, -2, 0, 1] {
      meant = days_from(today, days_ahead)
      typed = Date { ..meant, year: meant.year - 1 }
      expect enter(co, stay, field, typed) fails e and e.message.contains("Check the year")
    }
  })
}

fn enter(co: Company, stay: StayDates, field: DateField, day: Date) {
  match field {
    :taking => _ = record(co.cleo, co.school, co.compactor, day)
    :release => co.cleo.send(Server.moves.release(Seen.of(stay), day))
    :corrected_first_day => _ = correct(co.cleo, stay, day, none)
    :corrected_last_day => _ = correct(co.cleo, stay, stay.period.first_day, day)
    :rates => co.set_rates(doubled, since: day)
  }
}

// ## A stay's dates are shown with their year

test "the lists of machines, and the warning that one is held, give the year" {
  play(() => {
    co = set_up_in_january()
    _ = record(co.ann, co.school, co.generator, date("2026-02-12"))
    tab = co.bo.open_tab("/machines")
    expect tab.texts(css("tbody .two-lines")) == ["In the yard", "School From Feb 12, 2026 · ann"]
    tab.click("On site")
    tab.click("Take a machine for Bridge")
    expect tab.texts(css("[role=option] small"))[1] == "At School · From Feb 12, 2026 · ann"
    tab.click(css("[role=option]", showing: "GEN-01"))
    expect notices(tab) == [
      "School hasn't released it, so you can only record a stay that ended before Feb 12, 2026.",
    ]
  })
}

test "no screen gives a stay's first day without its year" {
  play(() => {
    co = set_up_in_january()
    stay = record(co.ann, co.school, co.generator, dec(17))
    tab = co.cleo.open_tab("/")
    choose(tab, "Bridge", "gen")
    var screens: List<Text> = [tab.screen()]
    tab.click("Back")
    screens.push(tab.screen())
    for path in [
      "/machines",
      "/stays/{stay.id}",
      "/jobs/{co.school}",
      "/jobs/{co.school}?tab=log",
      "/months/2026-12",
    ] {
      screens.push(co.cleo.open_tab(path).screen())
    }

    for screen in screens {
      expect screen.contains("Dec 17") and not screen.replace("Dec 17, 2026", "").contains("Dec 17")
    }
  })
}
