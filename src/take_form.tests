// The dialog for taking a machine, which says what sending it would do. take_notice.tests has what
// happens if that changes on the way, and carrying_on.tests the server's rules for joining stays.
import calls { Edit, Seen }
import test_tabs { css }
import server/scenarios { wait }
import ../share/period { dec, feb, jan, mar, nov }
import ../share/rates { Rates }
import ./helpers/company {
  close_month, doubled, generator, halved, record, set_up, set_up_in_january, with_december_stay,
}
import ./helpers/left_open { Meanwhile, late_at_night, let_happen }
import ./helpers/older_stores { before_dated_rates, saved_company }
import ./helpers/screens {
  choose, doubled_text, notices, open_take_form, quoted_rates, schools_log, toasts, usual_text,
}
import ./machines
import ./main { play, play_on }
import ./moves
import ./stays

with scenarios, test_tabs

// ## Choosing a machine

test "a machine that's still held is offered last, and a search narrows the list" {
  play(() => {
    co = set_up_in_january()
    _ = record(co.bo, co.bridge, co.compactor, jan(4))
    _ = record(co.bo, co.bridge, co.generator, jan(7), jan(8))
    tab = co.ann.open_tab("/")
    tab.click("Take a machine for School")
    expect tab.texts(css("[role=option] b")) == ["GEN-01", "CMP-01"]
    expect tab.texts(css("[role=option] small"))[0]
      == "At Bridge · Released, and free from tomorrow"
    tab.type("Find a machine", "plate")
    expect tab.texts(css("[role=option] b")) == ["CMP-01"]
    tab.type("Find a machine", "crane")
    expect tab.count(css("[role=option] b")) == 0 and tab.is_visible("No machines were found.")
  })
}

test "a retired machine isn't offered" {
  play(() => {
    co = set_up()
    co.cleo.send(Server.machines.set_retired(co.generator, true))
    tab = co.ann.open_tab("/")
    tab.click("Take a machine for School")
    expect tab.texts(css("[role=option] b")) == ["CMP-01"]
  })
}

// ## Sending it

test "a machine is taken, released, and taken by the next job from tomorrow" {
  play(() => {
    co = set_up()
    (ann, bo) = (co.ann.open_tab("/"), co.bo.open_tab("/machines"))
    choose(ann, "School", "gen")
    expect ann.value("First day") == "2027-03-01"
    expect not ann.screen().contains("may not have been saved")
    ann.type("First day", "2027-02-21")
    ann.click("Take it")
    expect ann.is_visible("Day 9, priced as 1 week + 2 days")
    wait(5s)
    expect bo.texts(css("tbody .two-lines")) == ["In the yard", "School From Feb 21, 2027 · ann"]

    ann.click("Release GEN-01")
    expect ann.is_visible("A stay of 9 days comes to $550.00, priced as 1 week + 2 days.")
    ann.type("Last day", "2027-02-24")
    expect ann.is_visible("A stay of 4 days comes to $350.00, priced as 1 week.")
    ann.type("Last day", "2027-03-01")
    ann.click("Release it")
    expect ann.is_visible("This job has no machines.")
      and ann.is_visible("GEN-01 has been released.")

    bo.click("On site")
    choose(bo, "Bridge", "gen")
    expect bo.is_visible("Today is charged to School, so your stay starts tomorrow.")
    bo.click("Take it")
    expect bo.is_visible("Starts tomorrow") and bo.is_visible("$0.00")
    bo.click("Machines")
    expect bo.texts(css("tbody .two-lines")) == ["In the yard", "Bridge From Mar 2, 2027 · bo"]
  })
}

test "a foreman whose screen is out of date is told who has the machine" {
  play(() => {
    co = set_up()
    tab = co.ann.open_tab("/")
    choose(tab, "School", "gen")
    _ = record(co.bo, co.bridge, co.generator, mar(1))
    tab.click("Take it")
    expect tab.is_visible(
      "GEN-01 is charged to Bridge from March 1, 2027, and hasn't been released."
    )
    tab.click("Back")
    expect tab.texts(css("[role=option] small"))
      == ["$45.50 a day · $160 a week · $480 a month", "At Bridge · From Mar 1, 2027 · bo"]
  })
}

test "a machine is taken once, whatever the network does" {
  play(() => {
    tab = set_up().ann.open_tab("/")
    choose(tab, "School", "gen")
    tab.set_network(each(:lost_request(1), :lost_reply(1), :repeat(5s)))
    tab.click("Take it")
    wait(45s)
    expect tab.count(css(".stay-card")) == 1 and not tab.is_visible("Take it")
  })
}

// ## The first day

const starts_tomorrow = "Today is charged to Bridge, so your stay starts tomorrow."

test "the form stops saying that a stay starts tomorrow when an earlier first day is entered" {
  play(() => {
    co = set_up_in_january()
    _ = record(co.bo, co.bridge, co.generator, jan(7), jan(8))
    tab = co.ann.open_tab("/")
    choose(tab, "School", "gen")
    expect tab.value("First day") == "2027-01-09" and tab.is_visible(starts_tomorrow)
    tab.type("First day", "2026-12-01")
    expect not tab.is_visible(starts_tomorrow)
    tab.type("First day", "2027-01-09")
    expect tab.is_visible(starts_tomorrow)

    tab.type("First day", "2026-12-01")
    tab.type("Last day", "2026-12-04")
    tab.click("Take it")
    expect co.cost_of(co.stay_from(dec(1))) == 350
  })
}

test "whatever is typed, it says so just if today is another job's and the first day is tomorrow" {
  play(() => {
    co = set_up_in_january()
    released = each(none, some(jan(7)), some(jan(8)))
    _ = record(co.bo, co.bridge, co.generator, jan(7), released)
    tab = co.ann.open_tab("/")
    choose(tab, "School", "gen")
    for typed in ["2027-01-09", "", "2027-01-08", "2027-01-10", "2026-01-09", "2027-01-09"] {
      tab.type("First day", typed)
      expect tab.screen().contains("tomorrow") == (released == jan(8) and typed == "2027-01-09")
    }
  })
}

test "while the first day is blank, the form keeps to the day that it had" {
  play(() => {
    (co, _) = with_december_stay()
    tab = open_take_form(co.ann, "School", dec(5), dec(8))
    tab.type("First day", "")
    expect notices(tab) == [carries_on("Dec 1, 2026")]
    expect quoted_rates(tab) == usual_text
    tab.type("First day", "{dec(6)}")
    expect notices(tab).is_empty()
    expect quoted_rates(tab) == doubled_text
    tab.click("Take it")
    expect toasts(tab) == ["GEN-01 is charged to School."] and co.amounts_in(dec(1)) == [350, 600]
  })
}

test "a first day that has been typed stays when the form suggests another" {
  play(() => {
    (co, stay) = late_at_night()
    tab = co.bo.open_tab("/")
    choose(tab, "Bridge", "gen")
    tab.type("First day", "2027-02-10")
    let_happen(each(Meanwhile.midnight, :release), co, stay)
    expect tab.value("First day") == "2027-02-10"
  })
}

// ## The rates

test "a stay that's recorded late gets the rates of its first day" {
  play(() => {
    co = set_up_in_january()
    co.set_rates(doubled, since: jan(8))
    tab = co.ann.open_tab("/")
    choose(tab, "School", "gen")
    expect tab.is_visible(doubled_text)
    tab.type("First day", "2026-12-01")
    tab.type("Last day", "2026-12-02")
    expect tab.is_visible(usual_text)
    tab.click("Take it")
    expect co.cost_of(co.stay_from(dec(1))) == 200
    expect co.cost_of(record(co.ann, co.school, co.generator, jan(8), jan(8))) == 200
  })
}

test "the form shows the rates that hold on whichever first day is typed" {
  play(() => {
    co = set_up_in_january()
    co.set_rates(halved, since: dec(10))
    co.set_rates(Rates { ..doubled, day: 20 }, since: jan(5))
    co.set_rates(doubled, since: jan(5))
    tab = co.ann.open_tab("/")
    choose(tab, "School", "gen")
    for (day, rate) in [(dec(9), 100), (dec(10), 50), (jan(4), 50), (jan(5), 200)] {
      tab.type("First day", "{day}")
      expect tab.has_text(css("dialog"), "${rate} a day")
    }
  })
}

test "a stay is saved at the rates that its form shows, however its first day got there" {
  set_time_limit(2m)
  play(() => {
    co = set_up()
    co.set_rates(Rates { ..generator().rates, day: 110 }, since: feb(20))
    tab = co.ann.open_tab("/")
    choose(tab, "School", "gen")
    tab.type("First day", "2027-02-10")
    wait(2s)
    match each("retype", "back", "reload", "new rates") {
      "retype" => {
        tab.type("First day", "")
        expect tab.count(css(".field-error, .form-error")) == 0
        tab.type("First day", "2027-02-20")
      }
      "back" => {
        tab.click("Back")
        tab.click(css("[role=option]", showing: "GEN-01"))
      }
      "reload" => {
        tab.reload()
        choose(tab, "School", "gen")
      }
      else => co.set_rates(Rates { ..generator().rates, day: 120 }, since: feb(10))
    }

    wait(5s)
    quote = quoted_rates(tab)
    tab.click("Take it")
    saved = co.ann.send(Server.stays.of_job(co.school))[0].stay
    expect quote.starts_with("${saved.rates.day.units / 100} a day")
  })
}

// ## Carrying on a stay

fn carries_on(first_day: Str) -> Text {
  "This carries on the stay that began on {first_day}, at its rates of {usual_text}."
}

test "a machine that's released today and taken from tomorrow is back on site, in the same stay" {
  play(() => {
    co = set_up_in_january()
    _ = record(co.ann, co.school, co.generator, jan(4))
    tab = co.ann.open_tab("/")
    tab.click("Release GEN-01")
    tab.click("Release it")
    choose(tab, "School", "gen")
    expect tab.value("First day") == "2027-01-09" and notices(tab) == [carries_on("Jan 4, 2027")]
    expect tab.is_focused("Take it")
    tab.click("Take it")

    expect tab.texts(css(".stay-card header")) == ["GEN-01 20 kW generator $350.00 so far"]
    expect tab.texts(css(".outlook dd"))
      == ["2 more days", "Through Sun, Jan 10", "+$350.00", "Through Fri, Jan 15"]
    expect schools_log(co) == [
      "ann carried on the stay of GEN-01 from Jan 9, 2027",
      "ann released GEN-01 as of Jan 8, 2027",
      "ann took GEN-01 (From Jan 4, 2027)",
    ]
  })
}

test "the form shows the stay's rates, and the machine's after a gap" {
  play(() => {
    (co, stay) = with_december_stay()
    tab = open_take_form(each(co.ann, co.cleo), "School", dec(6), dec(8))
    expect notices(tab).is_empty() and quoted_rates(tab) == doubled_text
    tab.type("First day", "{dec(5)}")
    expect notices(tab) == [carries_on("Dec 1, 2026")] and quoted_rates(tab) == usual_text
    tab.click("Take it")
    expect co.cost_of(stay) == 450
  })
}

test "it doesn't speak of carrying on after another job's stay, or another machine's" {
  play(() => {
    co = set_up_in_january()
    _ = record(co.ann, co.school, co.generator, dec(1), dec(4))
    _ = record(co.ann, co.school, co.compactor, dec(1), dec(6))
    bo = open_take_form(co.bo, "Bridge", dec(5), dec(6))
    expect notices(bo).is_empty()
    bo.click("Take it")
    expect notices(open_take_form(co.ann, "School", dec(7), dec(8))).is_empty()
    expect co.bo.send(Server.moves.ended_stays(co.school, co.generator)) fails e
      and e.kind is :forbidden
  })
}

test "from the first open day, the accountant's form carries on a stay just if it has a reason" {
  play(() => {
    co = set_up_in_january()
    stay = record(co.ann, co.school, co.generator, nov(27), nov(30))
    close_month(co.cleo, nov(1))
    co.set_rates(doubled, since: dec(1))
    tab = open_take_form(co.cleo, "School", dec(1), dec(3))
    expect notices(tab) == [
      "The stay before this ended in November 2026, which is closed. Give a reason to carry it on as a late correction, or leave that blank to start a new stay.",
    ]

    reason = each("Never left", "", " \u{a0}")
    tab.type("Reason", reason)
    is_carried_on = reason == "Never left"
    expect notices(tab).has(carries_on("Nov 27, 2026")) == is_carried_on
    expect quoted_rates(tab) == if is_carried_on { usual_text } else { doubled_text }
    tab.click("Take it")
    expect (co.stay_from(nov(27)).period == stay.period) != is_carried_on
    expect co.amounts_in(dec(1)) == [if is_carried_on { 0 } else { 600 }]
  })
}

test "from a closed day, only the accountant's form offers to carry on a stay" {
  play(() => {
    co = set_up_in_january()
    stay = record(co.ann, co.school, co.generator, nov(2), nov(5))
    close_month(co.cleo, nov(1))
    expect notices(open_take_form(co.ann, "School", nov(6), nov(10))).is_empty()
    tab = open_take_form(co.cleo, "School", nov(6), nov(10))
    expect notices(tab) == [
      carries_on("Nov 2, 2026"),
      "November 2026 is closed, so this is a late correction. December 2026 will take the difference.",
    ]

    tab.type("Reason", "Missed")
    tab.click("Take it")
    expect co.cost_of(stay) == 550
  })
}

test "on a slow network, the form can't be sent before it has said so" {
  play(() => {
    co = set_up_in_january()
    _ = record(co.ann, co.school, co.generator, jan(4), jan(7))
    tab = co.ann.open_tab("/")
    tab.click("Take a machine for School")
    tab.set_network(:late_request(5s), only: "ended_stays")
    tab.click(css("[role=option]", showing: "GEN-01"))
    expect tab.is_visible("Looking for earlier stays…") and not tab.is_visible("Take it")
    wait(10s)
    expect notices(tab) == [carries_on("Jan 4, 2027")]
  })
}

test "the form shows the rates of a stay that was saved before rates had dates" {
  play_on(before_dated_rates, () => {
    co = saved_company()
    tab = open_take_form(co.ann, "School", dec(3), dec(3))
    expect notices(tab).has(carries_on("Dec 1, 2026")) and quoted_rates(tab) == usual_text
    tab.click("Take it")
    expect co.cost_of(co.stay_from(dec(1))) == 300
  })
}

test "a reason goes when the first day moves off the first open day, and comes back with it" {
  play(() => {
    co = set_up_in_january()
    _ = record(co.ann, co.school, co.generator, nov(27), nov(30))
    close_month(co.cleo, nov(1))
    tab = open_take_form(co.cleo, "School", dec(1), dec(3))
    tab.type("Reason", "Never left")
    expect notices(tab).has(carries_on("Nov 27, 2026")) and notices(tab).size == 2
    tab.type("First day", "{dec(2)}")
    expect not tab.is_visible("Reason") and notices(tab).is_empty()

    goes_back = each(false, true)
    if goes_back {
      tab.type("First day", "{dec(1)}")
      expect tab.value("Reason") == "Never left"
    }

    tab.click("Take it")
    expect toasts(tab) == ["GEN-01 is charged to School."]
    if goes_back {
      expect co.schools_stays() == [(nov(27), 7, 350)] and co.amounts_in(dec(1)) == [0]
      expect co.schools_reasons() == ["Never left", none]
    } else {
      expect co.schools_stays() == [(nov(27), 4, 350), (dec(2), 2, 200)]
      expect co.amounts_in(dec(1)) == [200] and co.schools_reasons() == [none, none]
    }
  })
}

// ## While it stays open

test "a form for taking a machine reads the same as one that has just been opened" {
  set_time_limit(2m)
  play(() => {
    (co, stay) = late_at_night()
    earlier = co.bo.open_tab("/")
    choose(earlier, "Bridge", "gen")
    let_happen(each(Meanwhile.nothing, :new_rates, :correction, :release), co, stay)
    let_happen(each(Meanwhile.nothing, :midnight), co, stay)

    later = co.bo.open_tab("/")
    choose(later, "Bridge", "gen")
    expect earlier.texts(css("dialog")) == later.texts(css("dialog"))
    expect earlier.value("First day") == later.value("First day")
  })
}

test "a foreman who is taking a machine sees a change to its rates" {
  play(() => {
    co = set_up()
    tab = co.ann.open_tab("/")
    choose(tab, "School", "gen")
    var dearer = generator()
    dearer.rates.day = 300
    _ = co.cleo.send(Server.machines.update(co.generator, Edit.of(generator(), dearer), mar(1)))
    wait(5s)
    expect tab.has_text(css("dialog"), "$300 a day")
    tab.click("Take it")
    expect tab.texts(css(".so-far strong")) == ["$300.00"]
  })
}

test "a form that's open follows the stay's deletion, and its month's close" {
  play(() => {
    co = set_up_in_january()
    stay = record(co.ann, co.school, co.generator, dec(28), dec(31))
    tab = open_take_form(co.ann, "School", jan(1), jan(3))
    expect notices(tab) == [carries_on("Dec 28, 2026")]
    close_month(co.cleo, dec(1))
    wait(5s)
    expect notices(tab) == [
      "The stay before this ended in December 2026, which is closed. So this starts a new stay. If the machine never left, ask the accountant to record this.",
    ]
    expect not tab.is_visible("Reason")

    co.cleo.send(Server.moves.delete(Seen.of(stay), "Never had it"))
    wait(5s)
    expect notices(tab).is_empty() and tab.value("Last day") == "2027-01-03"
  })
}
