// The accountant puts right a mistake in a closed month. The generator's rates are 100 a day, 350 a
// week and 1,000 a month, and today is January 8, 2027.
import calls { Seen }
import tasks
import test_tabs { BrowserTab, css }
import time { Date }
import server/scenarios { kill, start, wait }
import ../share/period { Period, date, dec, feb, jan, nov, oct }
import ../share/rates { Money }
import ./calendar
import ./helpers/company {
  Company, close_month, correct, record, set_up, set_up_in_january, with_forgotten_release,
}
import ./helpers/screens { choose, open_generators_form }
import ./jobs
import ./machines
import ./main { play }
import ./months
import ./moves
import ./stays

with scenarios, test_tabs

// A line's days, days so far, price, what was charged before, and its charge.
fn Company.figures_in(self, day: Date) -> List<(Int, Int, Money, Money, Money)> {
  charges = @statement(day).lines.map(line => line.charge)
  charges.map(it => (it.days, it.days_so_far, it.price, it.charged_before, it.amount))
}

fn Company.marks_in(self, day: Date) -> List<Text> {
  @statement(day).lines
    .filter_map(line => line.charge.late_correction)
    .map(it => "{it.amount} {it.reason}")
}

test "a forgotten release is credited in the first open month" {
  play(() => {
    (co, stay) = with_forgotten_release()
    november = co.statement(nov(1))
    expect co.amounts_in(nov(1)) == [1000] and co.amounts_in(dec(1)) == [1300]
    for reason in [none, some(Text("Left on the 7th"))] {
      expect co.ann.send(Server.moves.release(Seen.of(stay), nov(7), reason)) fails e
        and e.message.contains("ask the accountant")
    }

    expect co.cleo.send(Server.moves.release(Seen.of(stay), nov(7), "   ")) fails e
      and e.message.contains("give a reason")
    co.cleo.send(Server.moves.release(Seen.of(stay), nov(7), "Left on the 7th"))
    kill()
    start([])

    expect co.figures_in(dec(1)) == [(0, 5, 350, 1000, -650)]
    expect co.marks_in(dec(1)) == ["-650.00 Left on the 7th"]
    expect co.statement(jan(1)).lines.is_empty()
    expect co.statement(nov(1)) == november and november.lines[0].period.last_day is none
    expect co.schools_reasons() == ["Left on the 7th", none]
  })
}

test "the days that were freed go to another job, and a second correction to the next month" {
  play(() => {
    (co, stay) = with_forgotten_release()
    released = correct(co.cleo, stay, nov(3), nov(7), reason: "Left on the 7th")
    expect record(co.cleo, co.bridge, co.generator, nov(7), nov(20), reason: "Missed") fails e
      and e.message.contains("is charged to School")
    _ = record(co.cleo, co.bridge, co.generator, nov(8), nov(21), reason: "Missed")
    expect co.statement(dec(1)).review.jobs.map(it => (it.days, it.amount)) == [(0, -650), (0, 700)]
    expect co.bo.send(Server.calendar.of_month(nov(1).year_month())).lanes[1].bookings
        .map(it => it.period)
      == [released.period, Period { first_day: nov(8), last_day: nov(21) }]
    expect co.statement(nov(1)).lines.map(line => line.job_name) == ["School"]

    close_month(co.cleo, dec(1))
    closed = [co.statement(nov(1)), co.statement(dec(1))]
    _ = correct(co.cleo, released, nov(3), nov(4), reason: "It was the 4th")
    expect co.marks_in(jan(1)) == ["-150.00 It was the 4th"]
    expect co.marks_in(dec(1)) == ["-650.00 Left on the 7th", "700.00 Missed"]
    expect [co.statement(nov(1)), co.statement(dec(1))] == closed
    expect co.cleo.send(Server.months.list()).map(it => (it.days, it.amount))
      == [(28, 1000), (0, 50), (0, -150)]
  })
}

test "a correction that's undone before the close leaves no mark" {
  play(() => {
    co = set_up_in_january()
    stay = record(co.ann, co.school, co.generator, nov(25), dec(4))
    close_month(co.cleo, nov(1))
    earlier = correct(co.cleo, stay, nov(20), dec(4), reason: "Came sooner")
    expect co.figures_in(dec(1)) == [(4, 15, 800, 350, 450)]
    expect co.marks_in(dec(1)) == ["350.00 Came sooner"]
    _ = correct(co.cleo, earlier, nov(25), dec(4), reason: "No, it didn't")
    expect co.amounts_in(dec(1)) == [300] and co.marks_in(dec(1)).is_empty()
    expect co.schools_reasons() == ["No, it didn't", "Came sooner", none]
  })
}

test "a stay on the wrong job is deleted and recorded again, even if that job is finished" {
  play(() => {
    co = set_up_in_january()
    stay = record(co.ann, co.school, co.generator, nov(10), nov(12))
    close_month(co.cleo, nov(1))
    november = co.statement(nov(1))
    expect co.ann.send(Server.moves.delete(Seen.of(stay), "Not ours")) fails e
      and e.message.contains("ask the accountant")
    co.cleo.send(Server.jobs.set_finished(co.school, true))
    co.cleo.send(Server.moves.delete(Seen.of(stay), "Wrong job"))
    _ = record(co.cleo, co.bridge, co.generator, nov(10), nov(12), reason: "Right job")

    expect co.statement(dec(1)).lines.map(it => (it.job_name, it.charge.amount))
      == [("School", -300), ("Bridge", 300)]
    expect co.statement(nov(1)) == november and co.amounts_in(nov(1)) == [300]
    expect co.ann.send(Server.stays.one(stay.id)).charges.map(it => it.amount) == [300, -300]
    expect correct(co.cleo, stay, nov(1), nov(2), reason: "A slip") fails e
      and e.message.contains("has been deleted")
    expect co.cleo.send(Server.moves.delete(Seen.of(stay), "Again")) fails e
      and e.message.contains("has been deleted")
  })
}

test "once a stay has been moved to an open month, its foreman may change it again" {
  play(() => {
    co = set_up_in_january()
    stay = record(co.ann, co.school, co.generator, nov(28), nov(30))
    close_month(co.cleo, nov(1))
    var moved = correct(co.cleo, stay, jan(4), jan(5), reason: "Wrong month")
    expect co.amounts_in(dec(1)) == [-300] and co.amounts_in(jan(1)) == [200]
    close_month(co.cleo, dec(1))
    closed = [co.statement(nov(1)), co.statement(dec(1))]
    if each(false, true) { moved = correct(co.ann, moved, jan(2), jan(2)) }
    co.ann.send(Server.moves.delete(Seen.of(moved)))

    expect [co.statement(nov(1)), co.statement(dec(1))] == closed
    expect co.statement(jan(1)).lines.is_empty()
    expect co.cleo.send(Server.months.list()).map(it => it.amount) == [300, -300, 0]
  })
}

test "an ordinary release only shows in the months that were closed after a late correction" {
  play(() => {
    co = set_up()
    stay = record(co.ann, co.school, co.generator, nov(28), nov(30))
    close_month(co.cleo, nov(1))
    moved = correct(co.cleo, stay, jan(4), none, reason: "Wrong month")
    for day in [dec(1), jan(1)] { close_month(co.cleo, day) }
    co.ann.send(Server.moves.release(Seen.of(moved), feb(2)))
    expect [nov(1), dec(1), jan(1)].map(day => co.statement(day).lines[0].period.last_day)
      == [nov(30), feb(2), feb(2)]
  })
}

test "a missed stay is charged in the first open month, and is gone if it's deleted before that closes" {
  play(() => {
    co = set_up_in_january()
    _ = record(co.ann, co.school, co.generator, nov(10), nov(12))
    close_month(co.cleo, nov(1))
    december = co.statement(dec(1))
    missed = record(co.cleo, co.school, co.generator, oct(5), oct(6), reason: "Missed")
    expect co.cleo.send(Server.months.close(Seen.of(december.review))) fails e
      and e.message.contains("changed since")
    expect [oct(1), nov(1), dec(1)].map(day => co.amounts_in(day)) == [[], [300], [200]]

    co.cleo.send(Server.moves.delete(Seen.of(missed), "Never had it"))
    expect co.statement(dec(1)) == december and december.lines.is_empty()
    expect co.ann.send(Server.stays.one(missed.id)) fails e and e.kind is :not_found
    expect co.schools_reasons() == ["Never had it", "Missed", none]
  })
}

test "a closed month's lines keep their order when two of them have the same first day" {
  play(() => {
    (co, stay) = with_forgotten_release()
    co.cleo.send(Server.moves.delete(Seen.of(stay), "A slip"))
    again = record(co.cleo, co.school, co.generator, nov(3), nov(7), reason: "A slip")
    close_month(co.cleo, dec(1))
    december = co.statement(dec(1))
    _ = correct(co.cleo, again, nov(3), each(nov(4), jan(2)), reason: "Another")
    expect co.statement(dec(1)) == december and co.amounts_in(dec(1)) == [-1000, 350]
  })
}

test "a reason has up to 200 characters, and is dropped if the change isn't late" {
  play(() => {
    (co, stay) = with_forgotten_release()
    released = correct(co.cleo, stay, nov(3), dec(1), reason: "Not needed")
    expect correct(co.cleo, released, nov(3), nov(7), reason: "é".repeat(201)) fails e
      and e.message.contains("200 characters")
    _ = correct(co.cleo, released, nov(3), nov(7), reason: " {"é".repeat(200)} ")
    expect co.schools_reasons() == ["é".repeat(200), none, none]
  })
}

test "the other limits hold for a late correction" {
  play(() => {
    (co, stay) = with_forgotten_release()
    expect correct(co.cleo, stay, date("2026-02-11"), none, reason: "A slip") fails e
      and e.message.contains("over 330 days ago")
    released = correct(co.cleo, stay, date("2026-02-12"), nov(7), reason: "A slip")
    if each(true, false) {
      co.cleo.send(Server.jobs.set_finished(co.school, true))
    } else {
      co.cleo.send(Server.machines.set_retired(co.generator, true))
    }

    expect record(co.cleo, co.school, co.generator, nov(10), nov(11), reason: "Missed") fails e
      and e.message.contains("has been")
    expect correct(co.cleo, released, nov(3), none, reason: "Still there") fails e
      and e.message.contains("has been")
    expect co.cost_of(correct(co.cleo, released, nov(3), nov(4), reason: "A slip")) == 200
  })
}

test "a month isn't closed if just a reason has changed since the accountant saw it" {
  play(() => {
    (co, stay) = with_forgotten_release()
    released = correct(co.cleo, stay, nov(3), nov(7), reason: "First")
    seen = Seen.of(co.statement(dec(1)).review)
    _ = correct(
      co.cleo,
      correct(co.cleo, released, nov(3), nov(8), reason: "Oops"),
      nov(3),
      nov(7),
      reason: "Second",
    )
    expect co.cleo.send(Server.months.close(seen)) fails e and e.message.contains("changed since")
  })
}

test "a late correction that races with a close is charged once, in a month that's still open" {
  play(() => {
    simulate(only: [], () => {
      (co, stay) = with_forgotten_release()
      seen = Seen.of(co.statement(dec(1)).review)
      are_saved = tasks.map_index(2, i => {
        if i == 0 {
          co.cleo.post_call(Server.months.close(seen)).status() == 200
        } else {
          co.cleo.post_call(Server.moves.release(Seen.of(stay), nov(7), "Left")).status() == 200
        }
      })

      expect are_saved[1] and co.cost_of(stay) == 350
      expect (co.amounts_in(dec(1)), co.amounts_in(jan(1)))
        == if are_saved[0] { ([1300], [-1950]) } else { ([-650], []) }
    })
  })
}

// ## The forms
// They ask the accountant for a reason just when a change is a late correction.

const notice =
  "November 2026 is closed, so this is a late correction. December 2026 will take the difference."

fn give_reason(tab: BrowserTab, button: Str) {
  expect tab.is_visible(notice)
  tab.type("Reason", "   ")
  tab.click(button)
  expect tab.is_visible("November 2026 is closed, so give a reason of up to 200 characters.")
  tab.type("Reason", "A slip")
  tab.click(button)
  expect tab.count(css("dialog[open]")) == 0
}

test "the accountant releases a machine late, and records the stay that followed" {
  play(() => {
    (co, _) = with_forgotten_release()
    tab = co.cleo.open_tab("/")
    tab.click("Release GEN-01")
    tab.type("Last day", "2026-12-01")
    expect not tab.is_visible("Reason")
    tab.type("Last day", "2026-11-07")
    give_reason(tab, "Release it")

    choose(tab, "Bridge", "gen")
    expect not tab.is_visible("Reason")
    tab.type("First day", "2026-11-08")
    tab.type("Last day", "2026-11-21")
    give_reason(tab, "Take it")
    expect co.amounts_in(dec(1)) == [-650, 700]
  })
}

test "the accountant corrects a stay late, and deletes it" {
  play(() => {
    (co, stay) = with_forgotten_release()
    tab = co.cleo.open_tab("/stays/{stay.id}")
    tab.click("Correct the dates")
    tab.type("Last day", "2026-12-01")
    expect not tab.is_visible("Reason")
    tab.type("First day", "2026-11-30")
    give_reason(tab, "Save")
    expect co.amounts_in(dec(1)) == [-800]

    tab.click("Delete")
    give_reason(tab, "Delete it")
    expect tab.address() == "/jobs/{co.school}" and co.amounts_in(dec(1)) == [-1000]
  })
}

test "the accountant dates a change of rates in a closed month" {
  play(() => {
    (co, _) = with_forgotten_release()
    tab = open_generators_form(co)
    tab.type("Monthly rate", "900")
    expect not tab.is_visible("Reason")
    tab.type("These rates hold from", "2026-11-03")
    give_reason(tab, "Save")
    expect co.amounts_in(dec(1)) == [1100]
  })
}

test "a foreman isn't asked for a reason, but is told to ask the accountant" {
  play(() => {
    (co, _) = with_forgotten_release()
    tab = co.ann.open_tab("/")
    tab.click("Release GEN-01")
    tab.type("Last day", "2026-11-07")
    expect not tab.is_visible("Reason")
    tab.click("Release it")
    expect tab.is_visible("November 2026 is closed, so ask the accountant to make this change.")
  })
}

test "a form that's open during a close names the next month" {
  play(() => {
    (co, _) = with_forgotten_release()
    tab = co.cleo.open_tab("/")
    tab.click("Release GEN-01")
    tab.type("Last day", "{nov(7)}")
    tab.type("Reason", "Left on the 7th")
    close_month(co.cleo, dec(1))
    wait(5s)
    expect tab.has_text(css("dialog"), "January 2027 will take the difference.")
    tab.click("Release it")
    expect co.amounts_in(jan(1)) == [-1950]
  })
}

test "a form's reason of 201 characters is refused, and one of 200 is saved" {
  play(() => {
    (co, _) = with_forgotten_release()
    tab = co.cleo.open_tab("/")
    tab.click("Release GEN-01")
    tab.type("Last day", "{nov(7)}")
    tab.type("Reason", "x".repeat(201))
    tab.click("Release it")
    expect tab.is_visible("November 2026 is closed, so give a reason of up to 200 characters.")
    expect co.amounts_in(dec(1)) == [1300]
    tab.type("Reason", "x".repeat(200))
    tab.click("Release it")
    expect co.amounts_in(dec(1)) == [-650]
  })
}
