// Things may change while a taking is on its way. It's saved as its form said, or else its sender
// is told how it differs. Today is January 8, 2027.
import calls { Seen }
import test_tabs { BrowserTab, becomes_true, css }
import server/scenarios { wait }
import ../share/period { dec, jan, nov }
import ./helpers/company {
  Company, close_month, correct, doubled, halved, record, set_up_in_january, with_december_stay,
}
import ./helpers/screens { choose, doubled_text, halved_text, open_take_form, toasts, usual_text }
import ./main { play }
import ./moves { StayDates }
import ./stays

with scenarios, test_tabs

const differs = "GEN-01 is charged to School, but not as the form said."

const kept_apart =
  "December 2026 is closed, which kept it apart from the stay before. The accountant can join them."

// Sends the form, and has something else happen before the request arrives.
fn send_slowly(tab: BrowserTab, meanwhile: fn()) {
  tab.set_network(:late_request(5s), only: "take_machine")
  tab.click("Take it")
  meanwhile()
  wait(6s)
}

test "a foreman is told that a close kept two stays apart, until they dismiss that" {
  play(() => {
    co = set_up_in_january()
    _ = record(co.ann, co.school, co.generator, dec(28), dec(31))
    tab = open_take_form(co.ann, "School", jan(1), jan(3))
    expect tab.has_text(css("dialog"), "This carries on the stay that began on Dec 28, 2026")
    send_slowly(tab, () => close_month(co.cleo, dec(1)))
    expect co.schools_stays() == [(dec(28), 4, 350), (jan(1), 3, 300)]
    notice = "{differs} A new stay was started on Jan 1, 2027, at {usual_text}. {kept_apart}"
    expect toasts(tab) == [notice]

    wait(1m)
    tab.click("Machines")
    expect toasts(tab) == [notice]
    tab.click("Dismiss")
    wait(1s)
    expect toasts(tab).is_empty()

    co.cleo.send(Server.moves.delete(Seen.of(co.stay_from(jan(1)))))
    _ = record(co.cleo, co.school, co.generator, jan(1), jan(3), reason: "Never left")
    expect co.schools_stays() == [(dec(28), 7, 350)]
  })
}

test "with no close, there's one stay and only the usual message" {
  play(() => {
    co = set_up_in_january()
    _ = record(co.ann, co.school, co.generator, dec(28), dec(31))
    tab = open_take_form(co.ann, "School", jan(1), jan(3))
    send_slowly(tab, () => {})
    expect co.schools_stays() == [(dec(28), 7, 350)]
      and toasts(tab) == ["GEN-01 is charged to School."]
    wait(1m)
    expect toasts(tab).is_empty()
  })
}

test "a foreman is told that a correction made theirs a new stay" {
  play(() => {
    (co, stay) = with_december_stay()
    tab = open_take_form(co.ann, "School", dec(5), dec(8))
    send_slowly(tab, () => { _ = correct(co.cleo, stay, dec(1), dec(3)) })
    expect co.schools_stays() == [(dec(1), 3, 300), (dec(5), 4, 700)]
    expect toasts(tab) == ["{differs} A new stay was started on Dec 5, 2026, at {doubled_text}."]
  })
}

test "a foreman is told that a correction made theirs carry on a stay" {
  play(() => {
    (co, stay) = with_december_stay()
    shorter = correct(co.cleo, stay, dec(1), dec(3))
    tab = open_take_form(co.ann, "School", dec(5), dec(8))
    send_slowly(tab, () => { _ = correct(co.cleo, shorter, dec(1), dec(4)) })
    expect co.schools_stays() == [(dec(1), 8, 450)]
      and co.ann.send(Server.stays.one(stay.id)).days == 8
    expect toasts(tab)
      == ["{differs} The stay that began on Dec 1, 2026 was carried on, at {usual_text}."]
  })
}

test "a foreman is told that the rates changed" {
  play(() => {
    (co, _) = with_december_stay()
    tab = open_take_form(co.bo, "Bridge", dec(5), dec(8))
    send_slowly(tab, () => co.set_rates(halved, since: dec(3)))
    expect co.statement(dec(1)).lines.map(it => (it.job_name, it.charge.amount))
      == [("School", 350), ("Bridge", 175)]
    expect toasts(tab) == [
      "GEN-01 is charged to Bridge, but not as the form said. A new stay was started on Dec 5, 2026, at {halved_text}.",
    ]
  })
}

test "the notice comes even if the form has gone by the time that the answer does" {
  play(() => {
    (co, _) = with_december_stay()
    tab = co.bo.open_tab("/machines")
    tab.click("On site")
    choose(tab, "Bridge", "gen")
    co.set_rates(halved, since: dec(3))
    tab.set_network(:lost_reply(1000))
    tab.click("Take it")
    wait(40s)
    if each(true, false) { tab.press("escape") } else { tab.back() }
    tab.set_network(:ok)
    wait(2m)
    expect not tab.is_visible("Take it")
    expect toasts(tab) == [
      "GEN-01 is charged to Bridge, but not as the form said. A new stay was started on Jan 8, 2027, at {halved_text}.",
    ]
  })
}

type OnTheWay =
  | nothing
  | close
  | new_last_day
  | new_first_day
  | deletion
  | rates_for_both
  | rates_for_new_stays

fn happen_on_the_way(event: OnTheWay, co: Company, stay: StayDates) {
  (first_day, last_day, reason) = (stay.period.first_day, stay.period.last_day, "A slip")
  match event {
    :nothing => {}
    :close => if co.statement(dec(1)).status is :ready { close_month(co.cleo, dec(1)) }
    :new_last_day => {
      _ = correct(co.cleo, stay, first_day, dec(if last_day == dec(31) { 30 } else { 31 }), reason)
    }
    :new_first_day => _ = correct(co.cleo, stay, dec(24), last_day, reason)
    :deletion => co.cleo.send(Server.moves.delete(Seen.of(stay), reason))
    :rates_for_both => co.set_rates(doubled, dec(20), reason)
    :rates_for_new_stays => co.set_rates(doubled, jan(1))
  }
}

// This compares the form's own words with what was saved. On each of these networks the page hears
// of the change too late, and the last has it send the taking twice.
test "whatever happens meanwhile, the sender is told just if the form's words didn't come true" {
  set_time_limit(5m)
  play(() => {
    co = set_up_in_january()
    stay = record(co.ann, co.school, co.generator, dec(26), dec(each(30, 31)))
    if each(false, true) { close_month(co.cleo, dec(1)) }
    tab = open_take_form(co.ann, "School", jan(1), jan(3))
    form_said = copy tab.texts(css("dialog"))[0]
    event = each(OnTheWay.all)
    match each("slow", "offline", "lost reply") {
      "slow" => send_slowly(tab, () => happen_on_the_way(event, co, stay))
      "offline" => {
        tab.set_network(:offline)
        happen_on_the_way(event, co, stay)
        tab.click("Take it")
        tab.set_network(:ok)
      }
      else => {
        happen_on_the_way(event, co, stay)
        tab.set_network(:lost_reply(1), only: "take_machine")
        tab.click("Take it")
      }
    }

    expect becomes_true(30s, () => not toasts(tab).is_empty())
    all_stays = co.ann.send(Server.stays.of_job(co.school)).map(it => it.stay)
    saved = all_stays.first_where(it => it.period.has(jan(1))) else panic("it wasn't saved")
    rates = if saved.rates == doubled { doubled_text } else { usual_text }
    began = "began on Dec {saved.period.first_day.day}, 2026"
    (came_true, deed) = if saved.period.first_day == jan(1) {
      (not form_said.contains("This carries on"), "A new stay was started on Jan 1, 2027")
    } else {
      (form_said.contains(began), "The stay that {began} was carried on")
    }

    is_kept_apart = all_stays.any(it => it.period.last_day == dec(31) and not it.is_deleted)
    expected = if came_true and form_said.contains(rates) {
      "GEN-01 is charged to School."
    } else {
      "{differs} {deed}, at {rates}.{if is_kept_apart { " {kept_apart}" } else { "" }}"
    }

    expect toasts(tab) == [expected]
  })
}

test "an accountant who gave no reason is told too that a close kept two stays apart" {
  play(() => {
    co = set_up_in_january()
    _ = record(co.ann, co.school, co.generator, dec(28), dec(31))
    tab = open_take_form(co.cleo, "School", jan(1), jan(3))
    send_slowly(tab, () => close_month(co.cleo, dec(1)))
    expect co.schools_stays() == [(dec(28), 4, 350), (jan(1), 3, 300)]
    expect toasts(tab)
      == ["{differs} A new stay was started on Jan 1, 2027, at {usual_text}. {kept_apart}"]
  })
}

test "if the stay before is deleted meanwhile, no close is blamed and the reason is dropped" {
  play(() => {
    co = set_up_in_january()
    stay = record(co.ann, co.school, co.generator, nov(27), nov(30))
    close_month(co.cleo, nov(1))
    tab = open_take_form(co.cleo, "School", dec(1), dec(3))
    tab.type("Reason", "Never left")
    send_slowly(tab, () => co.cleo.send(Server.moves.delete(Seen.of(stay), "Wrong job")))
    expect toasts(tab) == ["{differs} A new stay was started on Dec 1, 2026, at {usual_text}."]
    expect co.amounts_in(nov(1)) == [350] and co.amounts_in(dec(1)) == [-350, 300]
    expect co.schools_reasons() == [none, "Wrong job", none]
  })
}
