// A foreman's dialog can stay open for hours. Whatever happens meanwhile, it has to say what
// sending it would do.
import calls { Edit, Seen }
import test_tabs { css }
import server/scenarios { wait }
import ../share/period { Period, feb, mar }
import ../share/rates { Rates }
import ./helpers/company { Company, generator, record, set_up }
import ./helpers/screens { choose, quoted_rates }
import ./main { play }
import ./moves { StayDates }
import ./stays

with scenarios, test_tabs

type Meanwhile = nothing | midnight | new_rates | correction | release

fn let_happen(event: Meanwhile, co: Company, stay: StayDates) {
  match event {
    :nothing => {}
    :midnight => wait(20m)
    :new_rates => co.set_rates(Rates { ..generator().rates, day: 110 }, since: feb(28))
    :correction => {
      change = Edit.of(stay.period, Period { first_day: feb(27) })
      _ = co.cleo.send(Server.moves.correct(stay.id, change))
    }
    :release => co.cleo.send(Server.moves.release(Seen.of(stay), mar(1)))
  }

  wait(5s)
}

// The school has had the generator since yesterday, and it's ten to midnight.
fn late_at_night() -> (Company, StayDates) {
  co = set_up()
  stay = record(co.ann, co.school, co.generator, feb(28))
  wait(14h + 50m)
  (co, stay)
}

test "a release is saved at the date and the price that its dialog shows" {
  set_time_limit(2m)
  play(() => {
    (co, stay) = late_at_night()
    tab = co.ann.open_tab("/stays/{stay.id}")
    tab.click("Release GEN-01")
    if each(false, true) { tab.type("Last day", "2027-02-28") }
    event = each(Meanwhile.nothing, :midnight, :new_rates, :correction)
    let_happen(event, co, stay)
    if event is :correction { tab.click("Release it") }  // This press is stopped, to tell her.

    (last_day, quote) = (tab.value("Last day"), copy tab.texts(css("dialog p.alert"))[0])
    tab.click("Release it")
    saved = co.ann.send(Server.stays.one(stay.id))
    expect saved.stay.period.last_day.map(day => "{day}") == last_day
    expect quote.contains("comes to ${saved.charges.sum(charge => charge.amount)},")
  })
}

test "a form for taking a machine reads the same as one that has just been opened" {
  set_time_limit(2m)
  play(() => {
    (co, stay) = late_at_night()
    earlier = co.bo.open_tab("/")
    choose(earlier, "Bridge", "gen")
    let_happen(each(Meanwhile.nothing, :new_rates, :correction, :release), co, stay)
    let_happen(each(Meanwhile.nothing, :midnight), co, stay)

    later = co.bo.open_tab("/")
    choose(later, "Bridge", "gen")
    expect earlier.texts(css("dialog")) == later.texts(css("dialog"))
    expect earlier.value("First day") == later.value("First day")
  })
}

test "a first day that has been typed stays when the form suggests another" {
  play(() => {
    (co, stay) = late_at_night()
    tab = co.bo.open_tab("/")
    choose(tab, "Bridge", "gen")
    tab.type("First day", "2027-02-10")
    let_happen(each(Meanwhile.midnight, :release), co, stay)
    expect tab.value("First day") == "2027-02-10"
  })
}

test "a stay is saved at the rates that its form shows, however its first day got there" {
  set_time_limit(2m)
  play(() => {
    co = set_up()
    co.set_rates(Rates { ..generator().rates, day: 110 }, since: feb(20))
    tab = co.ann.open_tab("/")
    choose(tab, "School", "gen")
    tab.type("First day", "2027-02-10")
    wait(2s)
    match each("retype", "back", "reload", "new rates") {
      "retype" => {
        tab.type("First day", "")
        expect tab.count(css(".field-error, .form-error")) == 0
        tab.type("First day", "2027-02-20")
      }
      "back" => {
        tab.click("Back")
        tab.click(css("[role=option]", showing: "GEN-01"))
      }
      "reload" => {
        tab.reload()
        choose(tab, "School", "gen")
      }
      else => co.set_rates(Rates { ..generator().rates, day: 120 }, since: feb(10))
    }

    wait(5s)
    quote = quoted_rates(tab)
    tab.click("Take it")
    saved = co.ann.send(Server.stays.of_job(co.school))[0].stay
    expect quote.starts_with("${saved.rates.day.units / 100} a day")
  })
}
