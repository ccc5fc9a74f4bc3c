// A foreman's dialog can stay open for hours. These are things that may happen while it does.
import calls { Edit, Seen }
import server/scenarios { wait }
import ../../share/period { Period, feb, mar }
import ../../share/rates { Rates }
import ../moves { StayDates }
import ./company { Company, generator, record, set_up }

pub type Meanwhile = nothing | midnight | new_rates | correction | release

pub fn let_happen(event: Meanwhile, co: Company, stay: StayDates) {
  match event {
    :nothing => {}
    :midnight => wait(20m)
    :new_rates => co.set_rates(Rates { ..generator().rates, day: 110 }, since: feb(28))
    :correction => {
      change = Edit.of(stay.period, Period { first_day: feb(27) })
      _ = co.cleo.send(Server.moves.correct(stay.id, change))
    }
    :release => co.cleo.send(Server.moves.release(Seen.of(stay), mar(1)))
  }

  wait(5s)
}

// The school has had the generator since yesterday, and it's ten to midnight.
pub fn late_at_night() -> (Company, StayDates) {
  co = set_up()
  stay = record(co.ann, co.school, co.generator, feb(28))
  wait(14h + 50m)
  (co, stay)
}
