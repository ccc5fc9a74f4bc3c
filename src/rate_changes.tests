// A stay is priced at the rates that hold on its first day. The generator's first rates are 100 a
// day, 350 a week and 1,000 a month, and today is January 8, 2027.
import calls { Seen }
import server/scenarios
import ../share/period { dec, jan }
import ../share/rates { Rates }
import ./company { correct, record, set_up_in_january }
import ./main { play }
import ./moves

with scenarios

const doubled = Rates { day: 200, week: 700, month: 2000 }
const halved = Rates { day: 50, week: 175, month: 500 }

test "a stay that's recorded late gets the rates of its first day" {
  play(() => {
    co = set_up_in_january()
    co.set_rates(doubled)
    expect co.cost_of(record(co.ann, co.school, co.generator, dec(1), dec(2))) == 200
    expect co.cost_of(record(co.ann, co.school, co.generator, jan(8), jan(8))) == 200
  })
}

test "deleting a stay and recording it again doesn't get it newer rates" {
  play(() => {
    co = set_up_in_january()
    stay = record(co.ann, co.school, co.generator, dec(1), dec(2))
    co.set_rates(halved)
    co.ann.send(Server.moves.delete(Seen.of(stay)))
    expect co.cost_of(record(co.ann, co.school, co.generator, dec(1), dec(2))) == 200
  })
}

test "correcting a stay's first day gives it that day's rates" {
  play(() => {
    co = set_up_in_january()
    stay = record(co.ann, co.school, co.generator, dec(1), dec(2))
    co.set_rates(doubled)
    moved = correct(co.ann, stay, jan(8), jan(8))
    expect co.cost_of(moved) == 200
    expect co.cost_of(correct(co.ann, moved, jan(6), jan(8))) == 300
  })
}
