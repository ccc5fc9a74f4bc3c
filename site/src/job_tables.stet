// A job's charges, by stay and by month.
import fields
import time { Date }
import extra/data_table { column }
import ../../share/pricing
import ../../share/rates { Money }
import ../../share/records { MachineKind }
import ../../src/stays { ChargedStay }
import ./machine_label { MachineLabel }
import ./month_badge { MonthBadge }
import ./words { money }

data StayRow {
  id: Text,
  tag: Text,
  name: Text,
  kind: MachineKind,
  first_day: Date,
  dates: Text,
  is_deleted: Bool,
  days: Int,
  mix: Text,
  price: Money,
}

StayRow is fields.Fields

fn stay_row(charged: ChargedStay) -> StayRow {
  (stay, days) = (charged.stay, charged.days)
  mix = pricing.cheapest_mix(stay.rates, days)
  StayRow {
    id: stay.id,
    tag: stay.machine.tag,
    name: stay.machine.name,
    kind: stay.machine.kind,
    first_day: stay.period.first_day,
    dates: words.dates(stay.period),
    is_deleted: stay.is_deleted,
    days,
    mix: if days == 0 { "" } else { words.mix(mix) },
    price: mix.cost(stay.rates),
  }
}

pub view StaysTable(job_stays: List<ChargedStay>) {
  live columns = [
    column("tag", "Machine"),
    column("first_day", "Dates"),
    column("mix", "Priced as", sortable: false),
    column("days", "Days"),
    column("price", "Price"),
  ]
  live table =
    data_table.table(job_stays.map(stay_row), row => row.id, @columns, default_sort: "-first_day")

  <data_table.Table table={@table} label="Stays" empty="This job hasn't taken a machine yet.">
    view cell(row, field) {
      match field {
        "tag" => <MachineLabel
          tag={row.tag}
          name={row.name}
          kind={row.kind}
          href="/stays/{row.id}"
        />
        "first_day" => <span>
          {row.dates}
          if row.is_deleted { " " <span class="badge">"Deleted"</span> }
        </span>
        "price" => "{money(row.price)}"
        else => "{@table.cell_text(row, field)}"
      }
    }
  </data_table.Table>
  if @table.page_count > 1 { <data_table.Footer table={@table}/> }
}

data MonthRow { start: Date, is_closed: Bool, days: Int = 0, amount: Money = 0 }

MonthRow is fields.Fields

fn month_rows(job_stays: [ChargedStay]) -> List<MonthRow> {
  var rows = Map<Date, MonthRow>()
  for charge in job_stays.flat_map(it => it.charges) {
    start = charge.month.first_day()
    edit row = rows.get_or_insert(start, MonthRow { start, is_closed: charge.is_closed })
    row.days += charge.days
    row.amount += charge.amount
  }

  rows.values()
}

pub view MonthsTable(job_stays: List<ChargedStay>) {
  live columns = [
    column("start", "Month"),
    column("is_closed", "Status"),
    column("days", "Machine days"),
    column("amount", "Charge"),
  ]
  live table =
    data_table.table(month_rows(job_stays), row => "{row.start}", @columns, default_sort: "-start")

  <data_table.Table table={@table} label="Monthly charges" empty="Nothing has been charged yet.">
    view cell(row, field) {
      match field {
        "start" => "{words.month(row.start.year_month())}"
        "is_closed" => <MonthBadge is_closed={row.is_closed}/>
        "amount" => "{money(row.amount)}"
        else => "{@table.cell_text(row, field)}"
      }
    }
  </data_table.Table>
  if @table.page_count > 1 { <data_table.Footer table={@table}/> }
}
