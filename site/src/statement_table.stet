// A month's charges, grouped by job.
import fields
import extra/data_table { column }
import ../../share/rates { Money }
import ../../src/months { StatementLine }
import ./late_mark { LateMark }
import ./words { money }

data Row {
  id: Text,
  job: Text,
  tag: Text,
  name: Text,
  dates: Text,
  working: Text,
  days: Int,
  price: Money,
  charged_before: Money,
  amount: Money,
}

Row is fields.Fields

fn row_of(line: StatementLine) -> Row {
  charge = line.charge
  Row {
    id: line.stay_id,
    job: words.job(line.job_number, line.job_name),
    tag: line.tag,
    name: line.machine_name,
    dates: words.dates(line.period),
    working: "{charge.days_so_far.with_noun("day", "days")}, priced as {words.mix(charge.mix)}",
    days: charge.days,
    price: charge.price,
    charged_before: charge.charged_before,
    amount: charge.amount,
  }
}

pub view StatementTable(lines: List<StatementLine>) {
  live columns = [
    column("tag", "Machine"),
    column("job", "Job", hidden: true),
    column("dates", "Stay", sortable: false),
    column("days", "Days", width: 80),
    column("price", "Price so far", width: 130),
    column("charged_before", "Charged before", width: 150),
    column("amount", "Charge", width: 130),
  ]
  live marks = Map.of(lines, line => (line.stay_id, line.charge.late_correction))
  live table = data_table.table(lines.map(row_of), row => row.id, @columns, is_paged: false)

  <data_table.GroupedTable
    table={@table}
    label="Charges"
    group_by="job"
    empty="No machine was on a site in this month."
  >
    view cell(row, field) {
      match field {
        "tag" => <div class="two-lines">
          <a href="/stays/{row.id}">{row.tag}</a> " " <small>{row.name}</small>
        </div>
        "dates" => <div class="two-lines">
          {row.dates} " "
          <small>{row.working}</small> <LateMark correction={@marks.get(row.id) else none}/>
        </div>
        "price" => "{money(row.price)}"
        "charged_before" => "{money(row.charged_before)}"
        "amount" => "{money(row.amount)}"
        else => "{@table.cell_text(row, field)}"
      }
    }
    view subtotal(group, field) {
      if field == "amount" {
        <b>{money(@table.rows_at(group.positions).sum(row => row.amount))}</b>
      }
    }
  </data_table.GroupedTable>
}
