// The accountant's list of months.
import fields
import time { Date }
import extra/data_table { column }
import ../../share/rates { Money }
import ../../src/months { MonthStatus, MonthSummary }
import ./layout { Shell }
import ./month_badge { StatusBadge }
import ./words { money }

data Row { start: Date, status: MonthStatus, days: Int, amount: Money }

Row is fields.Fields

fn row_of(summary: MonthSummary) -> Row {
  MonthSummary { month, status, days, amount } = summary
  Row { start: month.first_day(), status, days, amount }
}

view MonthsScreen() at "/months" in Shell {
  live summaries = await Server.months.list()
  live columns = [
    column("start", "Month"),
    column("status", "Status", cell_class: "card-top"),
    column("days", "Machine days"),
    column("amount", "Charges"),
  ]
  live table =
    data_table.table(@summaries.map(row_of), row => "{row.start}", @columns, default_sort: "-start")

  <title>"Months"</title>
  <header>
    <hgroup>
      <h1>"Months"</h1>
      <p>"Closing a month fixes its charges. A late correction goes to the first open month."</p>
    </hgroup>
  </header>
  <data_table.Table table={@table} label="List of months">
    view cell(row, field) {
      month = row.start.year_month()
      match field {
        "start" => <a class="row-link" href="/months/{month}">{words.month(month)}</a>
        "status" => <StatusBadge status={row.status}/>
        "amount" => "{money(row.amount)}"
        else => "{@table.cell_text(row, field)}"
      }
    }
  </data_table.Table>
  if @table.page_count > 1 { <data_table.Footer table={@table}/> }
}
