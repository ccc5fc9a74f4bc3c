// One stay, with how each month's charge was worked out.
import fields
import time { Date }
import extra/data_table { column }
import ../../share/outlook
import ../../share/rates { Money }
import ../../src/stay { MonthlyCharge }
import ../../src/stays
import ./late_mark { LateMark }
import ./layout { Shell }
import ./month_badge { MonthBadge }
import ./release_dialog { ReleaseButton }
import ./stay_card { WeekAhead, has_week_ahead }
import ./stay_corrections { Corrections }
import ./words { money }

view StayScreen(id: Text) at "/stays/{id}" in Shell {
  live details = await Server.stays.one(id)
  live shown = @details.stay
  live days = @details.days
  live ahead = outlook.after_days(@shown.rates, @days)
  live is_on_site = @shown.period.last_day is none and not @shown.is_deleted

  <title>"{@shown.machine.tag} at {@details.job.details.name}"</title>
  <header>
    <hgroup>
      <h1>"{@shown.machine.tag} · {@shown.machine.name}"</h1>
      <p>
        <a href="/jobs/{@details.job.id}">{@details.job.details.name}</a>
        " · {words.dates(@shown.period)}"
        if @shown.is_deleted { " " <span class="badge">"Deleted"</span> }
      </p>
    </hgroup>
    <div class="row">
      <Corrections details={@details}/>
      if @is_on_site and @days > 0 { <ReleaseButton stay={@shown} today={@details.today}/> }
    </div>
  </header>
  if @details.why_locked is some(reason) {
    <p class="alert">{reason}</p>
  } else if @details.is_end_closed and not @details.may_correct_late {
    <p class="alert">"This stay's months are closed, so ask the accountant if it's wrong."</p>
  }
  <dl class="stats">
    <div>
      <dt>
        if @is_on_site { "Price so far" } else { "Price" }
      </dt>
      <dd>{money(@ahead.price_so_far)}</dd>
    </div>
    <div><dt>"Days on site"</dt><dd>"{@days}"</dd></div>
    <div>
      <dt>"Saved on the daily rate"</dt>
      <dd>{money(@shown.rates.day * @days - @ahead.price_so_far)}</dd>
    </div>
  </dl>
  if @is_on_site and has_week_ahead(@shown, @details.today) {
    <div class="card week-ahead"><WeekAhead ahead={@ahead} today={@details.today}/></div>
  }
  <section>
    <hgroup><h2>"Charges"</h2><p>"At {words.all_rates(@shown.rates)}"</p></hgroup>
    <ChargesTable
      charges={@details.charges}
      start={words.coming_day(@shown.period.first_day, @details.today)}
    />
  </section>
}

data Row {
  start: Date,
  is_closed: Bool,
  mix: Text,
  days_so_far: Int,
  price: Money,
  charged_before: Money,
  amount: Money,
}

Row is fields.Fields

fn row_of(charge: MonthlyCharge) -> Row {
  MonthlyCharge { month, is_closed, mix, days_so_far, price, charged_before, amount, .. } = charge
  Row {
    start: month.first_day(),
    is_closed,
    mix: words.mix(mix),
    days_so_far,
    price,
    charged_before,
    amount,
  }
}

view ChargesTable(charges: List<MonthlyCharge>, start: Text) {
  live columns = [
    column("start", "Month"),
    column("is_closed", "Status", cell_class: "card-top"),
    column("mix", "Cheapest mix", sortable: false),
    column("days_so_far", "Days so far"),
    column("price", "Price so far"),
    column("charged_before", "Charged before"),
    column("amount", "Charge"),
  ]
  live marks = Map.of(charges, charge => (charge.month.first_day(), charge.late_correction))
  live table = data_table.table(charges.map(row_of), row => "{row.start}", @columns)

  <data_table.Table table={@table} label="Monthly charges" empty="This stay starts {start}.">
    view cell(row, field) {
      match field {
        "start" => "{words.month(row.start.year_month())}"
        "is_closed" => <MonthBadge is_closed={row.is_closed}/>
        "mix" => <div>{row.mix} <LateMark correction={@marks.get(row.start) else none}/></div>
        "price" => "{money(row.price)}"
        "charged_before" => "{money(row.charged_before)}"
        "amount" => <b>{money(row.amount)}</b>
        else => "{@table.cell_text(row, field)}"
      }
    }
  </data_table.Table>
  if @table.page_count > 1 { <data_table.Footer table={@table}/> }
}
