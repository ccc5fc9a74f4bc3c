// A month's statement as a spreadsheet, for posting to the company's accounts.
import browser
import csv
import ../../src/months { Statement, StatementLine }
import ./words

const headings: List<Text> = [
  "Job number", "Job", "Tag", "Machine", "First day", "Last day", "Days this month", "Days so far",
  "Priced as", "Price so far", "Charged before", "Charge", "Late correction", "Reason",
]

// People type these, so a spreadsheet mustn't take them for numbers or dates.
const word_columns: List<Text> = ["Job number", "Job", "Tag", "Machine", "Reason"]

pub fn download(statement: Statement) {
  formats = headings.map(heading => if word_columns.has(heading) {
    csv.ColumnFormat.words
  } else {
    :general
  })

  var sheet = csv.Writer.for_people(',', formats)
  sheet.write_row(headings)
  for line in statement.lines { sheet.write_row(cells(line)) }

  // Excel needs the byte-order mark to read letters outside ASCII.
  text = "\u{feff}{sheet.take_text()}"
  suffix = if statement.status is :closed { "" } else { "-draft" }
  Files.download(File([text], "equipment-{statement.review.month}{suffix}.csv"))
}

fn cells(line: StatementLine) -> List<Text> {
  charge = line.charge
  [
    line.job_number,
    line.job_name,
    line.tag,
    line.machine_name,
    "{line.period.first_day}",
    if line.period.last_day is some(day) { "{day}" } else { "" },
    "{charge.days}",
    "{charge.days_so_far}",
    words.mix(charge.mix),
    "{charge.price}",
    "{charge.charged_before}",
    "{charge.amount}",
    if charge.late_correction is some(late) { "{late.amount}" } else { "" },
    charge.late_correction?.reason else "",
  ]
}
