// The list of jobs. A foreman sees only their own.
import fields
import icons { Icon }
import extra/data_table { DataTable, column }
import ../../src/account
import ../../src/jobs { Job }
import ./job_forms { NewJobDialog }
import ./layout { Shell }
import ./words

data Row { id: Text, number: Text, name: Text, foremen: Text, status: Text }

Row is fields.Fields

fn row_of(job: Job) -> Row {
  Row {
    id: job.id,
    number: job.details.number,
    name: job.details.name,
    foremen: words.foremen(job.foremen),
    status: if job.is_finished { "Finished" } else { "Active" },
  }
}

fn columns() -> List<data_table.Column> {
  [
    column("name", "Job"),
    column("number", "Number"),
    column("foremen", "Foremen", cell_class: "wrap"),
    column("status", "Status", filter: true),
  ]
}

view JobsScreen() at "/jobs" in Shell {
  live own_jobs = await Server.jobs.list()
  live is_accountant = await Server.account.is_accountant()
  live table =
    data_table.table(@own_jobs.map(row_of), row => row.id, columns(), default_sort: "status")
  var is_adding = false

  <title>"Jobs"</title>
  <header>
    <h1>"Jobs"</h1>
    if @is_accountant {
      <button class="primary" on.click={@is_adding = true}>
        <Icon name={icons.plus}/>"Add a job"
      </button>
    }
  </header>
  <DataTable table={@table} label="List of jobs" empty="You have no jobs yet.">
    view cell(row, field) {
      match field {
        "name" => <a class="row-link" href="/jobs/{row.id}">{row.name}</a>
        else => "{@table.cell_text(row, field)}"
      }
    }
  </DataTable>
  if @is_adding { <NewJobDialog on.close={@is_adding = false}/> }
}
