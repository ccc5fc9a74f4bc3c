// One job.
import ../../src/account
import ../../src/jobs
import ./job_forms { EditJobDialog }
import ./layout { Shell }
import ./words

view JobScreen(id: Text) at "/jobs/{id}" in Shell {
  live job = await Server.jobs.one(id)
  live is_accountant = await Server.account.is_accountant()
  var is_editing = false

  <title>{@job.details.name}</title>
  <header>
    <hgroup>
      <h1>{@job.details.name}</h1>
      <p>"Job {@job.details.number} · {words.foremen(@job.foremen)}"</p>
    </hgroup>
    if @is_accountant {
      <button on.click={@is_editing = true}>"Change"</button>
    }
  </header>
  if @is_editing {
    <EditJobDialog job={@job} on.close={@is_editing = false}/>
  }
}
