// The accountant's dialogs for adding a job and changing one.
import editing { Draft }
import text_search
import widgets/combobox { MultiSelect, Option }
import widgets/dialog
import ../../share/records { JobDetails }
import ../../src/jobs { Job }
import ../../src/people { Person }
import ./layout { Field }

pub view NewJobDialog(on.close) {
  var draft = Draft<JobDetails>.blank()

  <dialog.Dialog aria-label="New job" on.close={on.close()}>
    <form
      edits={edit @draft}
      key={1}
      on.submit={
        _ = await Server.jobs.add(form)
        on.close()
      }
    >
      <h2>"New job"</h2>
      <JobFields job={edit @draft}/>
      <footer>
        <button type="button" on.click={on.close()}>"Cancel"</button>
        <button class="primary">"Add"</button>
      </footer>
    </form>
  </dialog.Dialog>
}

pub view EditJobDialog(job: Job, on.close) {
  var draft = Draft.of(job.details)

  <dialog.Dialog aria-label="Change a job" on.close={on.close()}>
    <form
      edits={edit @draft}
      key={job.id}
      on.submit={
        await Server.jobs.update(job.id, form)
        on.close()
      }
    >
      <h2>"Change {job.details.name}"</h2>
      <JobFields job={edit @draft}/>
      <footer>
        <button type="button" on.click={on.close()}>"Cancel"</button>
        <button class="primary">"Save"</button>
      </footer>
    </form>
  </dialog.Dialog>
}

view JobFields(edit job: Draft<JobDetails>) {
  live everyone = Server.people.list()

  <Field label="Job number" value={edit @job.number} placeholder="2701" required/>
  <Field label="Name" value={edit @job.name} placeholder="Alder Street School" required/>
  if @everyone is some(everyone) {
    <ForemanPicker
      everyone={everyone}
      chosen_ids={@job.foreman_ids.value() else []}
      on.change={@job.foreman_ids.set(value)}
    />
  }
}

view ForemanPicker(everyone: List<Person>, chosen_ids: List<Text>, on.change: List<Text>) {
  var search = ""
  live matches =
    everyone.filter(person => not person.is_disabled and text_search.contains(person.name, @search))

  <div>
    <label for="foremen">"Its foremen"</label>
    <MultiSelect
      id="foremen"
      chosen={everyone.filter(person => chosen_ids.has(person.id)).map(option_for)}
      options={@matches.map(option_for)}
      on.search={@search = value}
      on.change={on.change(value.map(option => option.value))}
    />
    <small class="muted">
      "They record its moves and see its charges. Invite new ones under People."
    </small>
  </div>
}

fn option_for(person: Person) -> Option {
  Option { value: person.id, label: "{person.name} ({person.email})" }
}
