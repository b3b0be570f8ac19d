// The dialogs that add a job and edit one.
import calls { Edit, Seen }
import editing { Draft }
import form_state
import text_search
import widgets/combobox { MultiSelect, Option }
import widgets/dialog
import ../../share/days { listed }
import ../../src/jobs { JobDetails }
import ../../src/schedule { JobRow, Schedule }
import ./job_status { record_warning, title_of }
import ./layout { Field }

pub view AddJobDialog(build: Schedule, on.close) {
  var draft = Draft<JobDetails>.blank()

  <dialog.Dialog aria-label="Add a job" on.close={on.close()}>
    <form
      edits={edit @draft}
      key={build.id}
      on.submit={
        _ = await Server.jobs.add(build.id, form)
        on.close()
      }
    >
      <h2>"Add a job"</h2>
      <JobFields build={build} job_id="" details={edit @draft}/>
      <footer>
        <button type="button" on.click={on.close()}>"Cancel"</button>
        <button class="primary">"Add job"</button>
      </footer>
    </form>
  </dialog.Dialog>
}

pub view EditJobDialog(build: Schedule, job: JobRow, on.close) {
  var draft = Draft.of(job.details)

  fn save(change: Edit<JobDetails>) {
    released = await Server.jobs.released_by(build.id, job.id, form_state.typed(change))
    detail = if released.any(day => job.dates.recorded.has(day)) {
      "{record_warning(job)} The new contractor starts afresh."
    } else {
      "With this edit, {job.contractor.name} will no longer be booked then."
    }

    is_sure = released.is_empty()
      or await dialog.confirm(
        "Release {listed(released)}?",
        detail: detail,
        accept: "Release and save",
      )
    if not is_sure { return }

    // allow(unchecked-edit): these are the days that she was asked about, which no refresh changes
    await Server.jobs.update(build.id, job.id, Seen.of(released), change)
    on.close()
  }

  <dialog.Dialog aria-label="Edit a job" on.close={on.close()}>
    <form edits={edit @draft} key={job.id} on.submit={await save(form)}>
      <h2>"Edit a job"</h2>
      <JobFields build={build} job_id={job.id} details={edit @draft}/>
      <footer>
        <button type="button" on.click={on.close()}>"Cancel"</button>
        <button class="primary">"Save"</button>
      </footer>
    </form>
  </dialog.Dialog>
}

view JobFields(build: Schedule, job_id: Text, edit details: Draft<JobDetails>) {
  <Field label="Job" value={edit @details.title} required placeholder="Pour the slab" autofocus/>
  <div>
    <label>
      "Contractor"
      <select value={edit @details.contractor_id} required>
        <option value="">"Choose…"</option>
        for member in build.crew if member.presence is not :removed {
          <option value={member.id}>"{member.name} ({member.trade})"</option>
        }
      </select>
    </label>
  </div>
  <div class="pair">
    <Field label="Days of work" value={edit @details.length} inputmode="numeric" required/>
    <Field label="Not before (optional)" value={edit @details.not_before} type="date"/>
  </div>
  if build.jobs.any(job => job.id != job_id) {
    <LinkFields build={build} job_id={job_id} details={edit @details}/>
  }
  <div>
    <label>"Note for the crew (optional)" <textarea value={edit @details.note}></textarea></label>
  </div>
}

view LinkFields(build: Schedule, job_id: Text, edit details: Draft<JobDetails>) {
  var search = ""
  live chosen = @details.links.map(link => option_for(build, link.job_id.text()))
  live options = build.jobs
    .filter(job => job.id != job_id and text_search.contains(job.details.title, @search))
    .map(job => option_for(build, job.id))

  fn choose(picked: [Option]) {
    @details.links.retain(link => picked.any(option => option.value == link.job_id.text()))
    for option in picked {
      if not @details.links.any(link => link.job_id.text() == option.value) {
        @details.links.add().job_id.set(option.value)
      }
    }
  }

  <div class="stack links">
    <label for="comes-after">"Comes after"</label>
    <MultiSelect
      id="comes-after"
      chosen={@chosen}
      options={@options}
      on.search={@search = value}
      on.change={choose(value)}
    />
    for i, link in @details.links {
      title = title_of(build, link.job_id.text())
      <div class="row wait">
        "Then wait"
        <input
          aria-label="Days to wait after {title}"
          inputmode="numeric"
          value={edit @details.links[i].wait}
          required
        />
        "days after {title}"
      </div>
    }
  </div>
}

fn option_for(build: Schedule, job_id: Str) -> Option {
  Option { value: job_id, label: title_of(build, job_id) }
}
