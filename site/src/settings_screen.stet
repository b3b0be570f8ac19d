// A build's name, its time zone and the date that it's hoped to finish by.
import calls
import editing { Draft }
import router
import text_search
import widgets/combobox { Option, SelectField }
import widgets/dialog
import widgets/toasts
import ../../src/builds { Settings }
import ../../src/schedule
import ./build_frame { BuildFrame }
import ./layout { Field }

view SettingsScreen(build_id: Text) at "/builds/{build_id}/settings" in BuildFrame {
  live saved = await Server.builds.settings(build_id)
  live build = await Server.schedule.get(build_id)
  live decision = calls.deciding_on(@build.jobs.map(job => job.dates))
  var draft = Draft.of(@saved)

  fn delete() {
    detail = "This releases all of its dates, and can't be undone."
    if await dialog.confirm(
      "Delete {@build.name}?",
      detail: detail,
      accept: "Delete",
      is_destructive: true,
    ) {
      await Server.builds.delete(build_id, @decision.seen)
      router.push("/")
    }
  }

  <h2>"Settings"</h2>
  <form
    class="card"
    edits={edit @draft}
    key={build_id}
    on.submit={
      await Server.builds.update(build_id, form)
      toasts.show("Saved", kind: :success)
    }
  >
    <Field label="Name" value={edit @draft.name} required/>
    <Field label="Hoping to finish by (optional)" type="date" value={edit @draft.target}/>
    <ZoneField zone={edit @draft.zone} saved={@saved.zone else ""}/>
    <footer><button class="primary">"Save"</button></footer>
  </form>
  <div class="stack deleting">
    <p class="muted">
      "Deleting a build releases its dates, and tells each contractor who had any."
    </p>
    <button class="danger" on.click={await delete()}>"Delete this build"</button>
  </div>
}

view ZoneField(edit zone: Draft<Text?>, saved: Text) {
  var search = ""
  live zones = Server.builds.zones()
  live options = @zones.map(
    names => names
      .filter(name => text_search.contains(name.replace("_", " "), @search))
      .map(zone_option)
  )

  <div class="zone">
    <label for="zone">"Time zone, which decides what day it is on site"</label>
    <SelectField
      id="zone"
      value={edit @zone}
      options={@options}
      saved={zone_option(saved)}
      on.search={@search = value}
    />
  </div>
}

fn zone_option(name: Text) -> Option { Option { value: name, label: name.replace("_", " ") } }
