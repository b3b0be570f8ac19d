// A table of a build's jobs, in an order in which they can be done.
import fields
import time
import extra/data_table { column }
import ../../share/days { date_of }
import ../../src/schedule { JobRow, Schedule }
import ./build_frame { BuildFrame }
import ./job_form { AddJobDialog }
import ./job_status { StageBadge, Who, dates_text, find_job, links_text, stage_of }

data TableRow {
  id: Text,
  title: Text,
  contractor: Text,
  length: Int,
  after: Text,
  starts: time.Date?,
  stage: Text,
}

TableRow is fields.Fields

const columns = [
  column("title", "Job"),
  column("contractor", "Contractor"),
  column("length", "Days", numeric: true),
  column("after", "Comes after", sortable: false),
  column("starts", "Dates"),
  column("stage", "Status"),
]

view JobsScreen(build_id: Text) at "/builds/{build_id}/jobs" in BuildFrame {
  live build = await Server.schedule.get(build_id)
  live has_crew = @build.crew.any(member => member.presence is not :removed)
  var is_adding = false

  <header>
    <h2>"Jobs"</h2>
    if @build.is_mine and @has_crew {
      <button class="primary" on.click={@is_adding = true}>"Add a job"</button>
    }
  </header>
  if not @has_crew {
    <p class="empty">
      <span>
        "Each job needs a contractor, so "
        <a href="/builds/{build_id}/crew">"invite your crew"</a>
        " first."
      </span>
    </p>
  } else {
    <JobTable build={@build}/>
  }
  if @is_adding {
    <AddJobDialog build={@build} on.close={@is_adding = false}/>
  }
}

view JobTable(build: Schedule) {
  live rows = build.jobs.map(job => row_for(build, job))
  var query = data_table.Query { page_size: 100 }  // A build's jobs all fit on one page.
  live table = data_table.table(@rows, row => row.id, columns, @query, on.query: @query = value)

  <data_table.Table table={@table} label="Jobs" empty="There are no jobs yet.">
    view cell(row, field) {
      job = find_job(build, row.id) else return
      match field {
        "title" => <a class="row-link" href="/builds/{build.id}/jobs/{job.id}">{row.title}</a>
        "contractor" => <Who job={job}/>
        "starts" => "{dates_text(job)}"
        "stage" => <StageBadge job={job} today={build.today}/>
        else => "{@table.cell_text(row, field)}"
      }
    }
  </data_table.Table>
}

fn row_for(build: Schedule, job: JobRow) -> TableRow {
  TableRow {
    id: job.id,
    title: job.details.title,
    contractor: job.contractor.name,
    length: job.days_needed,
    after: links_text(build, job),
    starts: job.days.first().map(date_of),
    stage: stage_of(job, build.today).label,
  }
}
