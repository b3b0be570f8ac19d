import test_tabs { BrowserTab, css }
import server/scenarios { TestClient, wait }
import ../share/days { march }
import ./helpers { Project, booked_project }
import ./main { play }

with scenarios, test_tabs

// The columns of some marks on one job's line. The first is February 28, so each is its date + 1.
fn columns(tab: BrowserTab, line: Int, marks: Str) -> List<Text> {
  track = ".job:nth-of-type({line}) .track"
  List
    .filled_by(tab.count(css("{track} > *")), i => css("{track} > {marks}:nth-child({i + 1})"))
    .filter(target => tab.count(target) == 1)
    .map(
      target => (tab.attribute(target, "style") else "")
        .replace("grid-column: ", "")
        .replace(";", "")
    )
}

test "the timeline draws each booking, proposal, old date, free day and wait in its place" {
  play(() => {
    project = booked_project()
    project.delay("Framing", :late_start(march(10)))
    tab = project.open(project.ann)
    expect tab.texts(css(".job .label a")) == ["Slab", "Framing", "Wiring", "Drywall"]
    expect columns(tab, 1, ".booked") == ["3"] and columns(tab, 1, ".dot") == ["4", "5", "11"]
    expect columns(tab, 2, ".old") == ["9", "10"] and columns(tab, 2, ".proposed") == ["11", "12"]
    expect columns(tab, 2, ".dot").is_empty()  // Her next free day is after the finish.
    expect columns(tab, 3, ".idle") == ["13 / 24"] and columns(tab, 3, ".proposed") == ["24"]
    expect tab.attribute(css(".rows path:first-of-type"), "d") == "M 2.5 0.5 V 1.5 H 10"
    expect tab.attribute(css("rect.now"), "x") == "1"
    expect List.filled_by(28, x => x).filter(x => tab.count(css("rect.weekend[x='{x}']")) == 1)
      == [0, 6, 7, 13, 14, 20, 21, 27]
    expect tab.texts(css(".remark")) == ["+2 days", "+12 days", "+7 days"]
    expect tab.texts(css(".job.jump .label a")) == ["Wiring"]
  })
}

test "a contractor's timeline has only their own free days" {
  play(() => {
    project = booked_project()
    tab = project.open(project.eli.client)
    expect tab.count(css(".track .dot")) == 1 and columns(tab, 3, ".dot") == ["24"]
  })
}

test "the timeline says which jobs have no dates, and which were done long ago" {
  play(() => {
    project = booked_project()
    project.delay("Wiring", :late_start(march(31)))
    wait(24h * 21)
    project.mark_done("Slab")
    tab = project.open(project.ann)
    expect tab.texts(css(".remark")) == ["Done on Mar 2", "Needs free days", "Waiting"]
    expect tab.texts(css(".dates .today")) == ["M 22"]
    expect tab.texts(css(".when strong")) == ["Needs 1 day from Wed, Mar 31"]
  })
}

test "the calendar has each visit on its day, under the right weekday" {
  play(() => {
    project = booked_project()
    project.delay("Wiring", :late_start(march(12)))
    tab = project.open(project.cal.client, "/calendar")
    expect tab.texts(css(".square:has(a) time")) == ["2", "8", "9", "11", "19", "23", "26"]
    expect tab.texts(css(".square .booked b")) == ["Slab", "Framing", "Framing"]
    expect tab.texts(css(".square:has(.old) time")) == ["11", "19"]
    expect tab.texts(css(".square:has(.badge) time")) == ["26"]

    tab.click("Later month")
    expect tab.is_visible("April 2027") and tab.count(css(".square")) == 30
    expect tab.count(css(".square a")) == 0
    expect tab.count(css(".grid > span")) == 3  // April begins on a Thursday.
  })
}

test "each bar shows the delay that reached a job, and what its visit added" {
  play(() => {
    project = booked_project()
    project.delay("Framing", :late_start(march(10)))
    tab = project.open(project.ann)
    widths = List.filled_by(6, i => {
      tab.attribute(css(".bars li:nth-child({i / 2 + 1}) i:nth-child({i % 2 + 1})"), "style")
        else ""
    })

    // These are 2 and 0, 2 and 10, and 7 and 0 days, out of 12.
    expect widths == [16, 0, 16, 83, 58, 0].map(percent => "width: {percent}%;")
  })
}

test "the table gives each job's dates, and how it stands today" {
  play(() => {
    project = booked_project()
    project.delay("Drywall", :overrun(1))
    wait(24h * 7)
    tab = project.open(project.ann, "/jobs")
    expect tab.texts(css("td .badge")) == ["Finished?", "Under way", "Booked", "Move proposed"]
    expect tab.texts(css("tbody tr:last-child td"))[..5]
      == ["Drywall", "fay", "2", "Wiring", "Mar 19 and 26"]
  })
}

// ## The next visit

fn next_visit(project: Project, person: TestClient) -> List<Text> {
  project.open(person).texts(css(".next dd"))
}

test "a contractor is due today on a job that needs more days, whether or not they have them" {
  play(() => {
    project = booked_project()
    wait(24h * 7)
    (extra, framing, electricians) = each(
      (1, "proposed 8 9 10 holding 8 9", "Thu, Mar 11"),
      (5, "short_of_days holding 8 9", "None booked"),
    )

    project.delay("Framing", :overrun(extra))
    expect project.outline()[1] == framing
    expect next_visit(project, project.fay.client) == ["Today", "Framing, fay"]
    expect next_visit(project, project.ann) == ["Today", "Framing, fay"]
    expect next_visit(project, project.eli.client)[0] == electricians
  })
}

test "the next visit is a reserved day that a move keeps, and not one that's only proposed" {
  play(() => {
    project = booked_project()
    (start, next) = each((9, "Tue, Mar 9"), (10, "None booked"))
    project.delay("Framing", :late_start(march(start)))
    expect next_visit(project, project.fay.client)[0] == next
  })
}

test "the next visit is a reserved day that still suits a job that's short of days" {
  play(() => {
    project = booked_project()
    project.offer(project.fay, [10, 11, 26, 29], is_free: false)
    project.delay("Framing", :late_start(march(9)))
    expect next_visit(project, project.fay.client) == ["Tue, Mar 9", "Framing, fay"]
  })
}
