import test_tabs { css, open_tab }
import server/scenarios { wait }
import ../share/days { march }
import ./account { join_by_form, joined }
import ./builds
import ./crew
import ./forecast
import ./free_days
import ./helpers { booked_project, contact }
import ./main { play }

test "the sample is fully booked, whichever day of the week it's made on" {
  today = march(each(1..=7))
  visits = forecast.forecast(plan_for("ann", today), today)
  expect visits[0].status is :done and visits[1..].all(visit => visit.status is :booked)
}

test "a newcomer tries a delay on the sample, and accepts for a contractor"
    with scenarios, test_tabs {
  play(() => {
    tab = joined("ann").open_tab("/")
    tab.click("Try a sample build")
    tab.click("put off the slab")
    tab.type("Can't start until", "2027-03-12")
    tab.click("Record and propose dates")
    expect tab.is_visible("The finish moves from Thu, Apr 1 to Mon, Apr 19, 18 days later.")
    expect tab.is_visible("Biggest jump: Run the wiring")
    expect tab.is_visible("If Sam could come on Mon, Mar 22, you'd finish on Thu, Apr 8.")
    tab.click("Accept Pour the slab")
    expect tab.count(css(".move")) == 6
    tab.click("Offer this day")
    expect tab.texts(css(".finish dd"))[0] == "Apr 8, 2027"
  })
}

test "README.md's walk through one delay runs as it says, on any day of the week"
    with scenarios, test_tabs {
  play(() => {
    wait(24h * each(0..7))
    tab = open_tab("/")
    join_by_form(tab, "ann")
    tab.click("Try a sample build")
    tab.click("put off the slab")
    tab.click("Record and propose dates")
    expect tab.is_visible("Pour the slab can't start until Thu, Mar 11")
    expect tab.has_text(css(".outcome"), "18 days later")
    expect tab.is_visible("Biggest jump: Run the wiring")
    expect tab.has_text(css(".callout"), "The delay grows from 2 days to 13 here")
    expect tab.is_visible("Waiting for the crew")
    expect tab.texts(css(".when"))[0] == "Wed, Mar 10 to Fri, Mar 12"

    tab.click("Accept Pour the slab")
    expect tab.count(css(".move")) == 6
    expect tab.count(css("[aria-label='Fri, Mar 12: Booked']")) == 1
    expect tab.count(css("[aria-label^='Wed, Mar 10']")) == 0
  })
}

test "a sample invites nobody, and has no effect on someone's real days" with scenarios {
  play(() => {
    project = booked_project()
    fay = project.fay.client
    id = fay.send(Server.builds.create_sample("UTC"))
    _ = fay.send(Server.crew.invite(id, contact("cal", "Paving")))
    expect project.cal.client.send(Server.crew.invitations()).is_empty()

    // She really works on March 9, and only the sample has her on the 15th.
    fay.send(Server.free_days.set(id, "rosa", [march(9)], true))
    project.offer(project.fay, [15])
  })
}
