# Notes

## Open questions about the spec

Each has the answer that the app goes by today.

- **Should a contractor be mailed when a job that's already short of days loses more of its reserved ones?** No, since the ticket says that no extra letter goes. If Framing needs five more days and then can't start until the 10th, the carpenter's only letter says that it needs more free days, and not that the 8th and 9th are off. Their next visit does leave those out.

## Rules that must always hold

Who may see and do what:

- Anyone can join and start a build, and is then its homeowner.
- Only its homeowner and the contractors who have joined it can see a build. That goes for the site's staff too. Someone who is invited sees only its name, its homeowner's name and their trade.
- Only the homeowner changes the build's jobs, crew and delays, releases dates, records days worked and marks jobs done.
- Only the person whose address was invited can join as that contractor.
- Only a contractor offers or withdraws their own days, and only they accept their own dates.
- A contractor sees every job and its dates, but not the others' addresses, phone numbers or unused free days, nor the build's history.

Dates:

- A delay is only recorded on the job that the homeowner entered it for, as she entered it.
- A delay never moves a booking that still fits.
- A moved job takes its contractor's earliest free days after everything it depends on, waits included.
- Old dates stay reserved until that contractor accepts new ones or the homeowner releases them. Recording a delay is never a release.
- A contractor is only ever booked for the dates that were proposed to them, on days that they offered.
- No contractor is booked for two jobs on one day, even on different builds. A job that's done stops counting once they leave its crew.
- No job is proposed or booked for a new day that has already passed.
- No job waits for itself, directly or through others.
- No real booking is unseated overnight without its contractor and the homeowner being told, once.
- No letter about a build is sent ahead of an earlier one to the same person that's still to go.
- Neither a lapse nor a letter changes anyone's reserved days.
- A delay that moved nothing is never shown as costing anything.

The day that would help:

- Showing the days offers, books and releases nothing. Only that contractor can offer them.
- A contractor is only asked for weekdays, from today on, that they haven't offered.
- Nothing that a contractor is shown or mailed about it depends on another's unused free days.

Days worked:

- A recorded day stays until the homeowner changes the record, gives the job away or deletes it. No delay, release, acceptance or new day alters it.
- Recording never reserves a day, or frees one that she wasn't shown.
- Recording touches no other build, and tells her nothing about a contractor's other builds.
- No job has more recorded days than it needs.

## Other rules that a user would notice

- A wait counts whole calendar days. With no wait, a job can start the day after the one before it ends.
- "Today" is the date in the build's time zone.
- A job's first dates are proposed and accepted just as a move is.
- A job of several days takes its contractor's earliest free days, with any gaps between them.
- A delay can move a job earlier, since a moved job takes the earliest free days. A job on Mar 19 that needs one more day can be proposed Mar 12 and 13.
- If two moved jobs want the same day, the one that's higher in the list gets it.
- A moved job may reuse its own reserved days, but not another job's, even if that one is moving too.
- If a contractor has too few free days, that job has no dates, and the finish is unknown until they offer more. The jobs after it keep their reservations and wait.
- "Your next visit" and "Next on site" count a booked job's days, a reserved day that its job's proposal keeps, and one that still suits a job that's short of days, as a recorded one always does. A waiting job's days don't count, nor does a day that's only proposed.
- A proposal reserves nothing. It follows the calendar, so it changes if its first day passes or an earlier day is offered.
- A recorded day counts as worked. So does a booked day that has passed, unless a delay rules it out. While a job is waiting for one that has no dates, only its own delays do.
- The homeowner can record the days worked on any job that isn't done, from 365 days ago through today, and say whether it's finished. The form starts with the days that count as worked, which can stay however old they are. Saving replaces any earlier record.
- The form first shows the jobs that would move, the old and new finish, and the reserved days that the job would lose. If those days or the record change before she saves, nothing is saved.
- A recorded day needn't have been offered, and may break a wait or a delay, or be shared with another job. It's no longer free for that contractor's other jobs in the build, but one that has it reserved keeps it, in its booking and in any move.
- A reserved day that she records stays reserved. One before today that she leaves out is dropped.
- A finished record needs at least one day, and the jobs before it done. The job is then done on just those days, and its other reserved days are released. Reopening it keeps the record, and so does Mark as done.
- An unfinished job counts its recorded days toward those that it needs, and only the rest are proposed, accepted or released. Its spare days are freed as when it's shortened. If it needs no more, they're all freed, and it stands on its record whatever happens before it.
- A record of more days than a job needs raises its days of work to match, up to 30. That limit doesn't count overruns, so a job with some can have a longer record. Its days of work don't fall again if the record does. A job can't be shortened below its record, by an edit or by taking back an overrun.
- Later jobs wait from a job's last day, recorded or planned. One that's partly recorded has no dates while the rest of it has none.
- A delay is a late start, some lost days or extra days of work. A late start can't be in the past, but lost days can.
- The delay form stays on the job that it opened on or that she chose, with all that she entered. If that job is done or deleted meanwhile, it saves nothing and says why, as it does after a reload or a link to such a job. Choosing another job starts the form afresh.
- Taking a delay back, or an earlier day being offered, never pulls a booking forward. To do that, the homeowner releases it.
- The homeowner releases dates by her Release button, and also by deleting a job or its build, shortening a booked job (as by taking back an overrun), marking one as done early, or recording its days worked. The page first says which days a job will lose. The contractor is mailed each time.
- An edit that would release days names them and asks first, even if they're the worked or recorded days of a job that's being given away. If it would by then release different days, nothing is saved. An edit that releases nothing asks nothing.
- A release keeps the days that have been worked.
- Shortening a job frees its last days at once if all of its reserved days then suit it, and otherwise keeps them all. A booking with more days than its job needs doesn't fit, so it's proposed like any other move.
- A contractor turns a proposal down by withdrawing its days. They can't withdraw a day that's reserved.
- A contractor may offer one day to several builds. Accepting it at one withdraws it from the others.
- A record that makes its job end later or lose its dates gets a card, as a delay does. The delay that reached that job is how far its last recorded day is past its old end, or zero, and follows any later change to the record. Any other record leaves the current card up.
- The spread of the latest delay is kept up to date until it's dismissed, another delay or a record gets a card, a delay is taken back, or a job is added, deleted or changed in more than its title and note.
- A delay's card lists the jobs that recording it moved, and any whose dates from before the delay no longer fit after a listed job that they wait for. One that had no dates then is never listed.
- A job that's back on its dates from before drops off the card. If recording the delay moved it, it's listed again whenever it's off them, for any reason.
- On a card, a recorded day never counts as lost to a delay, or as no longer fitting.
- Only a listed job can be the biggest jump, or be marked on the timeline as moved by the delay.
- The finish that's charged to a delay has every unlisted job on its dates from before. If the build's real finish differs, the card gives that too, and puts it down to other changes.
- A visit's jump is how much the delay grows there: the days by which it now ends later, less the days of delay that reached it. For the biggest jump, visits that hold up the charged finish come before those that don't, and a tie goes to the job that's higher in the list. A visit doesn't hold it up if a later booking absorbs its delay.
- The card only calls the biggest jump's dates "the earliest" while they're proposed. After that it says that the contractor has accepted them, whatever else has been offered. A job that stands on its record has the days that it was worked.
- The day that the homeowner is told to ask for is a weekday, and is only shown if it would bring the real finish forward. It's for that contractor's earlier jobs too, if the one that jumps can't move without them, and failing that for their later ones. It may be one that they've withdrawn or are booked for at another build, since leaving that out would tell her of their other work.
- Only the earliest weekdays that would suit are tried for that. Where jobs that don't wait for each other compete for a contractor's days, a later day can help when the earliest doesn't, and then none is shown.
- The contractor whose visit is the biggest jump has a line of their own, on their card and on My days. It's worked out as the homeowner's is, but without the other contractors' unused free days, and they get it even where hers differs or she has none. No other contractor gets one. For her own job, she has her own line.
- If that contractor has no line, or one with other days, her line is followed by "They haven't been shown this, so ask them yourself." It isn't if only the finish differs, in a preview, or for her own job.
- "Offer this day" or "Offer these days" offers just the days that were shown, all or none, as tapping them would. So it's refused if one has passed or is booked at another build. The homeowner has the button where the job is her own, and a delay's preview never has it.
- When a delay or a record gets a card, that contractor's letter about it ends with their line. It never causes a letter, and no other letter has it.
- "Did these get finished?" has a third answer, for work that was done on other days. It opens that job's "Record days worked", and saves nothing by itself.
- A job can be marked as done once it has begun, any days that it still needs are booked, and the jobs before it are done. It's then fixed until it's reopened, which goes in the reverse order. It can't be reopened once its contractor has left, even if they join again.
- A job's dates have to be released before it's given to another contractor, who starts it afresh, with no record.
- Deleting a job makes those that waited for it wait for what it did.
- A contractor can only leave or be removed when they have no job left to do, even one that they never accepted. Only the homeowner can free their reserved days, even if she has stopped using the site. Their name stays on those that they did.
- A homeowner who invites her own address joins her crew at once.
- A contractor is mailed when someone else's change proposes dates to them, leaves them short of days, puts a booking in doubt, restores one or releases one. No mail goes when another contractor only nudges a proposal that's already open.
- A letter about running out of days, overnight too, names the job's reserved days from today on that no longer suit it. They stay reserved.
- A contractor is mailed the record of their job, unless it only confirms days that they accepted. One that leaves out a day that counted as worked does more than confirm. It goes in the same letter as any releases and moves. The history notes each record.
- When a new day changes any job's dates or status, mail goes within the hour. Each contractor gets what they would if the homeowner had moved their jobs. She's told which proposals lapsed, which bookings that unseated, and the old and new finish.
- Each person gets one such letter for a build, even after days of downtime, or if they're both homeowner and contractor. These letters count toward no limit.
- If a new time zone changes what day it is, that's mailed as the homeowner's own change.
- A letter that's failing only holds up that person's later ones about that build. The invitation and the letter about deleting it count among those. A letter is given up if the relay refuses it for good, or after three days of tries, and the next then gets its own three days.
- One person's changes send at most 100 letters a day. After that, invitations are refused, and only a release is still mailed.
- A change past that limit is saved, and the homeowner is told at once which contractors weren't mailed, even if the change was a contractor's. Their names stay on each of the build's screens until she says that she has told them.
- A sample build starts out booked, sends no mail, and has no effect on anyone's real days.
- The history keeps a build's latest 500 changes. Free days only go in it if they move a job, and then just those that changed.
- Dates can be up to a year ahead. A person can own 20 builds, each with 30 contractors and 60 jobs. A job takes up to 30 days, waits up to 120, and has up to 20 delays.
- A sign-in lasts 30 days.
