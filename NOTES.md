# Notes

No question about the spec is open. README.md explains the words that are used here, and lists the known limits.

## Rules that must always hold

Who may see and do what:

- Anyone can join and start a build, and is then its homeowner.
- Only its homeowner and the contractors who have joined it can see a build. That goes for the site's staff too. Someone who is invited sees only its name, its homeowner's name and their trade.
- Only the homeowner changes the build's jobs, crew and delays, releases dates, records days worked and marks jobs done.
- Only the person whose address was invited can join as that contractor.
- Only a contractor offers or withdraws their own days, and only they accept their own dates.
- A contractor sees every job and its dates, but not the others' addresses, phone numbers or spare days, nor the build's history. No favor that they're shown or mailed depends on another's spare days.

Dates:

- A delay is only recorded on the job that the homeowner entered it for, as she entered it.
- A delay never moves a booking that still fits, and one that moved nothing is never shown as costing anything.
- A moved job takes its contractor's earliest free days after everything it depends on, waits included.
- Old dates stay reserved until that contractor accepts new ones or the homeowner releases them. No delay, lapse or letter changes them.
- A contractor is only ever booked for the dates that were proposed to them, on days that they offered.
- No contractor is booked for two jobs on one day, even on different builds. A job that's done stops counting once they leave its crew.
- No job is proposed or booked for a new day that has already passed.
- No job waits for itself, directly or through others.
- A favor only asks a contractor for weekdays, from today on, that they haven't offered. Showing it offers, books and releases nothing.

Days worked:

- A recorded day stays until the homeowner changes the record, gives the job away or deletes it.
- Recording never reserves a day, or releases one that she wasn't shown.
- Recording touches no other build, and tells her nothing about a contractor's other builds.
- No job has more recorded days than it needs.

Mail:

- No real booking is unseated overnight without its contractor and the homeowner being told, once.
- No letter about a build is sent ahead of an earlier one to the same person that's still to go.

## Other rules that a user would notice

Proposals:

- "Today" is the date in the build's time zone. A wait counts whole calendar days, and with none, a job can start the day after the one before it ends.
- A job's first dates are proposed and accepted just as a move is. A proposal reserves nothing, and changes if its first day passes or an earlier day is offered.
- A job of several days takes the earliest free days, with any gaps between them, so a delay can move a job earlier. It may reuse its own reserved days, but not another job's, even if that one is moving too. If two want the same day, the higher in the list gets it.
- If a contractor has too few free days, that job has no dates, and the finish is unknown until they offer more. The jobs after it keep their reservations and wait.
- A contractor turns a proposal down by withdrawing its days. They may offer one day to several builds, and accepting it at one withdraws it from the others.
- Taking a delay back, or an earlier day being offered, never pulls a booking forward. To do that, the homeowner releases it.
- "Your next visit" and "Next on site" count a booked job's days, a reserved day that its job's proposal keeps, and one that still suits a job that's short of days, as a recorded one always does. A waiting job's days don't count.

Delays:

- A delay is a late start, some lost days or extra days of work. A late start can't be in the past, but lost days can.
- The delay form stays on the job that it opened on or that she chose, with all that she entered. If that job is done or deleted, it saves nothing and says why, even after a reload or from a link. Choosing another job starts the form afresh.

Releases:

- The homeowner releases dates by her Release button, which keeps the days that were worked. She also does by deleting a job or its build, shortening a job (as by taking back an overrun), marking one as done early, or recording its days worked. The page first says which days a job will lose.
- An edit asks first just if it would release days, including the worked or recorded ones of a job that's being given away. If it would by then release different days, nothing is saved.
- A job that's shortened, or whose record leaves it needing fewer days, releases its last ones at once if its whole booking then suits it or if it needs none. Otherwise it keeps them all, and is proposed like any other move, since a booking with surplus days doesn't fit.

Days worked:

- A recorded day counts as worked. So does a booked day that has passed, unless a delay rules it out. While a job is waiting for one that has no dates, only its own delays do.
- The homeowner can record the days worked on any job that isn't done, from 365 days ago through today, and say whether it's finished. The form starts with the days that count as worked, which can stay however old they are. "Did these get finished?" links to it. Saving replaces any earlier record.
- The form first shows the jobs that would move, the old and new finish, and the reserved days that the job would lose. If those days or the record change before she saves, nothing is saved.
- A recorded day needn't have been offered, and may break a wait or a delay, or be shared with another job. It's no longer free for that contractor's other jobs in the build, but one that has it reserved keeps it, in its booking and in any move.
- A reserved day that she records stays reserved, and one before today that she leaves out is released. A finished record needs at least one day, and the jobs before it done. The job is then done on just those days, and its other reserved days are released.
- An unfinished job counts its recorded days toward those that it needs, and only the rest are proposed, accepted or released. It has no dates while the rest has none. If it needs no more, it stands on its record whatever happens before it. Later jobs wait from its last day, recorded or planned.
- A record of more days than a job needs raises its days of work to match, up to 30, not counting overruns. They don't fall again if the record does, and no edit or take-back can shorten a job below its record.

The card:

- A delay gets a card, and so does a record that makes its job end later or lose its dates. The card is kept up to date until it's dismissed or replaced, a delay is taken back, or a job is added, deleted or changed in more than its title and note.
- It lists the jobs that recording the delay moved, and any whose dates from before no longer fit after a listed job that they wait for. One that had no dates then is never listed. One that's back on those dates drops off, and if the delay moved it, returns whenever it's off them, for any reason. A recorded day never counts as lost, or as no longer fitting.
- The finish that's charged to a delay has every unlisted job on its dates from before. If the build's real finish differs, the card gives that too, and puts it down to other changes.
- A visit's jump is the days by which it now ends later, less the days of delay that reached it. For a record's own job, those are how far its last recorded day is now past its old end, or zero.
- Only a listed job can be the biggest jump, or be marked on the timeline as moved. Visits that hold up the charged finish come first, and a tie goes to the higher in the list. A visit doesn't hold it up if a later booking absorbs its delay.
- The card only calls the biggest jump's dates "the earliest" while they're proposed. After that it says that the contractor has accepted them, or for a job that stands on its record, when it was worked.

Favors:

- The homeowner is shown a favor only if it would bring the real finish forward. It's for the contractor's earlier jobs too, if the one that jumps can't move without them, and failing that for their later ones.
- Only the contractor whose visit is the biggest jump gets a favor too, even if she has none. It's on their card and on My days, and ends any letter that they get about the delay or record that put the card up. It causes no letter, and is in no other.
- If theirs is missing or has other days, hers is followed by "They haven't been shown this, so ask them yourself." It isn't in a preview, or for her own job, where she just has her own favor.
- "Offer this day" or "Offer these days" offers just the days that were shown, all or none, as tapping them would. So it's refused if one has passed or is booked at another build. The homeowner has the button where the job is her own, and a preview never has it.

Mail:

- A contractor gets one letter when someone else's change proposes dates to them, leaves them short of days, puts a booking in doubt, restores one, releases one or records their job's days. A new time zone that changes the day counts as the homeowner's change.
- Releasing only days that have passed isn't mailed as a release. Nor does mail go when another contractor only nudges a proposal that's already open, or for a record that only confirms accepted days and leaves out none that counted as worked.
- A letter about running out of days names the job's reserved days from today on that no longer suit it.
- When a new day changes any job's dates or status, each contractor gets what they would if the homeowner had moved their jobs. She's told which proposals lapsed, which bookings that unseated, and the old and new finish. Each person gets one letter for a build, within the hour, even after days of downtime or if they're both homeowner and contractor.
- One person's changes send at most 100 letters a day, and those about a new day don't count. After that, invitations are refused, and only a release is still mailed. Other changes are saved, whoever made them, and each of the homeowner's screens of that build names the contractors who weren't mailed, until she says that she has told them.
- A letter that's failing only holds up that person's later ones about that build, including its invitation and the one about deleting it. It's given up if the relay refuses it for good, or after three days of tries, and the next then gets its own three days.

Jobs, crew and sizes:

- A job can be marked as done once it has begun, any days that it still needs are booked, and the jobs before it are done. It's then fixed until it's reopened, which goes in the reverse order. It can't be reopened once its contractor has left, even if they join again.
- A job's dates have to be released before it's given to another contractor, who starts it afresh, with no record.
- Deleting a job makes those that waited for it wait for what it did.
- A contractor can only leave or be removed when they have no job left to do, even one that they never accepted. Their name stays on those that they did.
- A homeowner who invites her own address joins her crew at once.
- A sample build starts out booked, sends no mail, and has no effect on anyone's real days.
- The history keeps a build's latest 500 changes, including each record. Free days only go in it if they move a job, and then just those that changed.
- Dates can be up to a year ahead. A person can own 20 builds, each with 30 contractors and 60 jobs. A job takes up to 30 days, waits up to 120, and has up to 20 delays.
- A sign-in lasts 30 days.
