# Backyard Build Trade Calendar

A calendar for a small building project that shows how one delay spreads through contractors' scattered free days.

A homeowner invites her contractors and lists the jobs, with what has to come first and any waits. Each contractor taps the days that they're free, and accepts their own dates. When she records a delay, the app proposes new dates for the jobs that no longer fit, shows the new finish, and points out the visit that makes the biggest jump, along with the day to ask that contractor for. They get a line of their own, and can offer its day with one press. Theirs is worked out without the others' unused free days, so it can name other days than hers, and the real finish may differ from the one that they were shown. If a proposed day passes unaccepted, she and the contractors that it affects are mailed. If the work didn't go as booked, she records the days that were really worked, and the rest of the build follows from those. NOTES.md has the rules.

    stet run --watch    # serves it at http://127.0.0.1:8081, with no settings needed
    stet test           # add --scripts to try the built server too
    stet prove

Create an account, with the code that `stet run` prints in place of mailing it. Then press **Try a sample build**, where you play everyone. It needs Node 22.15 or later, and a few tests need Chromium.

## What's proved

The proofs are about the server, for calls that return. They take Stet's word for its store and for who is signed in. Working out today's date in a build's time zone is only tested, and so is all that the page draws and all that the mail says. REVIEWS.md lists the known bugs.

### Every save

This holds for every mutation, and for any that's added later, since code outside state.stet can only write a build through `State.put_build`, `State.put_record` and `State.remove_build` (src/rules_spec.stet).

- Old dates stay reserved until the job's own contractor accepts just what's proposed, or the homeowner releases them. That the proposal is still the one that the contractor saw is only tested.
- She can only release a job's dates by Release, which keeps the days that were worked, or by recording its days worked, shortening it, marking it done, deleting it or its build, or giving it away once it has no unrecorded days to come.
- A job that's done keeps its days until it's reopened or its build is deleted.
- Recording a delay changes no job's reserved days, and deletes no job.
- A job's recorded days only change when the homeowner records that job again, or gives it away or deletes it. No other save makes a job shorter than its record.
- A record of days worked changes just one job, which isn't yet done. It adds no day after today, and makes the job no longer than it has to be.
- A record reserves nothing. The job keeps the reserved days that she picks, and loses its other past ones. Of its days to come, it only loses those that it no longer needs, and loses them all if it's finished or needs no more.
- Only the homeowner changes the plan or deletes the build. Only a contractor changes their free days. Nobody is signed up to a crew by someone else, or takes a place that isn't open.
- No save makes a job wait for itself, or reserves one contractor's day for two of the build's jobs.
- Each job names a contractor. That they can't leave or be removed while it's unfinished is only tested.

These take for granted that no two jobs or contractors have the same id, which is checked on every save. They leave out a sample's first plan, which starts out booked. A server that refused everything would keep them too, so that a valid step works is only tested.

### Edits, records, offers and new days

- Saving a record saves just the days that she picked and whether it's finished, and only replaces the record that she saw. The job loses just the reserved days that she was shown, and no other build changes (src/records.stet). The moves and finishes in its form are only tested, as is that the jobs before a finished one are done.
- Editing a job drops no reserved or recorded day that she didn't agree to (src/jobs.stet).
- An offer adds all the days that were sent and no others, and changes no job. None of them has passed (src/free_days.stet). That the days offered earlier stay, and that withdrawing removes the right ones, are only tested.
- Writing the mail about a new day changes no build, and so nobody's reserved days (src/overnight.stet). When that happens and who is mailed are only tested.

These take the page's word for what someone saw or picked. For her other ways of releasing dates, no proof says that she was shown the days first, and taking back an overrun can release one that she wasn't.

### The forecast

For every plan that can be saved, and every date (src/forecast_spec.stet):

- A job stays booked if its booking still fits, and only then.
- A booked or proposed job has just as many days as it needs. Its recorded days count toward those, and needn't fit. If they're enough, nothing moves it.
- A job is ready on the first day after everything it depends on, waits included, that its own earliest start allows.
- A moved job gets its contractor's earliest free days from then on, as many as its length and its overruns need on top of its record. It's never proposed a day that a delay rules out, that wasn't offered or that another job has reserved. Nor is it proposed one that has passed or is recorded for that contractor, unless that was already its own.
- A job is only waiting if one before it has no dates. It's only short of days if it isn't waiting and its contractor has too few.
- Within a build, nobody is expected at two jobs on one day, unless it's recorded for one of them.
- The finish is the last day of any job, and is only unknown while there's a job with no dates, or no job.
- When the jobs are put in order, none is lost, and each follows those that it waits for. That an order is found whenever there is one is only tested.
- Deleting a job keeps the rest in order. Those that waited for it wait for what it did, and none of their other waits gets shorter.

### A delay's spread

A delay's card lists the jobs that it moved, and charges it with a finish that leaves out other changes. For every plan that can be saved (src/ripple_spec.stet):

- Recording a delay adds it to that job, and keeps the forecast from just before, along with which jobs it moved. When that's dropped again is only tested.
- A record's card is worked out as a delay's is, and the delay that reached its job is how far its last recorded day is past its old end. Which records get a card, and that it compares with the dates from just before, are only tested.
- The card lists just the jobs that are off their old dates because of the delay. That means that recording it moved them, or that their old days, apart from recorded ones, no longer fit after a listed job. Each shows how much later it ends, and the delay that reached it.
- The finish that's charged to the delay has each listed job where it is now, and every other where it was.
- A delay that moved nothing lists no job, has no biggest jump, and is charged with the finish from before it. The last part relies on the card coming down when a job is added, deleted or reordered, which is only tested.
- The jobs that hold up the charged finish are those that end last, those that they wait longest for, and so on back. That trail stops at a job which ends no later than it did.
- The visit that's pointed out has the biggest jump. One that holds up the finish comes first, and a tie goes to the higher in the list.
- The days that the homeowner is told to ask a contractor for are weekdays, from today on, that they haven't offered. If they offer them and everyone accepts, the build finishes on the day that's shown, which is sooner. That any are found is only tested. They aren't always the days that would help most, some may not be needed, and the contractor may not be free then.

### What people are sent

See src/schedule_spec.stet and src/previewing.stet.

- The homeowner and the contractors who have joined get the schedule, and nobody else does. It has the forecast's finish and the latest delay's spread. For each job, it has the status, the dates, the day that it's ready, the reserved, recorded and worked days, those that a release would free, and those on which its contractor is due on site. The cards on the first screen and the history work out their own figures, and are only tested.
- A contractor is due on a booked job's days, and on a reserved day that its job's proposal keeps or that still suits a job that's short of days. Unless it's recorded as worked, nobody is due on a day that they haven't accepted, that a delay rules out, or that comes before the job can start (src/reserving.stet). Picking the next visit from those days is only tested.
- If a delay can be recorded, its preview isn't refused, and has the same statuses, dates and finish as recording it at that moment gives. That it has the same jumps and day to ask for is only tested.
- In a contractor's schedule, the crew list has nobody else's address, phone number or list of free days. That nothing else gives those away is only tested, and a delay's card can show a day that was proposed to someone before and is now unused.
- Of the contractors, only the one whose visit is the biggest jump has the days to ask for in their schedule. Those are worked out as the homeowner's are, but without the others' unused free days. While the jobs and their dates stay the same, no change to those unused days changes the line for that job, or whether there is one (src/ripple.stet). That it doesn't change which job is the biggest jump is only tested, as is whose letter has the line.
- A contractor is only asked for weekdays, from today on, that they haven't offered. The finish that they're shown is sooner than the schedule's, and is a day that they've offered or are asked for, or is already on the schedule. It isn't promised, since the others' unused days can make the real one differ.
- The homeowner's schedule says that she has to ask just when she has a line, the job isn't her own, and its contractor has no line or one with other days. A contractor's never says so. That a preview leaves this out is only tested.
- Apart from the server's own checks and its mail about a new day, a saved build can only be opened for its homeowner, a contractor who has joined, or an address that's invited, and its history only for the homeowner. That the address is the caller's, and how little an invitation shows, is only tested.

## What's checked on every save

`State.rules` and `State.invariants` check the rules under "Every save" again as the server runs, and a change that breaks one saves nothing. These are checked there too, and aren't proved:

- Each reserved day is one that its contractor has offered.
- Nobody is booked at two builds on one day, which a unique index sees to. It leaves out the finished jobs of a crew that they've left.
- No two jobs or contractors have the same id, and nobody else has a part in a sample.
- The history isn't rewritten, and only staff can set someone else's name.

## What's only tested

Everything else: the screens, including their warnings of what will be released, the mail and its order, the history, the limits, most refusals, and what happens with stale screens, races, lost replies and crashes.

- src/changes.tests plays random runs of steps on two builds that share a crew, and has the wrong person try them too. src/model.tests says whether each step works, what it changes, how each delay or record spreads, and who is shown the days to ask for. This is what tests that a day booked at one build stops being proposed at another. The runs don't change the crew.
- src/access.tests plays scenes with and without a secret, and compares what outsiders are sent by each query and each write. The secrets are a contractor's spare days and phone number, a spare day that would be the finish if another contractor came sooner, a build's jobs and delays, a member's address, and a contractor's booking at another build on a day that's recorded here. It tries only some of a preview's arguments, and doesn't compare timing or mail.
- src/delays.tests draws what can happen while the delay form is open, and checks that a press records what she entered on its job, or nothing. It also draws what follows a delay, and checks the reason that the card gives for the biggest jump.
- src/outbox.tests plays drawn runs twice, once with a relay that fails, and checks that each person gets the same letters in the same order. Both have restarts. It has examples of a letter that's failing or given up.
- src/letters.tests draws delays, and checks that the letter about a booking that no longer fits says so.
- src/records.tests has worked examples of recording days, including the form, stale forms and a race. Their mail is in src/letters.tests.
- src/free_days.tests has worked examples of the day that would help and its button, including a late press and a race. Their mail is in src/letters.tests too. It also draws spare days, and checks that a contractor's line and letter have what the homeowner is shown once the others withdraw theirs.
- src/overnight.tests draws runs of nights, with restarts, downtime and saves just after midnight, and compares the mail with what changed.
- src/ripple.tests checks that the biggest jump has days to ask for whenever up to three weekdays in a row would help. It only draws chains, of jobs that take one to three days.
- test/largest.sh runs the largest build through the built server, with one contractor and with 30.

## Where things are

- src/ is the server. Start with plan.stet, forecast.stet and ripple.stet. What's saved is in state.stet, what a change may do is in rules.stet and consent.stet, and who may see what is in access.stet. Recording days worked is in records.stet. The mail is written in letters.stet and overnight.stet, and outbox.stet sends it in order. The files that end in _spec say what's proved, and never run.
- site/ is the page, which starts in site/src/app.stet. share/ has what both sides use.
- Anyone can join. A site's staff can invite and disable accounts, and admins give roles and can demote or disable each other. Neither can see into a build.

The page uses Stet's look, data table, dialogs, toasts, tooltips, comboboxes, icons, avatar and relative time. It leaves out widgets/tabs, since a build's sections are links with addresses of their own. The timeline and the calendars, including the one for picking days worked, are drawn by hand, since they're grids of days and not rows to sort.

## Putting it online
Stet's pages are experimental. Run `stet accept` after any change to the saved types, and take a backup before you deploy one, since the release before it can't read the new data.

For a hosting service, run `stet release --verify --target x86_64-linux-gnu` and then `stet deploy docker`, which adds a Dockerfile and out/backup. Ship everything in out/, and give it these settings. `stet doc DEPLOY BACKUPS` has the rest.
- HOST=0.0.0.0 serves other machines, and PORT is 8080 by default. HOSTS lists the names that people call it by, separated by commas, such as notes.example.com or a router's nas.lan or nas.fritz.box. The server refuses any other, apart from an address or a local name such as localhost.
- STET_BEHIND_PROXY=https says that a proxy in front of it handles TLS. With no proxy, as on a local network, set it to `none`. Passwords and cookies then travel unencrypted.
- DATA is the folder that it saves in, which has to be on a disk that lasts. After the first start, set DATA_THERE=1, so that it won't start empty if that disk is missing. Back it up with `out/backup --from FOLDER --to NEW_FOLDER`, and never with cp.
- ADMIN_EMAIL and ADMIN_PASSWORD add an admin. Use an address that's yours, since its mail can reset the password. If no admin can sign in, a new address adds another.
- SMTP is the mail relay's HOST:PORT, and SMTP_LOGIN is user:password@HOST if it needs a login. MAIL_FROM is the sender's address, and SITE_URL is where a mail's links lead. If the server is killed just as the relay takes a letter, that one can be sent again, so give it 30 seconds to stop. If a release from before letters were kept in order left some unsent, they go first. An invitation among those isn't held to that order, nor is the letter about a build that was renamed and then deleted.
