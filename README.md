# Backyard Build Trade Calendar

This is a calendar for a small building project, whose contractors each have only a few free days. The homeowner lists the jobs and what has to come first, and each contractor offers days and accepts their own dates. When she records a delay, the app proposes new dates, shows the new finish, and points out the visit where the delay grows most.

## Try one delay

You need Stet, and Node 22.15 or later. The sample's dates count from next Monday, so these steps work on any day.

1. Run `stet run --watch`, and open http://127.0.0.1:8081.
2. Press **Create an account**, enter an email address, a name and a password, and press **Join**. Your code is printed in the terminal in place of being mailed. Enter it, and press **Join** again.
3. Press **Try a sample build**. In it you play the homeowner and every contractor.
4. Follow the link **put off the slab**. The slab is booked for a Wednesday, and the form already says that it can't start until Thursday. Press **Record and propose dates**.
5. A card now says that the finish is 18 days later. Its biggest jump is “Run the wiring”, where the delay grows from 2 days to 13, since Sam has no sooner day free.
6. Under **Waiting for the crew**, press **Accept** beside “Pour the slab”. It's now booked for Friday, and its Wednesday is free again. The other six jobs keep their old dates reserved until their moves are accepted too.

## The words

- A **card** shows how far the latest delay has spread. The code calls that a ripple, and measures it from a baseline of the dates before the delay.
- A **favor** is the days that would bring the finish forward, if the contractor who makes the biggest jump could come then.
- A **record** is the homeowner's note of the days on which a job was really worked. One that sets its job back gets a card too.
- To **release** a reserved day is to let its contractor off it.
- A **spare** day is a free one that no job has. A **surplus** day is a reserved one that its job no longer needs.

NOTES.md has the rules.

## What's proved

`stet prove` proves these of the server, for calls that return. It trusts Stet's store and its sign-in, and takes for granted that ids differ. A sample's first plan is left out, since it starts out booked.

- Old dates stay reserved until their contractor accepts just what's proposed, or the homeowner releases them. Recording a delay releases nothing. That the proposal is still the one that they saw is only tested.
- A booking that still fits stays. A moved job gets its contractor's earliest free days after everything that it depends on, waits included.
- No save makes a job wait for itself, or reserves a contractor's day for two jobs of one build.
- Only the homeowner edits the jobs or deletes the build, and only a contractor changes their free days.
- A record stays until she replaces it, or gives its job away or deletes it. Saving one reserves nothing, and changes no other build.
- Saving a record or editing a job releases no day beyond those that the page says she was shown. For her other ways of releasing, that's only tested.
- The card lists just the jobs that are off their old dates because of the delay. It points out the biggest jump, putting first the visits that hold up the finish. When a card goes up for a record, or comes down, is only tested.
- A favor asks only for weekdays, from today on, that haven't been offered. The homeowner is shown the finish that those days would give, and it's sooner. That a favor is found at all is only tested.
- While the jobs and their dates stay the same, the others' spare days can't change the favor that a contractor is asked for a job.
- Only the homeowner and the contractors who have joined get the schedule. A contractor's crew list has nobody else's address, phone number or free days. That nothing else gives those away is only tested.
- A delay's preview has the same dates and finish as recording it at that moment would give.

A few rules aren't proved, but are checked on every save: ids differ, each reserved day was offered, nobody is booked at two builds on one day, and the history isn't rewritten.

## What's only tested

Everything else is only tested. That includes the screens, the mail and its order, the history, the size limits, today's date in a build's time zone, and that a valid step isn't refused. The tests play scenes with stale screens, races, lost replies and crashes, and compare random runs of steps with a model.

Run them with `stet test`. A few need Chromium. Add `--scripts` to put the largest build through the built server too.

## Known limits

Bugs:

- A favor can ask for days that its job can't use, and leave out the earlier job's day that would help.
- Taking back an overrun can release a day that she wasn't shown, if other dates change while she's being asked.
- A homeowner with an accent in her address gets no mail when a proposal lapses overnight, and such an address can't be invited.
- The arrow keys can't step through the delay form's jobs, since the list loses the focus.
- Today's marker on a phone's timeline can lack its number.

Favors and the card:

- A favor isn't always the best one, and may ask for more days than are needed, or for one that's been withdrawn or is booked at another build. Only the earliest weekdays that suit are tried, so there may be none where a contractor's jobs compete for days.
- A contractor's favor leaves out the others' spare days. So it can be missing or differ from the homeowner's, and the real finish may differ from the one that it names.
- The card can show a contractor a day that was proposed to another and is now spare.
- If a delay is reported late, the days gone by are blamed on its contractor, which can hide the favor that would help.

Dates:

- “Finish, if all accept” can be later than what accepting gives, since that frees old days.
- An overrun on an early job moves later work that has been done, unless that's recorded or marked as done.
- A job that's given away keeps its old delays, and its old contractor isn't told that it has gone.
- A contractor can't leave while they have a job, or free a day that they've accepted. If the homeowner goes quiet, those days stay blocked at their other builds.

Mail:

- A job that's already short of days gets no further letter when a delay rules out its reserved days, so its contractor could still come.
- Accepting a day at one build can unseat a booking at another, with no letter to anyone.
- A letter is dropped if the relay is down for three days, even one about a release, and the homeowner isn't told.
- A letter can be sent twice if the server is killed, and an upgrade can send a few out of order, as the last section says.

## Where things are

The server is in src/, the page is in site/, and share/ has what both use. Start with plan.stet, forecast.stet, ripple.stet and favors.stet. What's saved is in state.stet, and who may see it is in access.stet. The mail is worded in news.stet, addressed in letters.stet and sent by outbox.stet. The files that end in _spec say what's proved, and never run.

The page uses Stet's own parts, with two exceptions. It leaves out widgets/tabs, since a build's sections are links with addresses of their own. The timeline and the calendars are drawn by hand, since they're grids of days and not rows to sort.

Anyone can join. The site's staff can invite and disable accounts, and its admins give roles and can demote or disable each other. Neither can see into a build.

## Putting it online

Stet's pages are experimental. Run `stet accept` after any change to the saved types, and take a backup before you deploy one, since the release before it can't read the new data.

For a hosting service, run `stet release --verify --target x86_64-linux-gnu` and then `stet deploy docker`, which adds a Dockerfile and out/backup. Ship everything in out/, and give it these settings. `stet doc DEPLOY BACKUPS` has the rest.
- HOST=0.0.0.0 serves other machines, and PORT is 8080 by default. HOSTS lists the names that people call it by, separated by commas, such as notes.example.com or a router's nas.lan or nas.fritz.box. The server refuses any other, apart from an address or a local name such as localhost.
- STET_BEHIND_PROXY=https says that a proxy in front of it handles TLS. With no proxy, as on a local network, set it to `none`. Passwords and cookies then travel unencrypted.
- DATA is the folder that it saves in, which has to be on a disk that lasts. After the first start, set DATA_THERE=1, so that it won't start empty if that disk is missing. Back it up with `out/backup --from FOLDER --to NEW_FOLDER`, and never with cp.
- ADMIN_EMAIL and ADMIN_PASSWORD add an admin. Use an address that's yours, since its mail can reset the password. If no admin can sign in, a new address adds another.
- SMTP is the mail relay's HOST:PORT, and SMTP_LOGIN is user:password@HOST if it needs a login. MAIL_FROM is the sender's address, and SITE_URL is where a mail's links lead. If the server is killed just as the relay takes a letter, that one can be sent again, so give it 30 seconds to stop. If a release from before letters were kept in order left some unsent, they go first. An invitation among those isn't held to that order, nor is the letter about a build that was renamed and then deleted.
