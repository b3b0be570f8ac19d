# Backyard Build Trade Calendar

A calendar for a small building project that shows how one delay spreads through contractors' scattered free days.

A homeowner invites her contractors and lists the jobs, with what has to come first and any waits. Each contractor taps the days that they're free, and accepts their own dates. When she records a delay, the app proposes new dates for the jobs that no longer fit, shows the new finish, and points out the visit that makes the biggest jump, along with the day to ask that contractor for. NOTES.md has the rules.

    stet run --watch    # serves it at http://127.0.0.1:8081, with no settings needed
    stet test           # add --scripts to try the built server too
    stet prove

Create an account, with the code that `stet run` prints in place of mailing it. Then press **Try a sample build**, where you play everyone. It needs Node 22.15 or later, and a few tests need Chromium.

## What's proved

For every plan and every date (src/forecast.stet, against src/forecast_spec.stet):

- A booking is kept if it still fits, and only then.
- A moved job gets its contractor's earliest free days after everything it depends on, waits included. It's never given a day that wasn't offered, that another job has reserved, or that has passed, unless that was already its own.
- A job only goes without dates if one before it has none, or its contractor has too few days.
- Within a build, nobody is expected at two jobs on one day.
- The finish is the last day of any job, and is only unknown while there's a job with no dates, or no job.

Adding up a job's length, looking up a job or a contractor's days, and working out today's date are only tested.

Also proved:

- The visit that's pointed out has the biggest jump, and one that holds up the finish comes first. Measuring each jump, and finding which visits hold up the finish, is only tested.
- When the jobs are put in order, none is lost, and each follows those that it waits for.
- A saved build can only be opened for its homeowner, a contractor who has joined, or an address that's invited, and its history only for the homeowner. That the address is the caller's, and how little an invitation shows, is only tested.
- The crew list that a contractor gets has nobody else's address, phone number or list of free days.

## What's checked on every save

These are in `State.rules` and `State.invariants`. They aren't proved of the mutations, but a change that breaks one saves nothing.

- A job's reserved days change only when its own contractor accepts just what was proposed, or the homeowner releases some.
- Only the homeowner changes the plan, only a contractor changes their free days, and nobody is signed up to a crew by someone else.
- Each reserved day was offered, and is for one job. A unique index does the same across builds.
- No job waits for itself.

## What's only tested

Everything else: the screens, the mail, the history, the day to ask for, each refusal, and what happens with stale screens, races, lost replies and crashes. src/changes.tests plays random runs of steps against the server, and test/largest.sh runs the largest build through the built one.

## Where things are

- src/ is the server. Start with plan.stet, forecast.stet and ripple.stet. What's saved is in state.stet, what a change may do is in rules.stet, and who may see what is in access.stet.
- site/ is the page, which starts in site/src/app.stet. share/ has what both sides use.
- Anyone can join. A site's staff can invite and disable accounts, and admins give roles and can demote or disable each other. Neither can see into a build.

The page uses Stet's look, data table, dialogs, toasts, tooltips, comboboxes, icons, avatar and relative time. It leaves out widgets/tabs, since a build's sections are links with addresses of their own. The timeline and the calendars are drawn by hand, since they're grids of days and not rows to sort.

## Putting it online
Stet's pages are experimental. Run `stet accept` after any change to the saved types.

For a hosting service, run `stet release --verify --target x86_64-linux-gnu` and then `stet deploy docker`, which adds a Dockerfile and out/backup. Ship everything in out/, and give it these settings. `stet doc DEPLOY BACKUPS` has the rest.
- HOST=0.0.0.0 serves other machines, and PORT is 8080 by default. HOSTS lists the names that people call it by, separated by commas, such as notes.example.com or a router's nas.lan or nas.fritz.box. The server refuses any other, apart from an address or a local name such as localhost.
- STET_BEHIND_PROXY=https says that a proxy in front of it handles TLS. With no proxy, as on a local network, set it to `none`. Passwords and cookies then travel unencrypted.
- DATA is the folder that it saves in, which has to be on a disk that lasts. After the first start, set DATA_THERE=1, so that it won't start empty if that disk is missing. Back it up with `out/backup --from FOLDER --to NEW_FOLDER`, and never with cp.
- ADMIN_EMAIL and ADMIN_PASSWORD add an admin. Use an address that's yours, since its mail can reset the password. If no admin can sign in, a new address adds another.
- SMTP is the mail relay's HOST:PORT, and SMTP_LOGIN is user:password@HOST if it needs a login. MAIL_FROM is the sender's address, and SITE_URL is where a mail's links lead.
