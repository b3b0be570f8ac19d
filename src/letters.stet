// The mail about builds: an invitation, and any news of the dates. A letter is saved in the change
// that causes it, and outbox.stet sends it afterwards.
import calls
import email { Email }
import json { Json }
import time
import server/backend { Tx }
import ./account
import ./build { Build }
import ./crew
import ./news { Outlook }
import ./outbox
import ./plan { Contractor, Plan }
import ./ripple { Baseline }
import ./state { MailCount, State }
import ./unmailed

// Anyone can join and invite any address, so this keeps the site from being used for spam.
const max_per_day = 100

// `build_id` is the build to link to, or none for the first screen. outbox.stet fills in `line`.
pub data Letter { to: Email, subject: Text, text: Text, build_id: Text?, line: Text = "" }

pub Letter is Json { is_saved = true }

pub fn invite(edit db: State, edit tx: Tx, build: Build, contractor: Contractor) {
  if is_at_limit(db, tx) {
    fail calls.invalid("You've sent all the mail that you can today. Invite them tomorrow.")
  }

  homeowner = account.name_of(db, build.homeowner_id)
  post(edit db, edit tx, build, Letter {
    to: contractor.email,
    subject: "You're invited to a build",
    text: "{homeowner} has invited you to {build.name} ({contractor.trade}). To offer your free days, sign in or create an account with this address.",
    build_id: none,
  })
}

// Tells each contractor what the change means for them, unless they made it. `now` is none if the
// build is being deleted, and `recorded_id` is the job whose days worked the change records.
// `new_card` is the card that it puts up, if any.
pub fn tell_crew(
  edit db: State,
  edit tx: Tx,
  build: Build,
  was: Outlook,
  now: Outlook?,
  recorded_id: Str? = none,
  new_card: Baseline? = none,
) {
  (today, by_homeowner) = (build.today(tx.now), tx.user_id == build.homeowner_id)
  after = now else Outlook(Plan {}, today)
  favor = if new_card is some(card) { news.favor_on(card, after.plan, today) } else { none }
  for contractor in build.plan.crew {
    if contractor.standing is not :joined(_) or contractor.is_user(tx.user_id) { continue }
    releases = news.releases_for(contractor.id, was.plan, after.plan, today)
    var sentences = releases + news.moves_for(contractor.id, was, after, today, by_homeowner)
    if recorded_id is some(job_id)
        and news.record_for(contractor.id, job_id, was, after.plan, today) is some(record) {
      sentences.insert(0, record)
    }

    if sentences.is_empty() { continue }
    if favor is some((asked_id, asking)) and asked_id == contractor.id { sentences.push(asking) }

    // Past the limit, the homeowner is asked to phone them. A release still goes, since it may
    // leave nothing to look at. It can't be spam, as it's of days that they accepted.
    if releases.is_empty() and is_at_limit(db, tx) {
      unmailed.add(edit db, build, contractor.id)
      continue
    }

    post(edit db, edit tx, build, Letter {
      to: contractor.email,
      subject: subject_for(build),
      text: sentences.join("\n"),
      build_id: if now is none { none } else { build.id },
    })
  }
}

// Tells the homeowner and her crew what a new day has changed. Nobody caused these letters, so they
// count toward no limit.
pub fn tell_of_lapses(edit db: State, edit tx: Tx, build: Build, was: Outlook, now: Outlook) {
  if was.visits == now.visits { return }
  today = build.today(tx.now)
  var for_homeowner = news.lapses(was, now, today)
  for contractor in build.plan.crew {
    sentences = news.moves_for(contractor.id, was, now, today, true)
    if contractor.is_user(build.homeowner_id) {
      for_homeowner += sentences
    } else if contractor.standing is :joined(_) and not sentences.is_empty() {
      post_uncounted(edit db, edit tx, build, contractor.email, sentences)
    }
  }

  if crew.address_of(tx.members.get(build.homeowner_id)) is some(address) {
    post_uncounted(edit db, edit tx, build, address, for_homeowner)
  }
}

fn post_uncounted(edit db: State, edit tx: Tx, build: Build, to: Email, sentences: [Text]) {
  letter = Letter {
    to,
    subject: subject_for(build),
    text: sentences.join("\n"),
    build_id: build.id,
  }

  outbox.add(edit db, edit tx, build.id, letter)
}

fn subject_for(build: Build) -> Text { "Your dates at {build.name.words().list().join(" ")}" }

fn is_at_limit(db: State, tx: Tx) -> Bool { mail_today(db, tx).sent >= max_per_day }

// How much mail the user has caused today.
fn mail_today(db: State, tx: Tx) -> MailCount {
  day = time.date(tx.now).day_number()
  if db.mail_counts.get(tx.user_id) is some(count) and count.day == day { return count }
  MailCount { day, sent: 0 }
}

fn post(edit db: State, edit tx: Tx, build: Build, letter: Letter) {
  (sender, count) = (copy tx.user_id, mail_today(db, tx))
  db.mail_counts.put(sender, MailCount { ..count, sent: count.sent + 1 })
  outbox.add(edit db, edit tx, build.id, letter)
}
