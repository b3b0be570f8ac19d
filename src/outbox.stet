// Sends the letters about builds. Each person has a line of them for each build. The queue retries
// its jobs in any order, so it only ever gets the first of a line, and the rest wait here.
import error
import smtp
import server/backend { Tx }
import server/jobs
import server/mail
import server/store
import ./letters { Letter }
import ./mail_settings { Mailer }
import ./state { database, State }

// The queue doesn't say when it gives a letter up, so a line that's waiting looks this often.
const look_every = 30s

// The letters behind the one that's being sent, oldest first. A line with none isn't saved.
pub type Line { waiting: List<Letter>, due: Moment }

pub Line is store.Row

pub data LineIndexes { due: store.Due }

pub LineIndexes is store.Indexes<Text, Line> {
  fn add_keys(edit self, _name: Text, line: Line) { @due.add(line.due) }
}

// A job's owner is its line's name. Outside this file, only upgrades.stet should use the queue.
pub data Letters {}

pub Letters is jobs.Queue {
  name = "letters"
  Value = Letter
}

// It goes after any earlier letter to that address about this build.
pub fn add(edit db: State, edit tx: Tx, build_id: Str, letter: Letter) {
  name = "{build_id} {letter.to}"
  var waiting: List<Letter> = db.lines.get(name)?.waiting else []
  waiting.push(Letter { ..letter, line: name })
  db.lines.put(name, Line { waiting, due: tx.now })
  look_at(edit db, edit tx, name)
}

fn look_at(edit db: State, edit tx: Tx, name: Str) {
  if Letters {}.count_for(tx, name) == 0 {
    queue_next(edit db, edit tx, name)
  } else {
    due = tx.now + look_every
    _ = db.lines.update(name, line => { line.due = due })
  }
}

fn queue_next(edit db: State, edit tx: Tx, name: Str) {
  var waiting = db.lines.get(name)?.waiting else return
  Letters {}.add(edit tx, name, waiting.remove(0))
  if waiting.is_empty() {
    db.lines.remove(name)
  } else {
    db.lines.put(name, Line { waiting, due: tx.now + look_every })
  }
}

// Runs until the server stops.
pub fn watch_lines() {
  jobs.when_due(database, db => db.lines.times(it => it.due), look_at)
}

// Runs until the server stops. account_mail logs what's wrong with the settings.
pub fn send_all() {
  mailer = mail_settings.mailer() catch _ { return }
  site_url = mail_settings.site_url() catch _ { return }

  // allow(mass-assignment): only this server writes the jobs
  Letters {}.run(
    database,
    :peer_per_owner,  // So that whatever the relay says of one letter, it only pauses that line.
    job => send(mailer, site_url, job),
    (db, tx, sent, _) => queue_next(edit db, edit tx, sent.line),
    options: jobs.Options { max_concurrent: 8 },
  )
}

fn send(mailer: Mailer, site_url: Href, job: jobs.Job<Letter>) {
  letter = job.value
  address = smtp.Address.parse("{letter.to}") else fail jobs.give_up(error.other("bad address"))
  link: Href = if letter.build_id is some(id) { "{site_url}/builds/{id}" } else { site_url }
  message = smtp.Mail {
    sender: smtp.Mailbox { name: "Trade Calendar", address: mailer.sender },
    to: [smtp.Mailbox { name: "", address }],
    subject: letter.subject,
    text: "{letter.text}\n\n{link}\n",
  }

  jobs.require_sent(mail.try_send_smtp(mailer.relay, job.idempotency_key, message))
}
