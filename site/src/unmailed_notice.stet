// Tells the homeowner who hasn't been mailed their news, until she says that she has told them.
import calls
import ../../src/unmailed { Contact }

pub view UnmailedNotice(build_id: Text) {
  live contacts = Server.unmailed.list(build_id)

  if @contacts is some(contacts) and not contacts.is_empty() {
    <Notice build_id={build_id} contacts={contacts}/>
  }
}

view Notice(build_id: Text, contacts: List<Contact>) {
  live decision = calls.deciding_on(contacts)

  <div class="alert warning unmailed" role="alert">
    <div class="stack">
      <p>
        <strong>"Saved, but not mailed. "</strong>
        "The day's limit on mail was reached, so phone these contractors about their dates:"
      </p>
      <ul>
        for contact in contacts {
          <li>
            "{contact.name} ({contact.trade})"
            if not contact.phone.is_blank() {
              " " <a href="tel:{contact.phone}">{contact.phone}</a>
            }
          </li>
        }
      </ul>
      <div>
        <button class="small" on.click={await Server.unmailed.dismiss(build_id, @decision.seen)}>
          "I've told them"
        </button>
      </div>
    </div>
  </div>
}
