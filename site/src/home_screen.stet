// The first screen: the builds that someone has a part in.
import locale
import router
import ../../share/days { date_of }
import ../../src/builds { BuildCard }
import ../../src/crew { Invitation }
import ./layout { Field, Shell }

view HomeScreen() at "/" in Shell {
  live cards = await Server.builds.list()
  live invitations = await Server.crew.invitations()

  <title>"Your builds"</title>
  <hgroup>
    <h1>"Your builds"</h1>
    if @cards.is_empty() and @invitations.is_empty() {
      <p>
        "Start one of your own, or try the sample. If someone invites you to theirs, it will show up here."
      </p>
    }
  </hgroup>
  for invitation in @invitations { <InvitationCard invitation={invitation}/> }
  <div class="cards">
    for card in @cards { <BuildLink card={card}/> }
    <NewBuildForm/>
  </div>
}

view InvitationCard(invitation: Invitation) {
  <div class="card row invitation">
    <hgroup>
      <h3>"{invitation.homeowner} invited you to {invitation.build}"</h3>
      <p>"Your trade: {invitation.trade}"</p>
    </hgroup>
    <button
      class="end"
      aria-label="Decline {invitation.build}"
      on.click={await Server.crew.answer(invitation.build_id, false)}
    >
      "Decline"
    </button>
    <button
      class="primary"
      aria-label="Join {invitation.build}"
      on.click={
        id = copy invitation.build_id
        await Server.crew.answer(id, true)
        router.push("/builds/{id}")
      }
    >
      "Join"
    </button>
  </div>
}

view BuildLink(card: BuildCard) {
  <a class="card stack build-card" href="/builds/{card.id}" aria-label={card.name}>
    <hgroup>
      <h3>{card.name}</h3>
      <p>
        if card.is_mine { "Your build" } else { "For {card.homeowner}" }
      </p>
    </hgroup>
    if card.waiting_count > 0 {
      <span class="badge warning">
        "{card.waiting_count.with_noun("job", "jobs")} waiting for you"
      </span>
    }
    <p class="outlook">{outlook(card)}</p>
    if card.job_count > 0 {
      <progress max={card.job_count} value={card.done_count} aria-label="Jobs done"></progress>
      <small class="muted">
        "{card.done_count} of {card.job_count.with_noun("job", "jobs")} done"
      </small>
    }
  </a>
}

fn outlook(card: BuildCard) -> Text {
  if card.job_count == 0 { return "No jobs yet" }
  day = card.finish else return "Finish not known yet"
  verb = if card.done_count == card.job_count { "Finished" } else { "Finishing" }
  "{verb} {locale.date(date_of(day))}"
}

view NewBuildForm() {
  <form
    class="card new-build"
    on.submit={
      id = await Server.builds.create(locale.zone_name() else "UTC", form)
      form.reset()
      router.push("/builds/{id}")
    }
  >
    <Field label="Name your build" name="name" placeholder="Backyard cottage" required/>
    <div class="row">
      <button class="primary">"Start a build"</button>
      <button
        type="button"
        on.click={
          id = await Server.builds.create_sample(locale.zone_name() else "UTC")
          router.push("/builds/{id}")
        }
      >
        "Try a sample build"
      </button>
    </div>
  </form>
}
