// The first screen: the builds that someone has a part in.
import locale
import ../../src/builds { BuildCard }
import ./layout { Field, Shell }

view HomeScreen() at "/" in Shell {
  live cards = await Server.builds.list()

  <title>"Your builds"</title>
  <h1>"Your builds"</h1>
  <div class="cards">
    for card in @cards { <BuildLink card={card}/> }
    <NewBuildForm/>
  </div>
}

view BuildLink(card: BuildCard) {
  <div class="card stack build-card">
    <hgroup>
      <h3>{card.name}</h3>
      <p>
        if card.is_mine { "Your build" } else { "For {card.homeowner}" }
      </p>
    </hgroup>
  </div>
}

view NewBuildForm() {
  <form
    class="card"
    on.submit={
      _ = await Server.builds.create(locale.zone_name() else "UTC", form)
      form.reset()
    }
  >
    <Field label="Name your build" name="name" placeholder="Backyard cottage" required/>
    <button class="primary">"Start a build"</button>
  </form>
}
