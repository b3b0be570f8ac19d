// What a visitor sees: what the app is for, and the form to sign in.
import icons { Icon }
import ./sign_in { SignInForm }

pub view Welcome() {
  <main class="welcome">
    <div class="stack">
      <p class="name"><Icon name={icons.hammer}/>"Backyard Build Trade Calendar"</p>
      <h1>"Two days of rain can cost you two weeks."</h1>
      <p class="muted">
        "Good tradespeople have only a few free days. List your jobs, let each contractor offer dates, and see just how far a delay spreads, and whom to call about it."
      </p>
      <Sketch/>
      <p class="muted">"Invited as a contractor? Use the address that the invitation went to."</p>
    </div>
    <SignInForm/>
  </main>
}

// Three jobs, each with the day that it had and the day that it moves to.
view Sketch() {
  jobs: [(Str, Int, Int)] = [("Slab", 0, 2), ("Framing", 4, 7), ("Wiring", 6, 18)]

  <svg viewBox="0 0 520 120" role="img" aria-label="A delay of 2 days grows to 3, and then to 12">
    for row, (title, was, now) in jobs key row {
      (y, from, to) = (20 + row * 40, 80 + was * 20, 80 + now * 20)
      <text x="0" y={y + 5}>{title}</text>
      <line x1={from + 18} y1={y} x2={to} y2={y}/>
      <rect class="was" x={from} y={y - 9} width="18" height="18" rx="4"/>
      <rect class="trade-{row}" x={to} y={y - 9} width="18" height="18" rx="4"/>
      <text x={to + 26} y={y + 5} class.jump={row == 2}>"+{now - was} days"</text>
    }
  </svg>
}
