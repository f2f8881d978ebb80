// What a visitor sees: what the book is for, and the form to sign in or join.
import icons { Icon }
import ./sign_in { SignInForm }

pub view Welcome() {
  <main class="welcome">
    <div class="stack">
      <Icon name={icons.church}/>
      <h1>"First Chance to Match"</h1>
      <p>
        "When the church sells a building or a plot, the tenants and neighbors who were promised first refusal get their chance to buy it first."
      </p>
      <ol>
        <Step number={1} title="An outside buyer makes an offer">
          "They name a price and a closing date."
        </Step>
        <Step number={2} title="Each holder has a turn">
          "In the order that was promised, they match those terms or pass."
        </Step>
        <Step number={3} title="Only then is the sale final">
          "If the terms change, the turns begin again."
        </Step>
      </ol>
    </div>
    <SignInForm/>
  </main>
}

view Step(number: Int, title: Str, children: view()) {
  <li>
    <span class="place">{number}</span>
    <div class="who"><strong>{title}</strong><span class="muted">children()</span></div>
  </li>
}
