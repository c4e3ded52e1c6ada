// What a visitor sees: the idea, and the form to sign in or join.
import icons { Icon }
import ../../share/passages { Route }
import ./chart { ThereAndBack }
import ./sign_in { SignInForm }

pub view Welcome() {
  <div class="with-aside welcome">
    <div class="stack">
      <p class="wordmark"><Icon name={icons.sailboat}/>"Sail It Back"</p>
      <h1>"Sail one way. Skip the return fee."</h1>
      <p class="muted">
        "A one-way charter usually means paying a crew to bring the yacht home. We find you a party that wants to sail it back, and neither of you pays."
      </p>
      <ThereAndBack route={Route { from: :athens, to: :santorini }}/>
    </div>
    <SignInForm/>
  </div>
}
