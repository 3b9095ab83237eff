// Signing in, which loads the page afresh at the same address.
import icons { Icon }
import ../../src/account
import ./layout { Field }

// What a visitor sees at any address that needs an account.
pub view Welcome() {
  <main class="welcome">
    <div class="stack">
      <Icon name={icons.scale} class="emblem"/>
      <h1>"Whose Move Is It"</h1>
      <p class="lead muted">
        "Find the cases where everyone is waiting on someone else, before a deadline does."
      </p>
      <p class="with-icon tone-moving">
        <Icon name={icons.circle_check}/>"Once a week, say whose move it is on each of your cases."
      </p>
      <p class="with-icon tone-unaware">
        <Icon name={icons.bell_ring}/>"Hear when a teammate is waiting on you."
      </p>
      <p class="with-icon tone-circle">
        <Icon name={icons.refresh_cw}/>"See when the waiting goes around in a circle."
      </p>
    </div>
    <SignInForm/>
  </main>
}

view SignInForm() {
  <form class="card sign-in" on.submit={await Server.account.sign_in(form)}>
    <h2>"Welcome back"</h2>
    <Field label="Email" name="email" type="email" required autocomplete="username"/>
    <Field
      label="Password"
      name="password"
      type="password"
      required
      autocomplete="current-password"
    />
    <button class="primary">"Sign in"</button>
    // This loads a new page, so that SignInAgain doesn't stay over it.
    <a href="/forgot-password" rel="external">"Forgot your password?"</a>
    <small class="muted">"New to the clinic? Ask the director for an invitation."</small>
  </form>
}

// For a session that ends while a screen is open. The same member signs in with no reload.
pub view SignInAgain() {
  // Escape does nothing, since there's no screen to go back to.
  <dialog aria-label="Sign in again" class="sign-in-again" on.cancel={}>
    <SignInForm/>

    // This follows the form so that it doesn't get the focus, where a typed space would press it.
    <div class="row">
      <p>"Your session has ended."</p>
      <button class="end" on.click={Nav.reload()}>"Continue as a visitor"</button>
    </div>
  </dialog>
}
