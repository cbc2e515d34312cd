// Signing in, which loads the page afresh at the same address.
import ../../src/account
import ./layout { Field }

pub view SignInForm() {
  <div class="card stack sign-in">
    <svg class="emblem" viewBox="0 0 240 100" aria-hidden="true">
      <polygon class="outline" points="30,72 96,88 170,58 132,12 58,26"/>
      <polyline class="to-nearest" points="170,58 214,30"/>
      for (x, y) in [(30, 72), (96, 88), (170, 58), (132, 12), (58, 26), (84, 56)] key x {
        <circle class="dot" cx={x} cy={y} r="5"/>
      }
      <path class="pin primary" d="M122 40l7 7l-7 7l-7 -7Z"/>
      <path class="pin warning" d="M214 23l7 7l-7 7l-7 -7Z"/>
    </svg>
    <hgroup><h1>"Molding settings"</h1><p>"What good trials have proven, mold by mold."</p></hgroup>
    <form on.submit={await Server.account.sign_in(form)}>
      <Field label="Email" name="email" type="email" required autocomplete="username"/>
      <Field
        label="Password"
        name="password"
        type="password"
        required
        autocomplete="current-password"
      />
      <button class="primary">"Sign in"</button>
      // This loads a new page, so that SignInAgain doesn't stay over it.
      <a href="/forgot-password" rel="external">"Forgot your password?"</a>
    </form>
    <small class="muted">"New here? Ask your plant's admin for an invitation."</small>
  </div>
}

// For a session that ends while a screen is open. The same member signs in with no reload.
pub view SignInAgain() {
  // Escape does nothing, since there's no screen to go back to.
  <dialog aria-label="Sign in again" class="sign-in-again" on.cancel={}>
    <SignInForm/>

    // This follows the form so that it doesn't get the focus, where a typed space would press it.
    <div class="row">
      <p>"Your session has ended."</p>
      <button class="end" on.click={Nav.reload()}>"Continue as a visitor"</button>
    </div>
  </dialog>
}
