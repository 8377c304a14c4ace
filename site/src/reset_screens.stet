// A form that asks for a link by email, and the form that a reset link or an invitation opens.
import drafts
import router
import ../../src/account
import ../../src/reset
import ./layout { Field, Lobby }
import ./sign_out { SignOutButton }

view ForgotPassword() at "/forgot-password" in Lobby {
  var is_sent = false

  <title>"Forgot your password?"</title>
  <h1>"Forgot your password?"</h1>
  <form
    class="card"
    on.submit={
      @is_sent = false
      await Server.reset.send_link(form)
      @is_sent = true
    }
  >
    <Field label="Email" name="email" type="email" required autocomplete="email" autofocus/>
    <button class="primary">"Send a link"</button>
    <p role="status">
      if @is_sent {
        "If that address has an account, a link is on its way. We send at most one every ten minutes. If your invitation has expired, ask to be invited again."
      }
    </p>
    <a href="/">"Back"</a>
  </form>
}

// `email` is none both for a visitor and once a session has ended, as it does at its owner's reset.
type Session = visitor | signed_in(Text) | ended

helper session_of(email: Text?) {
  // This is a var so that it keeps its first value, which is all that tells those two apart.
  var came_as_visitor = email is none

  pub live now: Session = match email {
    some(own) => :signed_in(own)
    none if @came_as_visitor => :visitor
    none => :ended
  }
}

// The mailed link is /reset#CODE. Opening a second one in the same tab changes only the code.
view ChoosePassword() at "/reset" in Lobby {
  live email = await Server.account.my_email()
  live session = session_of(@email)
  var is_set = false

  fn set_password(password: Text) {
    before = copy @session.now
    await Server.reset.set_password(router.fragment(), password)
    @is_set = true
    router.replace("/reset")

    // Someone who resets their own password ends this browser's session too, and the next load of
    // a page would then erase their unsent work. So if they have any, it's signed in again.
    if before is :signed_in(own) and @session.now is :ended and not drafts.all.is_empty() {
      await Server.account.sign_in(own, password)
    }
  }

  <title>"Choose a password"</title>
  <h1>"Choose a password"</h1>
  if @is_set and router.fragment().is_empty() {
    <p role="status">"Your password has been set."</p>
    <div class="row">
      // A visitor has nobody to sign out, and doing so would erase work that this page can't see,
      // in a tab whose session has ended.
      if @session.now is :visitor {
        <button class="primary" autofocus on.click={router.push("/")}>"Sign in with it"</button>
      } else {
        <SignOutButton words={sign_out.signing_in} class="primary" autofocus/>
      }
      if @session.now is :signed_in(own) and not drafts.all.is_empty() {
        <a href="/">"Carry on as {own}"</a>
      }
    </div>
  } else {
    <form class="card" on.submit={await set_password(form)}>
      <Field label="Password" name="password" type="password" required autocomplete="new-password"/>
      <button class="primary">"Set password"</button>
      <a href="/forgot-password">"Get a new link"</a>
    </form>
  }
}
