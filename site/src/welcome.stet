// What a visitor sees in place of any screen.
import icons { Icon }
import ./sign_in { SignInForm }

pub view Welcome() {
  <main>
    <div class="stack">
      <Icon name={icons.layers} class="logo"/>
      <h1>"Mark each answer once."</h1>
      <p>
        "Short-answer quizzes where the same answer always gets the same mark. Win an appeal, and you win it for everyone who wrote what you did."
      </p>
    </div>
    <SignInForm/>
  </main>
}
