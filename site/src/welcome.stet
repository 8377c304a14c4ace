// What a visitor sees in place of any screen.
import icons { Icon }
import ../../src/shown_piles { PileId, ShownPart, ShownPile }
import ./credit { Credit, Score }
import ./pile_row { PileFace }
import ./sign_in { SignInForm }

pub view Welcome() {
  <main>
    <div class="stack">
      <Icon name={icons.layers} class="logo"/>
      <h1>"Mark each answer once."</h1>
      <p>
        "Short-answer quizzes where the same answer always gets the same mark. Win an appeal, and you win it for everyone who wrote what you did."
      </p>
      <ExamplePile size={14} spellings={["Carbon dioxide", "carbon Dioxide"]} points={2}/>
      <ExamplePile size={3} spellings={["Carbon"]} points={1}/>
    </div>
    <SignInForm/>
  </main>
}

view ExamplePile(size: Int, spellings: List<Text>, points: Int) {
  live pile = ShownPile {
    id: PileId { quiz_id: "", question: 0, wording: "" },
    size,
    is_model_answer: false,
    points: none,
    has_open_appeal: false,
    parts: [ShownPart { wording: "", size, spellings, comment: "", rulings: [] }],
  }

  <div class="card example credit-{Credit(points, 2).name}" aria-hidden="true">
    <PileFace pile={@pile}/>
    <Score points={points} worth={2}/>
  </div>
}
