// Writing a new quiz, and editing a draft. Each screen has a <form> of its own, since Stet needs
// that to be in the view that has the draft, with its Autosave. They share the rest.
import drafts
import editing { Draft }
import icons { Icon }
import router
import extra/sortable { Sortable }
import ../../src/classes
import ../../src/drafting
import ../../src/quiz { Content, Question }
import ../../src/quizzes
import ./layout { Field, Shell }

view NewQuizScreen(class_id: Text) at "/classes/{class_id}/new-quiz" in Shell {
  live roster = await Server.classes.roster(class_id)
  var draft = Draft<Content>.blank().preset((edit new) => new.questions.add().id.set(0))

  <title>"New quiz"</title>
  <hgroup><h1>"New quiz"</h1><p>"For {@roster.name}. Nobody sees it until you open it."</p></hgroup>
  <form
    class="long-form"
    edits={edit @draft}
    key={class_id}
    on.submit={
      id = await Server.drafting.add(class_id, form)
      router.replace("/quizzes/{id}")
    }
  >
    <QuizFields content={edit @draft}/>
    <drafts.Autosave name="new quiz"/>
    <SaveOrCancel
      on.click={
        form.reset()
        router.push("/")
      }
    />
  </form>
}

view EditQuizScreen(id: Text) at "/drafts/{id}" in Shell {
  live overview = await Server.quizzes.overview(id)
  var draft = Draft.of(@overview.content)

  <title>"Edit quiz"</title>
  <hgroup><h1>"Edit quiz"</h1><p>"For {@overview.class_name}"</p></hgroup>
  <form
    class="long-form"
    edits={edit @draft}
    key={id}
    on.submit={
      await Server.drafting.update(id, form)
      router.replace("/quizzes/{id}")
    }
  >
    <QuizFields content={edit @draft}/>
    <drafts.Autosave name="edited quiz"/>
    <SaveOrCancel
      on.click={
        form.reset()
        router.push("/quizzes/{id}")
      }
    />
  </form>
}

// A caller's `on.click` goes to Cancel. It can't be FormButtons, whose handler couldn't use `form`.
view SaveOrCancel(...button) {
  <footer>
    <button class="primary">"Save draft"</button>
    <button type="button" ...>"Cancel"</button>
  </footer>
}

view QuizFields(edit content: Draft<Content>) {
  live ids = @content.questions.filter_map(question => question.id.value())

  fn move_question(from: Int, to: Int) {
    moved = @content.questions.remove(from)
    @content.questions.insert(to, moved)
  }

  <Field label="Title" value={edit @content.title} required/>
  <Sortable
    items={@ids}
    id={id => id}
    name={id => "question {(@ids.find(id) else 0) + 1}"}
    label="Questions"
    by_handle_only={true}
    on.move={move_question(value.from.index, value.to.index)}
  >
    view row(id) {
      if @ids.find(id) is some(i) {
        <QuestionFields
          number={i + 1}
          question={edit @content.questions[i]}
          may_remove={@ids.size > 1}
          on.remove={_ = @content.questions.remove(i)}
        />
      }
    }
  </Sortable>
  <div>
    <button type="button" on.click={@content.questions.add().id.set(Random.below(1 << 50))}>
      <Icon name={icons.plus}/>"Add a question"
    </button>
  </div>
}

view QuestionFields(number: Int, edit question: Draft<Question>, may_remove: Bool, on.remove) {
  <div class="question-fields">
    <div class="asked">
      <label>
        "Question {number}" <textarea rows="1" value={edit @question.prompt} required></textarea>
      </label>
    </div>
    <Field
      label="Model answer (optional)"
      aria-label="Model answer {number}"
      placeholder="Students see this with their results"
      value={edit @question.model_answer}
    />
    <Field
      label="Marks"
      aria-label="Marks for question {number}"
      type="number"
      value={edit @question.worth}
      required
    />
    <button
      type="button"
      class="ghost icon"
      aria-label="Remove question {number}"
      disabled={not may_remove}
      on.click={on.remove()}
    >
      <Icon name={icons.trash_2}/>
    </button>
  </div>
}
