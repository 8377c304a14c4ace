// The form in which a student answers a quiz.
import drafts
import editing { Draft }
import locale
import ../../src/papers { OwnPaper }
import ./phrases

pub view AnswerForm(id: Text, paper: OwnPaper) {
  var draft = Draft.of(paper.sheet)
  live answered = @draft.answers.count(answer => not answer.text.text().is_blank())
  live is_changed = @draft.value() != paper.sheet

  <form
    class="long-form"
    edits={edit @draft}
    key={id}
    on.submit={await Server.papers.hand_in(id, form)}
  >
    for i, question in paper.questions key i {
      <div class="card">
        <p class="eyebrow">{phrases.question_heading(i, question.worth)}</p>
        <label>
          <span class="prompt">{as_label(question.prompt)}</span>
          <input
            id="answer-{i}"
            on.keydown.enter.prevent={Window.focus(
              if i + 1 < paper.questions.size { "answer-{i + 1}" } else { "hand-in" }
            )}
            class="written"
            value={edit @draft.answers[i].text}
            autocomplete="off"
            spellcheck="false"
          />
        </label>
      </div>
    }
    <drafts.Autosave name="answers"/>
    <div class="row hand-in">
      <div role="status">
        <p>"{@answered} of {paper.questions.size} answered"</p>
        match paper.summary.handed_in {
          none => <span class="status">"Not handed in yet"</span>
          some(_) if @is_changed => <span class="status warning">
            "Your changes aren't handed in"
          </span>
          some(moment) => <span class="status success">"Handed in {locale.date_time(moment)}"</span>
        }
      </div>
      <button id="hand-in" class="primary end">
        if paper.summary.handed_in is none { "Hand in" } else { "Hand in again" }
      </button>
    </div>
    <p class="muted">
      "Capitals and spacing don't matter. Only what you hand in counts, and you can change it until the quiz closes."
    </p>
  </form>
}

// The list of unsent answers trims each one's label. So an invisible word joiner goes ahead of a
// question that starts with a space.
fn as_label(prompt: Str) -> Text {
  if prompt.bytes.first()?.is_space() == true { "\u{2060}{prompt}" } else { prompt }
}
