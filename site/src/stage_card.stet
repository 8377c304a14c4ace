// Where a quiz has got to, and the buttons that move it on.
import calls
import editing { Draft }
import router
import widgets/dialog
import ../../src/marking
import ../../src/quiz { Content, Stage }
import ../../src/quizzes { Overview, Summary }
import ../../src/stages { Timing }
import ./layout { Field, FormButtons, FormDialog }
import ./phrases

table step_name(stage: Stage) -> Str {
  :draft    => "Write"
  :open     => "Collect"
  :marking  => "Mark"
  :released => "Release"
}

pub view StageCard(overview: Overview) {
  live quiz = overview.summary

  <div class="card stack stage">
    <ol aria-label="Stages">
      for stage in Stage.all {
        <li
          class.reached={Int(stage) <= Int(@quiz.stage)}
          aria-current={if stage == @quiz.stage { "step" }}
        >
          {step_name(stage)}
        </li>
      }
    </ol>
    <div class="row">
      match @quiz.stage {
        :draft => <DraftStage id={@quiz.id} content={overview.content}/>
        :open => <OpenStage quiz={@quiz}/>
        :marking => <MarkingStage quiz={@quiz}/>
        :released => <p>"Your students can see their marks, and appeal."</p>
      }
    </div>
  </div>
}

view DraftStage(id: Text, content: Content) {
  live decision = calls.deciding_on(content)
  var is_opening = false

  <p>"Only you can see this draft."</p>
  <a class="button" href="/drafts/{id}">"Edit"</a>
  <button class="primary" on.click={@is_opening = true}>"Open for answers"</button>
  if @is_opening {
    <FormDialog title="Open this quiz?" on.close={@is_opening = false}>
      <form on.submit={await Server.stages.open(id, @decision.seen, form)}>
        <div>
          "Your students will see it at once, and you won't be able to change the questions."
        </div>
        <Field label="Deadline (optional)" name="deadline" type="datetime-local"/>
        <FormButtons submit="Open quiz" on.cancel={@is_opening = false}/>
      </form>
    </FormDialog>
  }
}

view OpenStage(quiz: Summary) {
  var is_moving_deadline = false

  action close() {
    skip if running

    count = quiz.not_handed_in.with_noun("student hasn't", "students haven't")
    missing: Text = match quiz.not_handed_in {
      0 => "Someone in the class, or someone whom you've removed, hasn't"
      _ if quiz.may_count_removed => "At least {count}"
      else => count
    }

    detail = "{missing} handed in. You can reopen it until you release the results."
    if not quiz.may_be_missing
        or await dialog.confirm("Close this quiz?", detail: detail, accept: "Close quiz") {
      await Server.stages.close(quiz.id)
      router.push("/quizzes/{quiz.id}/piles")
    }
  }

  <p>
    <strong>"{quiz.handed_in} of {quiz.handed_in + quiz.not_handed_in} handed in"</strong>
    <small>{phrases.open_until(quiz.deadline)}</small>
  </p>
  <button on.click={@is_moving_deadline = true}>"Set deadline"</button>
  <button class="primary" on.click={close()}>"Close and mark"</button>
  if @is_moving_deadline {
    <DeadlineDialog quiz={quiz} on.close={@is_moving_deadline = false}/>
  }
}

view DeadlineDialog(quiz: Summary, on.close) {
  var draft = Draft.of(Timing { deadline: quiz.deadline })

  <FormDialog title="When should it close?" on.close={on.close()}>
    <form
      edits={edit @draft}
      key={quiz.id}
      on.submit={
        await Server.stages.move_deadline(quiz.id, form)
        on.close()
      }
    >
      <Field label="Deadline (optional)" type="datetime-local" value={edit @draft.deadline}/>
      <FormButtons submit="Save" on.cancel={on.close()}/>
    </form>
  </FormDialog>
}

view MarkingStage(quiz: Summary) {
  live progress = quiz.progress

  // A mark shows before it's saved, and a release would go ahead even if that save then failed.
  live is_ready = @progress.unmarked == 0 and Server.marking.give.pending.is_empty()

  action reopen() {
    skip if running

    detail = "Students will be able to hand in, or change their answers. If only one does, the piles will show you what they wrote. The marks that you've given are kept."
    if await dialog.confirm("Reopen this quiz?", detail: detail, accept: "Reopen quiz") {
      await Server.stages.reopen(quiz.id)
    }
  }

  action release() {
    skip if running

    detail =
      "Students will see their marks and your model answers, and can appeal. This can't be undone."
    if await dialog.confirm("Release the results?", detail: detail, accept: "Release now") {
      await Server.stages.release(quiz.id)
    }
  }

  <p>
    <strong>
      "{@progress.piles - @progress.unmarked} of {@progress.piles.with_noun("pile", "piles")} marked"
    </strong>
    <small>
      "{@progress.answers.with_noun("answer", "answers")} from {quiz.handed_in.with_noun("student", "students")}"
      if @progress.unmarked > 0 { ". Mark every pile to release the results." }
    </small>
  </p>
  <button on.click={reopen()}>"Reopen"</button>
  <button id="release" class="primary" disabled={not @is_ready} on.click={release()}>
    "Release results"
  </button>
}
