// Signing out erases the account's drafts from the device, so it asks first if there are any. Each
// form for answers or questions keeps one, by `drafts.Autosave`.
import drafts
import widgets/dialog
import ../../src/drafting
import ../../src/home
import ../../src/papers

// What the button and its question say.
pub data Words { label: Text, question: Text, warning: Text, whose: Text, keep: Text, erase: Text }

pub const leaving = Words {
  label: "Sign out",
  question: "Erase your unsent work?",
  warning: "Signing out will erase the work on this device that you haven't handed in or saved.",
  whose: "your",
  keep: "Stay signed in",
  erase: "Sign out and erase",
}

// Someone who has chosen a password signs out whoever is there, so the work may not be their own.
pub const signing_in = Words {
  label: "Sign in with it",
  question: "Erase unsent work?",
  warning: "Whoever is signed in on this device has work that they haven't handed in or saved. Signing in afresh will erase it.",
  whose: "the",
  keep: "Keep the work",
  erase: "Erase it and sign in",
}

pub view SignOutButton(words: Words, ...button) {
  var is_asking = false

  <button
    on.click={if drafts.all.is_empty() { Server.sign_out("/") } else { @is_asking = true }}
    ...
  >
    {words.label}
  </button>
  if @is_asking and not Server.session_ended {
    <EraseQuestion words={words} on.close={@is_asking = false}/>
  }
}

view EraseQuestion(words: Words, on.close) {
  live is_saving = Server.papers.hand_in.pending.size > 0
    or Server.drafting.add.pending.size > 0
    or Server.drafting.update.pending.size > 0
  var was_saving = @is_saving

  // If they were only waiting for a save, they may have walked away, so the sign-out goes ahead.
  // Otherwise they've dealt with the work in another tab, and are still using that.
  task end_when_nothing_is_left {
    run while drafts.all.is_empty()

    if @was_saving { Server.sign_out("/") } else { on.close() }
  }

  <dialog.AlertDialog aria-label={words.question} on.close={on.close()}>
    <div class="stack">
      <h2>{words.question}</h2>
      <p>{words.warning}</p>
      <WaysBack whose={words.whose} on.follow={on.close()}/>
      if @is_saving {
        <p class="alert" role="status">
          "What you sent is still on its way. If that leaves nothing unsent, you'll be signed out when it arrives."
        </p>
      }
      <footer class="row">
        <button class="primary" autofocus on.click={on.close()}>{words.keep}</button>
        <button class="danger end" on.click={erase_and_sign_out()}>{words.erase}</button>
      </footer>
    </div>
  </dialog.AlertDialog>
}

// The sign-out erases any draft that's left, and the next page then says that a change may have
// been saved. So this leaves it only those of which that's true.
fn erase_and_sign_out() {
  for draft in drafts.all.filter(it => it.status is not (:checking | :may_be_saved)) {
    drafts.discard(draft)
  }

  Server.sign_out("/")
}

// A link to each screen that has unsent work. Only the names beside them need the server.
view WaysBack(whose: Str, on.follow) {
  live attended = Server.home.attended()
  live taught = Server.home.taught()
  live names = names_by_id(@attended else [], @taught else [])

  <ul class="list">
    for path in Set.of(drafts.all.map(it => it.path).sorted()) {
      (address, work, id) = way_back(path)
      <li>
        <a href={address} on.click={on.follow()}>"Back to {whose} {work}"</a>
        <span class="muted">{@names.get(id) else ""}</span>
      </li>
    }
  </ul>
}

// The work's address, what it's called, and the id of the quiz or the class that it's for.
fn way_back(path: Str) -> (Href, Text, Text) {
  address = Href.on_this_site(path) else panic("a draft is begun on one of this site's screens")
  match path.split('/').list() {
    ["", "papers", id] => (address, "answers", id)
    ["", "classes", id, "new-quiz"] => (address, "new quiz", id)
    ["", "drafts", id] => (address, "changes", id)
    else => (address, "work", "")
  }
}

// The names of classes and the titles of quizzes.
fn names_by_id(attended: [home.AttendedClass], taught: [home.TaughtClass]) -> Map<Text, Text> {
  var names = Map.of(taught, class => (class.id, class.name))
  for class in attended {
    for quiz in class.quizzes { names[quiz.id] = quiz.title }
  }

  for class in taught {
    for quiz in class.quizzes { names[quiz.id] = quiz.title }
  }

  names
}
