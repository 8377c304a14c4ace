// Signing out erases the account's drafts from the device, so it asks first if there are any. Each
// form for answers or questions keeps one, by `drafts.Autosave`.
import drafts
import widgets/dialog
import ../../src/drafting
import ../../src/home
import ../../src/papers

pub view SignOutButton() {
  var is_asking = false

  <button
    class="ghost"
    on.click={if drafts.all.is_empty() { Server.sign_out("/") } else { @is_asking = true }}
  >
    "Sign out"
  </button>
  if @is_asking and not Server.session_ended { <EraseQuestion on.close={@is_asking = false}/> }
}

view EraseQuestion(on.close) {
  live is_saving = Server.papers.hand_in.pending.size > 0
    or Server.drafting.add.pending.size > 0
    or Server.drafting.update.pending.size > 0
  var was_saving = @is_saving

  // If they were only waiting for a save, they may have walked away, so the sign-out goes ahead.
  // Otherwise they've dealt with the work in another tab, and are still using that.
  task end_when_nothing_is_left {
    run while drafts.all.is_empty()

    if @was_saving { Server.sign_out("/") } else { on.close() }
  }

  <dialog.AlertDialog aria-label="Erase your unsent work?" on.close={on.close()}>
    <div class="stack">
      <h2>"Erase your unsent work?"</h2>
      <p>"Signing out will erase the work on this device that you haven't handed in or saved."</p>
      <WaysBack on.follow={on.close()}/>
      if @is_saving {
        <p class="alert" role="status">
          "What you sent is still on its way. If that leaves nothing unsent, you'll be signed out when it arrives."
        </p>
      }
      <footer class="row">
        <button class="primary" autofocus on.click={on.close()}>"Stay signed in"</button>
        <button class="danger end" on.click={erase_and_sign_out()}>"Sign out and erase"</button>
      </footer>
    </div>
  </dialog.AlertDialog>
}

// The sign-out erases any draft that's left, and the next page then says that a change may have
// been saved. So this leaves it only those of which that's true.
fn erase_and_sign_out() {
  for draft in drafts.all.filter(it => it.status is not (:checking | :may_be_saved)) {
    drafts.discard(draft)
  }

  Server.sign_out("/")
}

// A link to each screen that has unsent work. Only the names beside them need the server.
view WaysBack(on.follow) {
  live attended = Server.home.attended()
  live taught = Server.home.taught()
  live names = names_by_id(@attended else [], @taught else [])

  <ul class="list">
    for path in Set.of(drafts.all.map(it => it.path).sorted()) {
      (address, label, id) = way_back(path)
      <li>
        <a href={address} on.click={on.follow()}>{label}</a>
        <span class="muted">{@names.get(id) else ""}</span>
      </li>
    }
  </ul>
}

// The link's address and words, and the id of the quiz or the class that the work is for.
fn way_back(path: Str) -> (Href, Text, Text) {
  address = Href.on_this_site(path) else panic("a draft is begun on one of this site's screens")
  match path.split('/').list() {
    ["", "papers", id] => (address, "Back to your answers", id)
    ["", "classes", id, "new-quiz"] => (address, "Back to your new quiz", id)
    ["", "drafts", id] => (address, "Back to your changes", id)
    else => (address, "Back to your work", "")
  }
}

// The names of classes and the titles of quizzes.
fn names_by_id(attended: [home.AttendedClass], taught: [home.TaughtClass]) -> Map<Text, Text> {
  var names = Map.of(taught, class => (class.id, class.name))
  for class in attended {
    for quiz in class.quizzes { names[quiz.id] = quiz.title }
  }

  for class in taught {
    for quiz in class.quizzes { names[quiz.id] = quiz.title }
  }

  names
}
