// Signing out erases the unsent work on a device, so it has to ask first. So does signing in with a
// password that has just been chosen, which signs out whoever was there.
import test_tabs { BrowserTab, css }
import server/scenarios { TestClient, anonymous, checkpoint, wait }
import ./account { mailed_code, sign_in_by_form, signed_in }
import ./classes
import ./home { TaughtClass }
import ./main { play }
import ./papers { OwnPaper }
import ./people
import ./quizzes { Overview }
import ./reset
import ./school { Classroom, classroom, hand_in }
import ./stages

with scenarios

fn is_asking(tab: BrowserTab) -> Bool { tab.is_visible("Sign out and erase") }

// It also mustn't say that a change may have been saved.
fn is_quietly_signed_out(tab: BrowserTab) -> Bool {
  wait(5s)
  tab.is_visible("Sign in") and not tab.screen().contains("saved")
}

// A tab only sees its own account's storage, so this can't show that work has gone by itself.
fn is_on_device(tab: BrowserTab, text: Str) -> Bool {
  test_tabs.TabStorageArea.all.any(area => {
    tab.stored_keys(area).any(key => tab.stored(area, key)?.contains(text) == true)
  })
}

// Looks from a tab that's signed out, and then signs the work's owner in to look again.
fn is_erased(tab: BrowserTab, text: Str, owner: Str, password: Str = "a-password") -> Bool {
  if is_on_device(tab, text) { return false }
  sign_in_by_form(tab, owner, password)
  tab.is_visible("Sign out") and not is_on_device(tab, text)
}

test "signing out leaves no answers on a shared computer" with test_tabs {
  play(() => {
    room = classroom()
    tab = room.enroll("ann").open_tab("/papers/{room.open_quiz()}")
    tab.type("Which gas goes in?", "Argon")
    wait(5s)
    expect is_on_device(tab, "Argon")
    for button in ["Sign out", "Sign out and erase"] { tab.click(button) }
    wait(5s)
    expect is_erased(tab, "Argon", owner: "ann")
  })
}

test "a student who forgot to hand in is asked, and can stay to do it" with test_tabs {
  play(() => {
    room = classroom()
    id = room.open_quiz()
    tab = room.enroll("ann").open_tab("/papers/{id}")
    tab.type("Which gas goes in?", "CO2")
    tab.click("Sign out")
    expect is_asking(tab)
    expect tab.has_text(css("dialog"), "Signing out will erase")
    expect tab.is_focused("Stay signed in")

    tab.click("Stay signed in")
    expect tab.value("Which gas goes in?") == "CO2"
    expect room.teacher.send(Server.quizzes.overview(id)).summary.handed_in == 0

    for button in ["Hand in", "Sign out"] { tab.click(button) }
    expect is_quietly_signed_out(tab)
  })
}

test "a student who agrees loses just the changes that she hadn't handed in" with test_tabs {
  play(() => {
    room = classroom()
    (ann, id) = (room.enroll("ann"), room.open_quiz())
    hand_in(ann, id, "Air")
    tab = ann.open_tab("/papers/{id}")
    tab.type("Which gas goes in?", "Argon")
    for button in ["Classes", "Sign out", "Sign out and erase"] { tab.click(button) }
    expect is_quietly_signed_out(tab)
    expect is_erased(tab, "Argon", owner: "ann")
    tab.click("Plants")
    expect tab.value("Which gas goes in?") == "Air"
  })
}

test "a teacher is led back to unsaved questions, until she saves or cancels them" with test_tabs {
  set_time_limit(2m)
  (is_new, ending) = (each(true, false), each("Save draft", "Cancel"))
  play(() => {
    room = classroom()
    tab = room.teacher.open_tab(
      if is_new { "/classes/{room.id}/new-quiz" } else { "/drafts/{room.draft_quiz()}" }
    )
    tab.type("Title", "Cells")
    tab.type("Question 1", "What holds the DNA?")
    tab.click("Classes")
    tab.reload()
    tab.click("Sign out")
    tab.click(if is_new { "Back to your new quiz" } else { "Back to your changes" })
    expect not is_asking(tab)
    expect (tab.value("Title"), tab.value("Question 1")) == ("Cells", "What holds the DNA?")

    for button in [ending, "Sign out"] { tab.click(button) }
    expect is_quietly_signed_out(tab)
  })
}

test "typing that's left from a closed quiz is asked about until it's discarded" with test_tabs {
  play(() => {
    room = classroom()
    id = room.open_quiz()
    tab = room.enroll("ann").open_tab("/papers/{id}")
    tab.type("Which gas goes in?", "CO2")
    room.teacher.send(Server.stages.close(id))
    wait(5s)
    tab.click("Sign out")
    expect is_asking(tab)
    tab.press("escape")
    expect not is_asking(tab) and tab.is_visible("CO2") and is_on_device(tab, "CO2")

    for button in ["Discard", "Sign out"] { tab.click(button) }
    expect is_quietly_signed_out(tab)
  })
}

test "the question names each piece of work, and leads to one whose quiz is out of reach"
    with test_tabs {
  play(() => {
    (room, other) = (classroom(), classroom("uma"))
    room.teacher.send(Server.home.join(other.code))
    tab = room.teacher.open_tab("/papers/{other.open_quiz()}")
    tab.type("Which gas goes in?", "CO2")
    for address in ["/classes/{room.id}/new-quiz", "/drafts/{room.draft_quiz()}"] {
      tab.visit(address)
      tab.type("Title", "Cells")
    }

    tab.click("Sign out")
    expect tab.texts(css("dialog li .muted")) == ["Science", "Plants", "Plants"]

    other.teacher.send(Server.classes.set_removed(other.id, other.student_id("tess"), true))
    wait(5s)
    tab.click("Back to your answers")
    expect tab.is_visible("CO2") and tab.is_visible("Discard")
  })
}

test "a sign-out follows a slow hand-in by itself" with test_tabs {
  play(() => {
    room = classroom()
    id = room.open_quiz()
    tab = room.enroll("ann").open_tab("/papers/{id}")
    tab.type("Which gas goes in?", "CO2")
    tab.set_network(:late_request(5s))
    for button in ["Hand in", "Sign out"] { tab.click(button) }
    expect is_quietly_signed_out(tab)
    expect room.teacher.send(Server.quizzes.overview(id)).summary.handed_in == 1
  })
}

test "a sign-out doesn't follow a hand-in that fails" with test_tabs {
  play(() => {
    room = classroom()
    tab = room.enroll("ann").open_tab("/papers/{room.open_quiz()}")
    tab.type("Which gas goes in?", "CO2")
    tab.set_network(:offline)
    for button in ["Hand in", "Sign out"] { tab.click(button) }
    wait(1m)
    expect is_asking(tab) and is_on_device(tab, "CO2")

    tab.click("Sign out and erase")
    expect not is_on_device(tab, "CO2")
    tab.set_network(:ok)
    wait(1m)
    tab.reload()
    expect is_erased(tab, "CO2", owner: "ann")
  })
}

test "a question that's left open signs nobody out of their other tab" with test_tabs {
  play(() => {
    room = classroom()
    ann = room.enroll("ann")
    (paper, other) = (ann.open_tab("/papers/{room.open_quiz()}"), ann.open_tab("/"))
    paper.type("Which gas goes in?", "CO2")
    other.click("Sign out")
    expect is_asking(other)
    paper.click("Hand in")
    wait(5s)
    expect paper.is_visible("Hand in again") and not is_asking(other)
  })
}

test "the next page still warns of a paper that was sent, and may have arrived" with test_tabs {
  play(() => {
    room = classroom()
    tab = room.enroll("ann").open_tab("/papers/{room.open_quiz()}")
    tab.type("Which gas goes in?", "CO2")
    tab.set_network(:lost_reply(1_000))
    tab.click("Hand in")
    tab.reload()
    for button in ["Sign out", "Sign out and erase"] { tab.click(button) }
    wait(1m)
    expect tab.screen().contains("may or may not have been saved")
    tab.set_network(:ok)
    expect is_erased(tab, "CO2", owner: "ann")
  })
}

// ## Choosing a password

fn reset_link(name: Str) -> Text {
  since = checkpoint()
  anonymous().send(Server.reset.send_link("{name}@example.com"))
  "/reset#{mailed_code(name, since)}"
}

fn invitation_link(name: Str) -> Text {
  (admin, since) = (signed_in("admin"), checkpoint())
  admin.send(Server.people.invite(name, "{name}@example.com", :student))
  "/reset#{mailed_code(name, since)}"
}

fn set_password(tab: BrowserTab) {
  tab.type("Password", "another-password")
  tab.click("Set password")
}

test "a student who resets her password is asked, and keeps her answer" with test_tabs {
  play(() => {
    room = classroom()
    (id, ann) = (room.open_quiz(), room.enroll("ann"))
    tab = ann.open_tab("/papers/{id}")
    tab.type("Which gas goes in?", "Argon")
    tab.visit(reset_link("ann"))
    set_password(tab)
    tab.click("Sign in with it")
    expect is_on_device(tab, "Argon") and tab.is_focused("Keep the work")

    for control in ["Keep the work", "Carry on as ann@example.com", "Plants"] { tab.click(control) }
    expect tab.value("Which gas goes in?") == "Argon"
    expect room.teacher.send(Server.quizzes.overview(id)).summary.handed_in == 0
  })
}

test "someone who accepts an invitation is asked before another person's quiz is erased"
    with test_tabs {
  play(() => {
    room = classroom()
    editor = room.teacher.open_tab("/classes/{room.id}/new-quiz")
    editor.type("Title", "Cells")
    tab = room.teacher.open_tab(invitation_link("bo"))
    set_password(tab)
    tab.click("Sign in with it")
    expect is_on_device(tab, "Cells") and tab.is_visible("Erase it and sign in")
    tab.press("escape")
    expect editor.value("Title") == "Cells"

    for button in ["Sign in with it", "Erase it and sign in"] { tab.click(button) }
    expect is_quietly_signed_out(tab) and is_quietly_signed_out(editor)
    expect not is_on_device(tab, "Cells") and not is_on_device(editor, "Cells")
    sign_in_by_form(tab, "bo", "another-password")
    expect tab.is_visible("Sign out") and not tab.screen().contains("saved")
    tab.click("Sign out")
    expect is_erased(tab, "Cells", owner: "tess")
  })
}

test "with no unsent work, a reset asks nothing, and leaves its owner signed out" with test_tabs {
  play(() => {
    room = classroom()
    tab = room.enroll("ann").open_tab("/papers/{room.open_quiz()}")
    tab.visit(reset_link("ann"))
    set_password(tab)
    if each(true, false) { tab.click("Sign in with it") } else { tab.visit("/") }
    expect is_quietly_signed_out(tab)
    sign_in_by_form(tab, "ann", "another-password")
    expect tab.is_visible("Plants")
  })
}

// ## Any work, signed out of from anywhere

table Form    | field: Str           | save: Str       | way_back: Str {
  paper       | "Which gas goes in?" | "Hand in again" | "Back to your answers"
  new_quiz    | "Question 1"         | "Save draft"    | "Back to your new quiz"
  saved_draft | "Question 2"         | "Save draft"    | "Back to your changes"
}

// What becomes of something that has been typed in a form.
type Ending = left | saved | taken_back
type Visits = List<(Form, Ending)> where it.size <= 4

type Place = same_screen | other_screen | reloaded | second_tab | reopened_tab

// Where each form is. Tess also attends a class, so that one account has them all.
data Screens { class_id: Text, quiz_id: Text, draft_id: Text }

fn screens_in(room: Classroom) -> Screens {
  other = classroom("uma")
  room.teacher.send(Server.home.join(other.code))
  Screens { class_id: room.id, quiz_id: other.open_quiz(), draft_id: room.draft_quiz() }
}

fn Screens.address(self, form: Form) -> Text {
  match form {
    :paper => "/papers/{@quiz_id}"
    :new_quiz => "/classes/{@class_id}/new-quiz"
    :saved_draft => "/drafts/{@draft_id}"
  }
}

fn Screens.on_server(self, tess: TestClient) -> (OwnPaper, List<TaughtClass>, Overview) {
  (
    tess.send(Server.papers.mine(@quiz_id)),
    tess.send(Server.home.taught()),
    tess.send(Server.quizzes.overview(@draft_id)),
  )
}

fn fill_in(tab: BrowserTab, form: Form, text: Str, ending: Ending, handed_in: Str) {
  if form == :new_quiz { tab.type("Title", "Cells") }
  tab.type(form.field, text)
  match ending {
    :left => {}
    :saved => tab.click(form.save)
    :taken_back if form == :paper => tab.type(form.field, handed_in)
    :taken_back => tab.click("Cancel")
  }
}

// Returns the tab that's there.
fn go_to(place: Place, tab: BrowserTab, user: TestClient) -> BrowserTab {
  match place {
    :same_screen => {}
    :other_screen => tab.click("Account")
    :reloaded => tab.reload()
    :second_tab => return user.open_tab("/")
    :reopened_tab => {
      tab.close()
      return user.open_tab("/")
    }
  }

  tab
}

test "Sign out asks just when there's unsent work, and erases it only if told to" (
  visits: Visits,
  place: Place,
) with test_tabs {
  set_time_limit(5m)
  play(() => {
    room = classroom()
    screens = screens_in(room)
    var handed_in: Text = "Air", unsent = Map<Form, Text>()
    hand_in(room.teacher, screens.quiz_id, handed_in)

    first = room.teacher.open_tab("/")
    for i, (form, ending) in visits {
      text: Text = "Typing {i}"
      first.visit(screens.address(form))
      fill_in(first, form, text, ending, handed_in)
      if ending == :left { unsent[form] = text } else { _ = unsent.swap_remove(form) }
      if (form, ending) == (:paper, :saved) { handed_in = text }
    }

    (tab, on_phone) = (go_to(place, first, room.teacher), signed_in("tess"))
    saved = screens.on_server(on_phone)
    for form, text in unsent {
      for button in ["Sign out", "Stay signed in", "Sign out", form.way_back] { tab.click(button) }
      expect tab.address() == screens.address(form) and is_on_device(tab, text)

      // Work that another tab still has open is quoted, and not put in the form.
      expect tab.value(form.field) == text or (place == :second_tab and tab.is_visible(text))
    }

    tab.click("Sign out")
    expect is_asking(tab) == (unsent.size > 0)
    expect tab.count(css("dialog a")) == unsent.size
    if unsent.size > 0 { tab.click("Sign out and erase") }
    expect is_quietly_signed_out(tab)
    expect screens.on_server(on_phone) == saved
    expect is_erased(tab, "Typing", owner: "tess")
  })
}

// ## Any work, whoever chooses a password

type Link = own_reset | another_reset | invitation
type Afterward = decline | escape | reload | reopen_browser | wait_an_hour
type Afterwards = List<Afterward> where it.size <= 3

test "after a password is chosen, unsent work stays until someone agrees to erase it" (
  form: Form,
  link: Link,
  is_in_second_tab: Bool,
  is_reply_lost: Bool,
  steps: Afterwards,
  agrees: Bool,
) with test_tabs {
  set_time_limit(5m)
  play(() => {
    room = classroom()
    screens = screens_in(room)
    first = room.teacher.open_tab(screens.address(form))
    fill_in(first, form, "Typing", :left, "")
    address = match link {
      :own_reset => reset_link("tess")
      :another_reset => reset_link("uma")
      :invitation => invitation_link("bo")
    }

    var tab = if is_in_second_tab { room.teacher.open_tab("/") } else { copy first }
    tab.visit(address)
    if is_reply_lost {
      tab.set_network(:lost_reply(1), only: "/_calls/reset/set_password")
    }

    set_password(tab)
    wait(30s)
    expect tab.is_visible("Your password has been set.")

    var is_first_open = is_in_second_tab
    for step in steps {
      match step {
        :decline | :escape if tab.is_visible("Sign in with it") => {
          tab.click("Sign in with it")
          if step == :escape { tab.press("escape") } else { tab.click("Keep the work") }
        }
        :decline | :escape => {}
        :reload => tab.reload()
        :reopen_browser => {
          if replace(edit is_first_open, false) { first.close() }
          tab.close()
          tab = room.teacher.open_tab("/")
        }
        :wait_an_hour => wait(1h)
      }

      expect is_on_device(tab, "Typing")
    }

    if agrees and tab.is_visible("Sign in with it") {
      for button in ["Sign in with it", "Erase it and sign in"] { tab.click(button) }
      expect is_quietly_signed_out(tab) and (not is_first_open or is_quietly_signed_out(first))
      password = if link == :own_reset { "another-password" } else { "a-password" }
      expect is_erased(tab, "Typing", owner: "tess", password: password)
      expect not tab.screen().contains("saved")
    } else if is_first_open {
      expect first.value(form.field) == "Typing" and first.count(css("dialog")) == 0
    } else {
      tab.visit(screens.address(form))
      expect tab.value(form.field) == "Typing"
    }
  })
}

// The new tab is a visitor's, so it can't see the work that waits behind "Your session has ended."
test "a reset in a new tab spares the work of someone whose session had ended" with test_tabs {
  play(() => {
    room = classroom()
    ann = room.enroll("ann")
    paper = ann.open_tab("/papers/{room.open_quiz()}")
    paper.type("Which gas goes in?", "Argon")
    _ = signed_in("ann").post_call(Server.account.change_password("a-password", "forgotten-one"))
    wait(1m)
    expect paper.is_visible("Your session has ended.")

    tab = ann.open_tab(reset_link("ann"))
    set_password(tab)
    tab.click("Sign in with it")
    expect is_on_device(paper, "Argon")
    sign_in_by_form(tab, "ann", "another-password")
    wait(5s)
    expect paper.value("Which gas goes in?") == "Argon"
  })
}
