// Signing out erases the unsent work on a device, so it has to ask first.
import test_tabs { BrowserTab, css }
import server/scenarios { wait }
import ./account { sign_in_by_form }
import ./main { play }
import ./quizzes
import ./school { classroom, hand_in }
import ./stages
import ./typing { is_on_device }

with scenarios

fn is_asking(tab: BrowserTab) -> Bool { tab.is_visible("Sign out and erase") }

// It also mustn't say that a change may have been saved.
fn is_quietly_signed_out(tab: BrowserTab) -> Bool {
  wait(5s)
  tab.is_visible("Sign in") and not tab.screen().contains("saved")
}

test "a student who forgot to hand in is asked, and can stay to do it" with test_tabs {
  play(() => {
    room = classroom()
    id = room.open_quiz()
    tab = room.enroll("ann").open_tab("/papers/{id}")
    tab.type("Which gas goes in?", "CO2")
    tab.click("Sign out")
    expect is_asking(tab)
    expect tab.has_text(css("dialog"), "Signing out will erase")
    expect tab.is_focused("Stay signed in")

    tab.click("Stay signed in")
    expect tab.value("Which gas goes in?") == "CO2"
    expect room.teacher.send(Server.quizzes.overview(id)).summary.handed_in == 0

    for button in ["Hand in", "Sign out"] { tab.click(button) }
    expect is_quietly_signed_out(tab)
  })
}

test "a student who agrees loses just the changes that she hadn't handed in" with test_tabs {
  play(() => {
    room = classroom()
    (ann, id) = (room.enroll("ann"), room.open_quiz())
    hand_in(ann, id, "Air")
    tab = ann.open_tab("/papers/{id}")
    tab.type("Which gas goes in?", "Argon")
    for button in ["Classes", "Sign out", "Sign out and erase"] { tab.click(button) }
    expect is_quietly_signed_out(tab)
    expect not is_on_device(tab, "Argon")

    sign_in_by_form(tab, "ann", "a-password")
    tab.click("Plants")
    expect tab.value("Which gas goes in?") == "Air"
  })
}

test "a teacher is led back to unsaved questions, until she saves or cancels them" with test_tabs {
  set_time_limit(2m)
  (is_new, ending) = (each(true, false), each("Save draft", "Cancel"))
  play(() => {
    room = classroom()
    tab = room.teacher.open_tab(
      if is_new { "/classes/{room.id}/new-quiz" } else { "/drafts/{room.draft_quiz()}" }
    )
    tab.type("Title", "Cells")
    tab.type("Question 1", "What holds the DNA?")
    tab.click("Classes")
    tab.reload()
    tab.click("Sign out")
    tab.click(if is_new { "Back to your new quiz" } else { "Back to your changes" })
    expect not is_asking(tab)
    expect (tab.value("Title"), tab.value("Question 1")) == ("Cells", "What holds the DNA?")

    for button in [ending, "Sign out"] { tab.click(button) }
    expect is_quietly_signed_out(tab)
  })
}

test "typing that's left from a closed quiz is asked about until it's discarded" with test_tabs {
  play(() => {
    room = classroom()
    id = room.open_quiz()
    tab = room.enroll("ann").open_tab("/papers/{id}")
    tab.type("Which gas goes in?", "CO2")
    room.teacher.send(Server.stages.close(id))
    wait(5s)
    tab.click("Sign out")
    expect is_asking(tab)
    tab.press("escape")
    expect not is_asking(tab) and tab.is_visible("CO2") and is_on_device(tab, "CO2")

    for button in ["Discard", "Sign out"] { tab.click(button) }
    expect is_quietly_signed_out(tab)
  })
}
