// README.md's example, press by press. If either changes, change the other too.
import test_tabs { css, open_tab }
import server/scenarios { wait }
import ./account { join_by_form, sign_in_by_form }
import ./main { play }

test "the example in README.md goes as it says" with scenarios, test_tabs {
  set_time_limit(2m)
  play(() => {
    teacher = open_tab("/")
    sign_in_by_form(teacher, "admin", "a-password")
    teacher.click("New class")
    teacher.type("Class name", "Geography")
    teacher.click("Create class")
    code = copy teacher.texts(css("code"))[0]

    teacher.click("New quiz for Geography")
    teacher.type("Title", "Capitals")
    teacher.type("Question 1", "What's the capital of France?")
    teacher.type("Marks for question 1", "2")
    for button in ["Save draft", "Open for answers", "Open quiz"] { teacher.click(button) }

    student = open_tab("/", browser: "private window")
    for (name, answer) in [("Ann", "Paris"), ("Bo", "Pariss"), ("Cy", "pariss")] {
      join_by_form(student, name)
      student.click("Join a class")
      student.type("Class code", code)
      for control in ["Join", "Capitals"] { student.click(control) }
      student.type("What's the capital of France?", answer)
      student.click("Hand in")
      if name != "Cy" { student.click("Sign out") }
    }

    wait(3s)
    expect teacher.is_visible("3 of 3 handed in")
    teacher.click("Close and mark")
    expect teacher.texts(css(".pile .written")) == ["Pariss", "Paris"]
    expect teacher.texts(css(".sheets")) == ["2", "1"]
    expect teacher.is_visible("Also typed as “pariss”")
    for key in ["0", "2"] { teacher.press(key) }
    for button in ["Release results", "Release now"] { teacher.click(button) }

    wait(3s)
    expect student.is_visible("You scored 0 out of 2")
    student.click("Appeal question 1")
    student.type("In a sentence, why does it deserve more?", "Only the spelling is wrong.")
    student.click("Send appeal")

    wait(3s)
    for control in ["Appeals 1", "Raise to 1"] { teacher.click(control) }
    teacher.type("Reason", "It's the right city.")
    teacher.click("Rule on the whole pile")
    expect teacher.is_visible("Your ruling has gone to 2 students.")
    teacher.click("Results")
    expect teacher.texts(css("tbody td:first-child")) == ["Ann", "Bo", "Cy"]
    expect teacher.texts(css("tbody td:last-child")) == ["2 / 2", "1 / 2", "1 / 2"]

    wait(3s)
    for name in ["cy", "bo"] {
      if name == "bo" {
        student.click("Sign out")
        sign_in_by_form(student, name, "a-password")
        student.click("Capitals")
      }

      expect student.is_visible("You scored 1 out of 2")
      expect student.texts(css(".ruling strong, .ruling .comment"))
        == ["Raised from 0 to 1 on appeal", "It's the right city."]
    }
  })
}
