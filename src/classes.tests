import test_tabs { css }
import server/scenarios { becomes_true, wait }
import ./account { joined, signed_in }
import ./home
import ./main { play }
import ./people { invited }
import ./school { classroom, is_refusal }

with scenarios

test "a teacher makes a class, and a student joins with its code" with test_tabs {
  play(() => {
    teacher_tab = invited("tess", :teacher).0.open_tab("/")
    teacher_tab.click("New class")
    teacher_tab.type("Class name", "Year 9 Science")
    teacher_tab.click("Create class")
    code = copy teacher_tab.texts(css("code"))[0]

    tab = joined("ann").open_tab("/")
    expect not tab.is_visible("New class")
    tab.click("Join a class")
    tab.type("Class code", "AAAA-AAAA")
    tab.click("Join")
    expect tab.is_visible("No class has that code. Check it with your teacher.")
    tab.type("Class code", code.lower_ascii().replace("-", " "))
    tab.click("Join")
    expect tab.texts(css("main h2")) == ["Year 9 Science"] and tab.is_visible("Taught by tess")
    expect becomes_true(5s, () => teacher_tab.is_visible("1 student · Code {code}"))
  })
}

test "a copied link fills in the code, until the code is replaced" with test_tabs {
  play(() => {
    room = classroom()
    teacher_tab = room.teacher.open_tab("/classes/{room.id}")
    teacher_tab.click("Copy link")
    expect teacher_tab.copied() is some(link) and link.ends_with("/?code={room.code}")
    tab = joined("ann").open_tab("/?code={room.code}")
    tab.click("Join")
    expect tab.texts(css("main h2")) == ["Science"]

    teacher_tab.click("New code")
    teacher_tab.click("Replace")
    bo = joined("bo")
    expect bo.send(Server.home.join(room.code)) fails e and e.message.starts_with("No class")
    bo.send(Server.home.join(teacher_tab.texts(css(".code"))[0]))
  })
}

test "a removed student stays out until the teacher readmits them" with test_tabs {
  play(() => {
    room = classroom()
    ann = room.enroll("ann")
    tab = room.teacher.open_tab("/classes/{room.id}")
    expect tab.is_visible("ann@example.com")
    tab.click("Remove ann")
    expect ann.send(Server.home.attended()).is_empty()
    expect room.teacher.send(Server.home.taught())[0].student_count == 0
    expect ann.send(Server.home.join(room.code)) fails e and e.message.contains("were removed")
    wait(1s)
    tab.click("Readmit ann")
    expect ann.send(Server.home.attended()).size == 1
  })
}

test "a teacher renames a class" with test_tabs {
  play(() => {
    tab = classroom().teacher.open_tab("/")
    tab.click("Students in Science")
    tab.click("Rename")
    tab.type("Class name", "Physics")
    tab.click("Save")
    expect tab.texts(css("h1")) == ["Physics"]
  })
}

test "nobody joins a class twice, or joins their own" {
  play(() => {
    room = classroom()
    joining = Server.home.join(room.code)
    expect room.enroll("ann").send(joining) fails e and e.message == "You're already in that class."
    expect room.teacher.send(joining) fails e and e.message == "You teach that class."
  })
}

test "a class is closed to its students, other teachers and the admin" {
  play(() => {
    room = classroom()
    ann = room.enroll("ann")
    expect ann.send(Server.classes.add("Mine")) fails e and e.kind is :forbidden
    for other in [ann, invited("omar", :teacher).0, signed_in("admin")] {
      expect other.send(Server.home.taught()).is_empty()
      expect other.send(Server.classes.roster(room.id)) fails e and is_refusal(e)
      expect other.send(Server.classes.replace_code(room.id)) fails e and is_refusal(e)
      expect other.send(Server.classes.rename(room.id, Edit.of("Science", "Art"))) fails e
        and is_refusal(e)
      expect other.send(Server.classes.set_removed(room.id, room.student_id("ann"), true)) fails e
        and is_refusal(e)
    }
  })
}

test "someone who is no longer a teacher loses their classes" {
  play(() => {
    (tess, tess_id) = invited("tess", :teacher)
    id = tess.send(Server.classes.add("Science"))
    signed_in("admin").send(Server.people.set_role(tess_id, :student))
    expect tess.send(Server.home.taught()).is_empty()
    expect tess.send(Server.classes.roster(id)) fails e and e.kind is :forbidden
  })
}
