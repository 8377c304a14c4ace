import tasks
import test_tabs { css, open_tab }
import server/scenarios { TestClient, anonymous, checkpoint }
import ./account { mailed_code, signed_in }
import ./classes
import ./main { play }
import ./papers
import ./people
import ./reset
import ./roles { Role }
import ./school { classroom, hand_in, sheet }

// Returns someone whom the admin has invited, and their account's id.
pub fn invited(name: Str, role: Role = :student) -> (TestClient, Text) {
  (admin, since) = (signed_in("admin"), checkpoint())
  admin.send(Server.people.invite(name, "{name}@example.com", role))
  anonymous().send(Server.reset.set_password(mailed_code(name, since), "a-password"))
  (signed_in(name), id_of(admin, name))
}

fn id_of(staff: TestClient, name: Str) -> Text {
  everyone = staff.send(Server.people.list())
  copy (everyone.first_where(it => it.email == "{name}@example.com") else panic("not listed")).id
}

test "an admin invites someone as a teacher, demotes them, and disables them"
    with scenarios, test_tabs {
  play(() => {
    (office, since) = (signed_in("admin").open_tab("/account"), checkpoint())
    office.click("People")
    office.type("Their name", "ann")
    office.type("Their email", "ann@example.com")
    office.type("Their role", "teacher")
    office.click("Invite")
    anonymous().send(Server.reset.set_password(mailed_code("ann", since), "a-password"))

    ann = signed_in("ann")
    expect ann.send(Server.people.list()).size == 2
    office.click("Make ann@example.com student")
    expect ann.send(Server.people.list()) fails e and e.kind is :forbidden
    office.click("Disable ann@example.com")
    expect ann.send(Server.people.list()) fails e and e.kind is :signed_out
  })
}

test "teachers can't give a role, or change their equals or an admin" with scenarios {
  play(() => {
    ((ann, _), _) = (invited("ann", :teacher), invited("bo", :teacher))
    inviting = Server.people.invite("cy", "cy@example.com", :teacher)
    expect ann.send(inviting) fails e and e.kind is :forbidden
    for person in ann.send(Server.people.list()) {
      expect ann.send(Server.people.set_disabled(person.id, true)) fails e and e.kind is :forbidden
    }
  })
}

test "an admin can disable another, even the first, but not themselves" with scenarios {
  play(() => {
    ((ann, ann_id), first) = (invited("ann", :admin), signed_in("admin"))
    ann.send(Server.people.set_disabled(id_of(ann, "admin"), true))
    expect first.send(Server.people.list()) fails e and e.kind is :signed_out
    expect ann.send(Server.people.set_disabled(ann_id, true)) fails e and e.kind is :forbidden
  })
}

// ## Only an admin disables or enables

fn disabled_names(admin: TestClient) -> List<Text> {
  admin.send(Server.people.list()).filter(it => it.is_disabled).map(it => it.name).sorted()
}

test "no teacher can lock a student out, though hers can remove her from the class"
    with scenarios, test_tabs {
  play(() => {
    (room, (uma, _)) = (classroom(), invited("uma", :teacher))
    (ann, quiz_id) = (room.enroll("ann"), room.open_quiz())
    ann_id = room.student_id("ann")
    for teacher in [copy room.teacher, uma] {
      expect teacher.send(Server.people.set_disabled(ann_id, true)) fails e and e.kind is :forbidden
      tab = teacher.open_tab("/people")
      expect tab.screen().contains("ann@example.com") and tab.count(css("li button")) == 0
    }

    hand_in(ann, quiz_id, "CO2")
    room.teacher.send(Server.classes.set_removed(room.id, ann_id, true))
    expect ann.send(Server.papers.mine(quiz_id)) fails e and e.kind is :not_found
    room.teacher.send(Server.classes.set_removed(room.id, ann_id, false))
    expect ann.send(Server.papers.mine(quiz_id)).sheet == sheet("CO2", "")
  })
}

test "a disabled student stays out until an admin lets him back to his papers"
    with scenarios, test_tabs {
  play(() => {
    room = classroom()
    (bo, quiz_id) = (room.enroll("bo"), room.open_quiz())
    hand_in(bo, quiz_id, "CO2")
    office = signed_in("admin").open_tab("/people")
    office.click("Disable bo@example.com")
    expect bo.send(Server.papers.mine(quiz_id)) fails e and e.kind is :signed_out

    enabling = Server.people.set_disabled(room.student_id("bo"), false)
    expect room.teacher.send(enabling) fails e and e.kind is :forbidden
    expect room.teacher.open_tab("/people").count(css("li button")) == 0
    signing_in = Server.account.sign_in("bo@example.com", "a-password")
    expect anonymous().send(signing_in) fails e and e.message == "That account has been disabled."

    office.click("Enable bo@example.com")
    expect signed_in("bo").send(Server.papers.mine(quiz_id)).sheet == sheet("CO2", "")
  })
}

test "a teacher can't renew or withdraw an invitation that's disabled" with scenarios, test_tabs {
  play(() => {
    ((tess, _), admin) = (invited("tess", :teacher), signed_in("admin"))
    for name in ["cy", "di"] {
      tess.send(Server.people.invite(name, "{name}@example.com", :student))
    }

    cy_id = id_of(admin, "cy")
    admin.send(Server.people.set_disabled(cy_id, true))

    inviting = Server.people.invite("cy", "cy@example.com", :student)
    expect tess.send(inviting) fails e and e.code == "taken"
    expect tess.send(Server.people.withdraw(cy_id)) fails e and e.kind is :forbidden
    expect disabled_names(admin) == ["cy"]

    tab = tess.open_tab("/people")
    expect tab.texts(css("li small"))
      == ["admin", "teacher", "student, invited, disabled", "student, invited"]
    expect tab.count(css("li button")) == 1
    tab.click("Delete di@example.com")
    admin.open_tab("/people").click("Delete cy@example.com")
    expect admin.send(Server.people.list()).map(it => it.name) == ["Admin", "tess"]
  })
}

type Standing = absent | invited | disabled
type Request = invite | invite_in_capitals | withdraw | disable | enable
type Requests = List<(Bool, Request)> where it.size <= 8

table standing_after(was: Standing, is_admin: Bool, request: Request) -> Standing {
  :absent   | _    | :invite or :invite_in_capitals => :invited
  :invited  | _    | :withdraw                      => :absent
  :invited  | true | :disable                       => :disabled
  :disabled | true | :enable                        => :invited
  :disabled | true | :withdraw                      => :absent
  _         | _    | _                              => was
}

fn standing_of(admin: TestClient, name: Str) -> Standing {
  everyone = admin.send(Server.people.list())
  person = everyone.first_where(it => it.name == name) else return :absent
  if person.is_disabled { :disabled } else { :invited }
}

test "whatever is asked, only an admin changes whether an invited account is disabled" (
  starts_disabled: Bool,
  requests: Requests,
) with scenarios {
  set_time_limit(2m)
  play(() => {
    ((tess, _), admin) = (invited("tess", :teacher), signed_in("admin"))
    tess.send(Server.people.invite("cy", "cy@example.com", :student))
    admin.send(Server.people.set_disabled(id_of(admin, "cy"), starts_disabled))
    for (is_admin, request) in requests {
      was = standing_of(admin, "cy")
      id = admin.send(Server.people.list()).first_where(it => it.name == "cy")?.id else "nobody"
      caller = if is_admin { admin } else { tess }
      _ = caller.post_call(match request {
        :invite => Server.people.invite("cy", "cy@example.com", :student)
        :invite_in_capitals => Server.people.invite("cy", "CY@Example.com", :student)
        :withdraw => Server.people.withdraw(id)
        :disable => Server.people.set_disabled(id, true)
        :enable => Server.people.set_disabled(id, false)
      })

      expect standing_of(admin, "cy") == standing_after(was, is_admin, request)
      expect admin.send(Server.people.list()).count(it => it.name == "cy") <= 1
    }
  })
}

test "of a teacher's withdrawal and an admin's disabling at once, exactly one succeeds"
    with scenarios {
  play(() => {
    simulate(only: [], () => {
      ((tess, _), admin) = (invited("tess", :teacher), signed_in("admin"))
      tess.send(Server.people.invite("cy", "cy@example.com", :student))
      id = id_of(admin, "cy")
      both = [
        tess.new_call(Server.people.withdraw(id)),
        admin.new_call(Server.people.set_disabled(id, true)),
      ]

      statuses = tasks.map_index(2, i => both[i].send().status())
      match standing_of(admin, "cy") {
        :absent => expect statuses == [200, 404]
        :disabled => expect statuses == [403, 200]
        :invited => expect false
      }
    })
  })
}
