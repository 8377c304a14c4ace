import test_tabs { css }
import server/scenarios
import ./account { joined }
import ./main { play }
import ./people { invited }

test "a teacher makes a class, which is listed for nobody else" with scenarios, test_tabs {
  play(() => {
    tab = invited("tess", :teacher).0.open_tab("/")
    tab.click("New class")
    tab.type("Class name", "Year 9 Science")
    tab.click("Create class")
    expect tab.texts(css("main h2")) == ["Year 9 Science"]
    expect invited("omar", :admin).0.send(Server.classes.list()).is_empty()
  })
}

test "a student can't make a class" with scenarios {
  play(() => {
    expect joined("ann").send(Server.classes.add("Mine")) fails e and e.kind is :forbidden
  })
}
