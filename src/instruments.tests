import test_tabs { css }
import server/scenarios
import ./account { joined, signed_in }
import ./main { play }

with scenarios

test "a director adds instruments, and a musician can't" with test_tabs {
  play(() => {
    tab = signed_in("director").open_tab("/instruments")
    for name in ["Oud", "Nay"] {
      tab.type("Name", name)
      tab.click("Add")
    }

    expect tab.texts(css("main li")) == ["Oud", "Nay"]
    expect joined("ann").send(Server.instruments.add("Riq")) fails e and e.kind is :forbidden
  })
}
