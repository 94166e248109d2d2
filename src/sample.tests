import test_tabs { css }
import server/scenarios
import ./account { joined, signed_in }
import ./main { play }

test "a director loads the sample, but only into an empty book" with scenarios, test_tabs {
  play(() => {
    expect joined("ann").send(Server.sample.load()) fails e and e.kind is :forbidden
    director = signed_in("director")
    tab = director.open_tab("/songs")
    tab.click("Load a sample ensemble")
    expect tab.texts(css(".tiles h2")) == ["Bab al-Hara", "Layali al-Nil", "Sabah al-Ward"]
    expect tab.is_visible("Bayati on D · 5 phrases")
    expect director.send(Server.sample.load()) fails e and e.message.contains("an empty book")
  })
}
