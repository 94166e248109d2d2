import test_tabs { css }
import server/scenarios { wait }
import ./main { play }
import ./test_band { set_up }
import ./parts
import ./test_calls { edit_singer }

with scenarios, test_tabs

test "a director releases a shift, sees it go out of date, and withdraws it" {
  play(() => {
    band = set_up()
    _ = band.release(0)
    tab = band.director.open_tab("/songs/{band.layali.id}/shifts?shift=0")
    expect tab.is_visible("On the stands")
    tab.click("Shift down 3½ tones")
    tab.click("Release")
    tab.type("Message for the musicians", "For Thursday")
    tab.click("Release to everyone")
    expect tab.is_visible("Release 2 is on the stands")
      and tab.is_visible("Bayati on G for Dalia, down 3½ tones")
    expect tab.texts(css("tbody td bdi, tbody td a")) == [
      "2", "Dalia", "Bayati on G", "down 3½ tones", "Director", "For Thursday", "1", "Dalia",
      "Bayati on D", "as written", "Director", "",
    ]
    expect tab.count(css(".alert")) == 0

    band.layali.retype("Intro", "A4 G G")
    wait(15s)
    expect tab.has_text(css(".alert"), "has been edited since")
    tab.visit("/songs")
    expect tab.texts(css(".tiles .badge")) == ["Release 2 for Dalia", "Edited since"]

    tab.back()
    tab.click("Withdraw release 2")
    tab.click("Withdraw it")
    expect tab.is_visible("The musicians have no parts for this song.")
  })
}

test "a director is stopped once if the parts change while they're deciding" {
  play(() => {
    band = set_up()
    tab = band.director.open_tab("/songs/{band.layali.id}/shifts")
    tab.click("Release")
    band.layali.retype("Intro", "A4 G G")
    wait(15s)
    tab.click("Release to everyone")
    expect tab.has_text(css("dialog"), "changed")
      and band.director.send(Server.history.list(band.layali.id)).is_empty()
    tab.click("Release to everyone")
    expect tab.is_visible("Release 1 is on the stands")
  })
}

test "a release is made once, whatever the network does" {
  play(() => {
    band = set_up()
    tab = band.director.open_tab("/songs/{band.layali.id}/shifts")
    tab.click("Release")
    tab.set_network(each(:lost_request(1), :lost_reply(1), :repeat(5s)))
    tab.click("Release to everyone")
    wait(45s)
    expect band.director.send(Server.history.list(band.layali.id)).size == 1
    expect tab.is_visible("Release 1 is on the stands")
  })
}

test "a release that a singer can no longer reach stays on the stands, and is flagged" {
  play(() => {
    band = set_up()
    _ = band.release(0)
    edit_singer(band.director, band.dalia.id, dalia => { dalia.highest = "Gd4" })
    expect band.director.open_tab("/songs").texts(css(".tiles .badge"))
      == ["Release 1 for Dalia", "Edited since"]
    expect band.dalia.client.send(Server.parts.mine())[0].standing is :current(_)
  })
}
