// Scenes get their users from `signed_in`, and from `invited` in people.tests.
//
// `Server.FILE.NAME(…)` makes the call that the page would. A client's `send` sends it and returns
// the result, or fails as it would on the page. `post_call` returns the whole reply.
import test_tabs { BrowserTab, css, open_tab }
import server/scenarios {
  Checkpoint, TestClient, anonymous, as_user, becomes_true, checkpoint, last_as_reply,
}
import ./main { play }
import ./people { invited }

// Returns the code in the newest mail to them, which starts with a link that ends in it.
pub fn mailed_code(name: Str, since: Checkpoint) -> Text {
  to_them: Text = "MAIL {name.lower_ascii()}@example.com"
  expect becomes_true(20s, () => not since.outgoing_calls(to_them).is_empty())
  line = copy last_as_reply(since.outgoing_calls(to_them)).body.lines()[0]
  Text(line.cut('#').1 else panic("the mail has no link"))
}

// The settings in `play` add a director, who is `signed_in("director")`.
pub fn signed_in(name: Str) -> TestClient {
  signing_in = Server.account.sign_in("{name}@example.com", "a-password")
  as_user(name).with_login(anonymous().post_call(signing_in))
}

pub fn sign_in_by_form(tab: BrowserTab, name: Str, password: Str) {
  tab.type("Email", "{name}@example.com")
  tab.type("Password", password)
  tab.click("Sign in")
}

test "signing in takes the right password, which its owner can change" with scenarios, test_tabs {
  play(() => {
    (_, tab) = (invited("ann"), open_tab("/"))
    sign_in_by_form(tab, "ann", "a-wrong-one")
    expect tab.is_visible("Those details don't match an account.")
    sign_in_by_form(tab, "ann", "a-password")
    tab.visit("/account")
    tab.type("Current password", "a-password")
    tab.type("New password", "another-password")
    tab.click("Change password")
    expect tab.is_visible("Your password has been changed.")
  })
}

test "a visitor is offered no way to join, and a call that tries is refused"
    with scenarios, test_tabs {
  (name, code) = (each("ann", "bo"), each(none, some("123456")))
  play(() => {
    expect open_tab("/").texts(css(".sign-in :is(button, a)"))
      == ["Sign in", "Forgot your password?"]

    // Nor can a stranger take the place of someone who has been invited.
    director = signed_in("director")
    director.send(Server.people.invite("ann", "ann@example.com", :musician))
    joining =
      Server.account.join(name, "{name}@example.com", "a-password", code.map(it => Text(it)))
    refusal = anonymous().post_call(joining)
    expect refusal.status() == 403 and refusal.contains("You need an invitation")
    expect anonymous().send(Server.account.sign_in("{name}@example.com", "a-password")) fails _
    expect director.send(Server.people.list()).size == 2
  })
}

test "someone who's invited sets a password, changes their name, and signs out of every tab"
    with scenarios, test_tabs {
  play(() => {
    since = checkpoint()
    signed_in("director").send(Server.people.invite("ann", "ann@example.com", :musician))
    tab = open_tab("/reset#{mailed_code("ann", since)}")
    tab.type("Password", "a-password")
    tab.click("Set password")
    tab.click("Sign in with it")
    sign_in_by_form(tab, "ann", "a-password")
    tab.visit("/account")
    tab.type("Your name", "Anwar")
    tab.click("Change name")
    expect signed_in("ann").send(Server.account.me())
      == Me { name: "Anwar", is_director: false, is_performer: false }
    open_tab("/").click("Sign out")
    expect tab.is_visible("Sign in") and not tab.is_visible("Anwar")
  })
}
