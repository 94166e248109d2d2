import tasks
import test_tabs { css, open_tab }
import server/scenarios { TestClient, anonymous, checkpoint }
import ./account { mailed_code, signed_in }
import ./main { play }
import ./people
import ./reset
import ./roles { Role }
import ./test_calls { edit_instrument, edit_singer, saved_instrument, saved_singer }
import ./test_company { Company }

// Returns someone whom the director has invited, and their account's id.
pub fn invited(name: Str, role: Role = :musician) -> (TestClient, Text) {
  (director, since) = (signed_in("director"), checkpoint())
  director.send(Server.people.invite(name, "{name}@example.com", role))
  anonymous().send(Server.reset.set_password(mailed_code(name, since), "a-password"))
  (signed_in(name), id_of(director, name))
}

pub fn id_of(director: TestClient, name: Str) -> Text {
  everyone = director.send(Server.people.list())
  copy (everyone.first_where(it => it.email == "{name}@example.com") else panic("not listed")).id
}

test "a director invites another, demotes them, and disables them" with scenarios, test_tabs {
  play(() => {
    (office, since) = (signed_in("director").open_tab("/account"), checkpoint())
    office.click("People")
    office.type("Their name", "ann")
    office.type("Their email", "ann@example.com")
    office.type("Their role", "director")
    office.click("Invite")
    anonymous().send(Server.reset.set_password(mailed_code("ann", since), "a-password"))

    ann = signed_in("ann")
    expect ann.send(Server.people.list()).size == 2
    office.click("Make ann@example.com a musician")
    expect ann.send(Server.people.list()) fails e and e.kind is :forbidden
    office.click("Disable ann@example.com")
    expect ann.send(Server.people.list()) fails e and e.kind is :signed_out
  })
}

test "deleting an invitation takes that person off their parts, and leaves them no way to join"
    with scenarios, test_tabs {
  play(() => {
    Company { director, qanun, karim, layali, .. } = test_company.set_up()
    director.send(Server.people.invite("ann", "ann@example.com", :musician))
    ann = id_of(director, "ann")
    edit_instrument(director, qanun.id, it => it.player_ids.push(ann))
    edit_singer(director, karim.id, it => { it.account_id = ann })
    tab = director.open_tab("/songs/{layali.id}/releases")
    waiting = css("[aria-label$=Karim] .desks .warning")
    expect tab.texts(waiting)
      == ["Waiting for ann", "Waiting for omar", "Waiting for nadia", "Waiting for ann"]

    director.send(Server.people.withdraw(ann))
    tab.reload()
    expect tab.texts(waiting) == ["Waiting for omar", "Waiting for nadia"]
    expect saved_instrument(director, qanun.id).players == ["nadia"]
    expect saved_singer(director, karim.id).details.account_id is none
    joining = Server.account.join("ann", "ann@example.com", "a-password", none)
    expect anonymous().send(joining) fails e
      and e.kind is :forbidden
      and e.message == "You need an invitation to join."
  })
}

test "a musician can't invite anyone, give a role or disable someone" with scenarios {
  play(() => {
    ((ann, ann_id), (_, bo_id)) = (invited("ann"), invited("bo"))
    inviting = Server.people.invite("cy", "cy@example.com", :musician)
    expect ann.send(inviting) fails e and e.kind is :forbidden
    expect ann.send(Server.people.set_role(ann_id, :director)) fails e and e.kind is :forbidden
    expect ann.send(Server.people.set_disabled(bo_id, true)) fails e and e.kind is :forbidden
  })
}

test "a director can disable another, even the first, but not themselves" with scenarios {
  play(() => {
    ((ann, ann_id), first) = (invited("ann", :director), signed_in("director"))
    ann.send(Server.people.set_disabled(id_of(ann, "director"), true))
    expect first.send(Server.people.list()) fails e and e.kind is :signed_out
    expect ann.send(Server.people.set_disabled(ann_id, true)) fails e and e.kind is :forbidden
  })
}

test "of two directors who remove each other at the same moment, one is left" with scenarios {
  is_demoting = each(false, true)
  play(() => {
    ((ann, ann_id), first) = (invited("ann", :director), signed_in("director"))
    calls = [(ann, id_of(ann, "director")), (first, ann_id)].map(((caller, id)) => {
      if is_demoting {
        caller.new_call(Server.people.set_role(id, :musician))
      } else {
        caller.new_call(Server.people.set_disabled(id, true))
      }
    })

    simulate(only: [], () => {
      expect tasks.map_index(2, i => calls[i].send().status()).count(it => it < 300) == 1
    })
  })
}
