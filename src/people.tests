import calls { Seen }
import test_tabs { css, open_tab }
import server/scenarios { anonymous, checkpoint, wait }
import ./account
import ./decisions
import ./helpers {
  care, finalize, id_of, income, invited, joined, mailed_code, new_clerk, open_applications,
  own_case, qualified, say, sheet_rows, signed_in,
}
import ./main { play }
import ./people
import ./reset

test "a bursar invites a clerk, demotes them, and disables them" with scenarios, test_tabs {
  play(() => {
    (office, since) = (signed_in("bursar").open_tab("/"), checkpoint())
    office.click("People")
    office.click("Invite someone")
    office.type("Their name", "ann")
    office.type("Their email", "ann@example.com")
    office.type("Their role", "clerk")
    office.click("Invite")
    anonymous().send(Server.reset.set_password(mailed_code("ann", since), "a-password"))

    ann = signed_in("ann")
    expect ann.send(Server.people.list()).size == 2
    office.click("Change ann@example.com")
    office.click("Make a student")
    expect ann.send(Server.people.list()) fails e and e.kind is :forbidden
    office.click("Change ann@example.com")
    office.click("Disable")
    expect ann.send(Server.people.list()) fails e and e.kind is :signed_out
  })
}

test "staff can't give a role, or change their equals or a bursar" with scenarios {
  play(() => {
    (ann, _) = (invited("ann", :clerk), invited("bo", :clerk))
    inviting = Server.people.invite("cy", "cy@example.com", :clerk)
    expect ann.send(inviting) fails e and e.kind is :forbidden
    for person in ann.send(Server.people.list()) {
      expect ann.send(Server.people.set_disabled(person.id, true)) fails e and e.kind is :forbidden
    }
  })
}

test "a bursar can disable another, even the first, but not themselves" with scenarios {
  play(() => {
    (ann, first) = (invited("ann", :bursar), signed_in("bursar"))
    ann.send(Server.people.set_disabled(id_of(ann, "bursar"), true))
    expect first.send(Server.people.list()) fails e and e.kind is :signed_out
    ann_id = id_of(ann, "ann")
    expect ann.send(Server.people.set_disabled(ann_id, true)) fails e and e.kind is :forbidden
  })
}

test "only a bursar disables or enables a student, whose case can still be decided" with scenarios {
  play(() => {
    (bursar, cy, cal) = (open_applications(), qualified("cy"), new_clerk())
    id = id_of(cal, "cy")
    expect cal.send(Server.people.set_disabled(id, true)) fails e and e.kind is :forbidden
    expect cy.send(Server.account.me()).name == "cy"

    bursar.send(Server.people.set_disabled(id, true))
    expect cal.send(Server.people.set_disabled(id, false)) fails e and e.kind is :forbidden
    expect anonymous().send(Server.account.sign_in("cy@example.com", "a-password")) fails _

    basis = cal.send(Server.decisions.review(id)).basis
    cal.send(Server.decisions.decide(Seen.of(basis), :granted, ""))
    bursar.send(Server.people.set_disabled(id, false))
    expect own_case(signed_in("cy")).decision?.outcome == :granted
  })
}

test "a clerk is only offered inviting a student, and withdrawing that" with scenarios, test_tabs {
  play(() => {
    (_, _, cal) = (joined("cy"), joined("di"), new_clerk())
    signed_in("bursar").send(Server.people.set_disabled(id_of(cal, "di"), true))
    office = cal.open_tab("/people")
    expect office.is_visible("cy@example.com") and office.is_visible("disabled")
    expect office.count(css("[aria-label^='Change ']")) == 0

    office.click("Invite someone")
    office.type("Their name", "ed")
    office.type("Their email", "ed@example.com")
    office.click("Invite")
    office.click("Change ed@example.com")
    expect office.texts(css("[role=menuitem]")) == ["Withdraw the invitation"]
    office.click("Withdraw the invitation")
    expect not office.is_visible("ed@example.com")
  })
}

test "an invitation still works after its sender is disabled" with scenarios {
  play(() => {
    (bursar, ann) = (open_applications([care, income]), qualified("ann"))
    (bea, since) = (invited("bea", :bursar), checkpoint())
    bea.send(Server.people.invite("eve", "eve@example.com", :clerk))
    bursar.send(Server.people.set_disabled(id_of(bursar, "bea"), true))
    anonymous().send(Server.reset.set_password(mailed_code("eve", since), "a-password"))
    finalize(signed_in("eve"), ann, :granted)
    expect sheet_rows(bursar) == ["ann,ann@example.com,granted,2027-03-01,eve,1,"]
  })
}

test "an invitation that has expired can be sent again" with scenarios {
  play(() => {
    (cal, at_first) = (new_clerk(), checkpoint())
    cal.send(Server.people.invite("di", "di@example.com", :student))
    expired = mailed_code("di", at_first)
    wait(24h * 8, jumps: 2)
    expect anonymous().send(Server.reset.set_password(expired, "a-password")) fails e
      and e.message == "This link has been used or has expired."

    since = checkpoint()
    cal.send(Server.people.invite("di", "di@example.com", :student))
    anonymous().send(Server.reset.set_password(mailed_code("di", since), "a-password"))
    expect signed_in("di").send(Server.account.me()).role is :student
  })
}

type Meddling = disable | withdraw | invite_again | promote

test "nothing that a clerk can send about a student's account shuts them out" with scenarios {
  play(() => {
    (_, cal) = (open_applications(), new_clerk())
    cy = if each(true, false) { joined("cy") } else { invited("cy") }
    say(cy, "Enrolled?", :no)
    id = id_of(cal, "cy")
    for attempt in Meddling.all {
      reply = match attempt {
        :disable => cal.post_call(Server.people.set_disabled(id, true))
        :withdraw => cal.post_call(Server.people.withdraw(id))
        :invite_again => cal.post_call(Server.people.invite("Cy", "cy@example.com", :student))
        :promote => cal.post_call(Server.people.set_role(id, :clerk))
      }

      expect reply.status() is 403 | 409
    }

    say(cy, "Enrolled?", :yes)
    expect own_case(signed_in("cy")).answers.get("Enrolled?") == :yes
  })
}
