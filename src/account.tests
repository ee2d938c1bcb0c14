import test_tabs { css, open_tab }
import server/scenarios { Reply, anonymous, checkpoint, wait }
import ./attempts
import ./main { play }
import ./reset
import ./testing/clients { invited, mailed_code, opened }
import ./testing/screens { invite_by_form, sign_in_by_form }

test "signing in takes the right password, which its owner can change" with scenarios, test_tabs {
  play(() => {
    (_, tab) = (invited("ann"), open_tab("/"))
    sign_in_by_form(tab, "ann", "a-wrong-one")
    expect tab.is_visible("Those details don't match an account.")
    sign_in_by_form(tab, "ann", "a-password")
    tab.visit("/account")
    tab.type("Current password", "a-password")
    tab.type("New password", "another-password")
    tab.click("Change password")
    expect tab.is_visible("Your password has been changed.")
  })
}

// It's written out as an earlier release's page sent it.
test "a request to join is refused, mails nothing and adds no account" with scenarios {
  play(() => {
    (since, code) = (checkpoint(), each(`null`, `""`, `"k7qm-2x9d-ht4b"`))
    request = `{"name":"ann","email":"ann@example.com","password":"a-password","code":CODE}`
    reply = anonymous().post("/_calls/account/join", request.replace("CODE", code))
    expect reply.status() == 403 and reply.contains("You need an invitation to join.")
    wait(10m)
    expect since.outgoing_calls("MAIL").is_empty()
    expect anonymous().send(Server.account.sign_in("ann@example.com", "a-password")) fails _
  })
}

test "a visitor can't join, but once they're invited they can submit a plan"
    with scenarios, test_tabs {
  play(() => {
    ines = invited("ines", :instructor)
    (id, tab, since) = (opened(ines), open_tab("/"), checkpoint())
    expect tab.texts(css("button")) == ["Sign in"]
    expect tab.is_visible("New here? Ask your instructor for an invitation.")
    for code in [none, some(Text("k7qm-2x9d-ht4b"))] {
      joining = Server.account.join("ann", "ann@example.com", "a-password", code)
      expect anonymous().send(joining) fails e and e.kind is :forbidden
    }

    anonymous().send(Server.reset.send_link("ann@example.com"))
    wait(10m)
    desk = ines.open_tab("/class")
    expect since.outgoing_calls("MAIL").is_empty()
    expect desk.is_visible("There are no trainees yet. Invite them under People.")
    desk.click("People")
    expect desk.count(css(".list li")) == 2 and not desk.screen().contains("ann@")

    invite_by_form(desk, "ann", "ann@example.com")
    tab.visit("/reset#{mailed_code("ann", since)}")
    tab.type("Password", "a-password")
    tab.click("Set password")
    tab.click("Sign in with it")
    sign_in_by_form(tab, "ann", "a-password")
    tab.click("1. Cooling water booster")
    tab.click("Submit plan")
    expect ines.send(Server.attempts.at_exercise(id)).map(it => it.trainee_name) == ["ann"]
  })
}
