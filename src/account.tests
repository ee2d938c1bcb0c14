import test_tabs { css, open_tab }
import server/scenarios { Reply, anonymous, checkpoint, wait }
import ./attempts
import ./main { play }
import ./reset
import ./testing/clients { invited, mailed_code, opened }
import ./testing/screens { invite_by_form, sign_in_by_form }

fn post_join(name: Str, code: Text?) -> Reply {
  anonymous().post_call(Server.account.join(name, "{name}@example.com", "a-password", code))
}

test "signing in takes the right password, which its owner can change" with scenarios, test_tabs {
  play(() => {
    (_, tab) = (invited("ann"), open_tab("/"))
    sign_in_by_form(tab, "ann", "a-wrong-one")
    expect tab.is_visible("Those details don't match an account.")
    sign_in_by_form(tab, "ann", "a-password")
    tab.visit("/account")
    tab.type("Current password", "a-password")
    tab.type("New password", "another-password")
    tab.click("Change password")
    expect tab.is_visible("Your password has been changed.")
  })
}

test "nobody joins without the code that was mailed to their address" with scenarios {
  play(() => {
    since = checkpoint()
    _ = post_join("ann", none)
    code = if anyone_may_join { mailed_code("ann", since) } else { "" }
    refusal = if anyone_may_join { "That code is wrong" } else { "You need an invitation" }
    expect post_join("bo", code).contains(refusal)
    expect anonymous().send(Server.account.sign_in("bo@example.com", "a-password")) fails _
  })
}

test "a visitor can't join, but once they're invited they can submit a plan"
    with scenarios, test_tabs {
  play(() => {
    ines = invited("ines", :instructor)
    (id, tab, since) = (opened(ines), open_tab("/"), checkpoint())
    expect tab.texts(css("button")) == ["Sign in"]
    expect tab.is_visible("New here? Ask your instructor for an invitation.")
    for code in [none, some(Text("k7qm-2x9d-ht4b"))] {
      joining = Server.account.join("ann", "ann@example.com", "a-password", code)
      expect anonymous().send(joining) fails e and e.kind is :forbidden
    }

    anonymous().send(Server.reset.send_link("ann@example.com"))
    wait(10m)
    desk = ines.open_tab("/class")
    expect since.outgoing_calls("MAIL").is_empty()
    expect desk.is_visible("There are no trainees yet. Invite them under People.")
    desk.click("People")
    expect desk.count(css(".list li")) == 2 and not desk.screen().contains("ann@")

    invite_by_form(desk, "ann", "ann@example.com")
    tab.visit("/reset#{mailed_code("ann", since)}")
    tab.type("Password", "a-password")
    tab.click("Set password")
    tab.click("Sign in with it")
    sign_in_by_form(tab, "ann", "a-password")
    tab.click("1. Cooling water booster")
    tab.click("Submit plan")
    expect ines.send(Server.attempts.at_exercise(id)).map(it => it.trainee_name) == ["ann"]
  })
}
