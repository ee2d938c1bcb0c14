import test_tabs { open_tab }
import server/scenarios { checkpoint }
import ./main { play }
import ./people
import ./testing/clients {
  id_of, invited, invited_with_id, mailed_code, signed_in, signed_in_by_link,
}
import ./testing/screens { invite_by_form }

test "an admin invites someone as an instructor, demotes them, and disables them"
    with scenarios, test_tabs {
  play(() => {
    (office, since) = (signed_in("admin").open_tab("/account"), checkpoint())
    office.click("People")
    office.type("Their role", "instructor")
    invite_by_form(office, "ann", "ann@example.com")

    ann = signed_in_by_link("ann", since)
    expect ann.send(Server.people.list()).size == 2
    office.click("Make ann@example.com trainee")
    expect ann.send(Server.people.list()) fails e and e.kind is :forbidden
    office.click("Disable ann@example.com")
    expect ann.send(Server.people.list()) fails e and e.kind is :signed_out
  })
}

test "deleting an unused invitation ends its link, and frees its address"
    with scenarios, test_tabs {
  play(() => {
    (office, since) = (invited("ines", :instructor).open_tab("/people"), checkpoint())
    invite_by_form(office, "Cy", "cy@example.com")
    first_code = mailed_code("cy", since)
    office.click("Delete cy@example.com")
    expect not office.screen().contains("cy@example.com")

    tab = open_tab("/reset#{first_code}", browser: "cy")
    tab.type("Password", "a-password")
    tab.click("Set password")
    expect tab.is_visible("This link has been used or has expired.")

    later = checkpoint()
    invite_by_form(office, "Cyrus", "cy@example.com")
    expect signed_in_by_link("cy", later).send(Server.account.my_name()) == "Cyrus"
  })
}

test "an instructor can't give a role, or change their equals or an admin" with scenarios {
  play(() => {
    (ann, _) = (invited("ann", :instructor), invited("bo", :instructor))
    inviting = Server.people.invite("cy", "cy@example.com", :instructor)
    expect ann.send(inviting) fails e and e.kind is :forbidden
    for person in ann.send(Server.people.list()) {
      expect ann.send(Server.people.set_disabled(person.id, true)) fails e and e.kind is :forbidden
    }
  })
}

test "an admin can disable another, even the first, but not themselves" with scenarios {
  play(() => {
    ((ann, ann_id), first) = (invited_with_id("ann", :admin), signed_in("admin"))
    ann.send(Server.people.set_disabled(id_of(ann, "admin"), true))
    expect first.send(Server.people.list()) fails e and e.kind is :signed_out
    expect ann.send(Server.people.set_disabled(ann_id, true)) fails e and e.kind is :forbidden
  })
}
