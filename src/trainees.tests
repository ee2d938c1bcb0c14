// An instructor can tell whose work they're marking, and a trainee learns nobody's address.
import test_tabs { css }
import server/scenarios { becomes_true, checkpoint, last_as_reply }
import ./comments
import ./main { play }
import ./people
import ./testing/clients {
  attempted, invited, invited_with_id, opened, signed_in, signed_in_by_link,
}
import ./testing/screens { address_of }

with scenarios, test_tabs

test "two trainees of the same name each have their own address, in all four places" {
  play(() => {
    staff = invited("ines", each(:instructor, :admin))
    (id, first, second) =
      (opened(staff), invited("sam1", called: "Sam Reid"), invited("sam2", called: "Sam Reid"))
    _ = (attempted(first, id, [2]), attempted(second, id, [2, 3]))

    tab = staff.open_tab("/class")
    expect tab.texts(css("td")) == [
      "Sam Reid sam1@example.com", "0 of 1", "Pump still live · try 1",
      "Sam Reid sam2@example.com", "1 of 1", "Passed · try 1",
    ]

    tab.visit("/exercises/{id}")
    expect tab.texts(css("td:is(:first-child, :nth-child(3))"))
      == ["Sam Reid sam2@example.com", "Passed", "Sam Reid sam1@example.com", "Pump still live"]

    for (email, result) in [
      ("sam1@example.com", "Pump still live"), ("sam2@example.com", "Passed"),
    ] {
      tab.visit("/class")
      tab.type("Search", email)
      expect becomes_true(5s, () => tab.count(css("tbody tr")) == 1)
      tab.click("Sam Reid")
      expect tab.texts(css("h1, .email, td .badge")) == ["Sam Reid's attempts", email, result]
      tab.click("1. Cooling water booster")
      expect tab.texts(css("h1, .email")) == ["Sam Reid, attempt 1", email]
    }
  })
}

test "the address is shown for someone who's new since the screen was opened, or is disabled" {
  play(() => {
    admin = signed_in("admin")
    id = opened(admin)
    _ = attempted(invited("ann"), id, [2])
    tab = admin.open_tab("/exercises/{id}")
    (bo, bos_id) = invited_with_id("bo")
    attempt = attempted(bo, id, [2])
    both: List<Text> = ["bo@example.com", "ann@example.com"]
    expect becomes_true(15s, () => tab.texts(css(".email")) == both)

    admin.send(Server.people.set_disabled(bos_id, true))
    tab.reload()
    expect tab.texts(css(".email")) == both
    for address in [address_of(attempt), "/attempts?trainee={bos_id}"] {
      tab.visit(address)
      expect tab.texts(css(".email")) == ["bo@example.com"]
    }
  })
}

test "nothing that a trainee is sent holds a classmate's or an instructor's address" {
  play(() => {
    ((ines, ines_id), (second, seconds_id)) =
      (invited_with_id("ines", :instructor), invited_with_id("sam2", called: "Sam Reid"))
    (id, since) = (opened(ines), checkpoint())
    ines.send(Server.people.invite("Sam Reid", "sam1@example.com", :trainee))
    first = signed_in_by_link("sam1", since)
    (own, other) = (attempted(first, id, [2]), attempted(second, id, [2, 3]))
    tab = first.open_tab(address_of(own))
    ines.send(Server.comments.add(own, "Look at the bypass."))
    expect becomes_true(15s, () => tab.is_visible("Look at the bypass."))
    for address in ["/", "/exercises/{id}", "/attempts", "/account", "/class", "/people"] {
      tab.visit(address)
    }

    tab.visit(address_of(other))
    for other_id in [seconds_id, ines_id] { tab.visit("/attempts?trainee={other_id}") }
    sent = tab.received_text() + last_as_reply(since.outgoing_calls("MAIL sam1@")).body
    expect sent.contains("Look at the bypass.")
    for name in ["sam2", "ines", "admin"] { expect not sent.contains("{name}@example.com") }
  })
}

test "an instructor who's made a trainee is no longer given addresses" {
  play(() => {
    ((ines, ines_id), (_, anns_id)) = (invited_with_id("ines", :instructor), invited_with_id("ann"))
    expect ines.send(Server.account.email_of(anns_id)) == "ann@example.com"
    signed_in("admin").send(Server.people.set_role(ines_id, :trainee))
    expect ines.send(Server.account.email_of(anns_id)) is none
    expect ines.send(Server.account.emails()).is_empty()
  })
}
