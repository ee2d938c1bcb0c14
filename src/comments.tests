import test_tabs { css }
import server/scenarios { becomes_true }
import ./main { play }
import ./testing/clients { attempted, change_status, invited, opened, signed_in }
import ./testing/screens { address_of }

with scenarios

test "an instructor comments on an attempt, and is told once the trainee has read it"
    with test_tabs {
  play(() => {
    (ines, ann) = (invited("ines", :instructor), invited("ann"))
    id = opened(ines)
    (first, second) = (attempted(ann, id, [2]), attempted(ann, id, [2, 3]))
    desk = ines.open_tab(address_of(first))
    for text in ["Look at the bypass.", "And the outlet."] {
      desk.type("Your comment", text)
      desk.click("Add comment")
    }

    expect desk.texts(css(".comment .badge")) == ["Not read yet", "Not read yet"]
    expect ann.send(Server.comments.list(second)).is_empty()
    tab = ann.open_tab("/exercises/{id}")
    expect tab.texts(css(".comment-count")) == ["2 unread"]
    tab.click("Attempt 1")
    expect tab.texts(css(".comment p")) == ["Look at the bypass.", "And the outlet."]
    expect tab.texts(css(".comment b, .comment .badge")) == ["ines", "New", "ines", "New"]
    expect not tab.is_visible("Add comment") and not tab.is_visible("Delete comment")
    expect becomes_true(15s, () => desk.texts(css(".comment .badge")) == ["Read", "Read"])
    tab.click("1. Cooling water booster")
    expect tab.texts(css(".comment-count")) == ["2"]
  })
}

test "a blank comment is refused, and its author can delete one" with test_tabs {
  play(() => {
    admin = signed_in("admin")
    desk = admin.open_tab(address_of(attempted(invited("ann"), opened(admin), [2])))
    desk.type("Your comment", " ")
    desk.click("Add comment")
    expect desk.is_visible("Write a comment of up to 2,000 characters.")
    desk.type("Your comment", "Meant for someone else")
    desk.click("Add comment")
    desk.click("Delete comment")
    desk.click("Delete")
    expect desk.count(css(".comment")) == 0
  })
}

test "only the right people can write, read, delete or mark a comment" {
  play(() => {
    (admin, ines, ann, bo) =
      (signed_in("admin"), invited("ines", :instructor), invited("ann"), invited("bo"))
    attempt = attempted(ann, opened(admin), [2])
    change_status(admin, attempt.exercise, :closed)
    ines.send(Server.comments.add(attempt, "Try again."))
    id = copy ann.send(Server.comments.list(attempt))[0].id

    expect ann.send(Server.comments.add(attempt, "Perfect!")) fails e and e.kind is :forbidden
    expect bo.send(Server.comments.list(attempt)) fails e and e.kind is :not_found
    expect bo.send(Server.comments.delete(attempt, id)) fails e and e.kind is :not_found
    for other in [copy ann, copy admin] {
      expect not other.send(Server.comments.list(attempt))[0].may_delete
      expect other.send(Server.comments.delete(attempt, id)) fails e
        and e.message == "Only the instructor who wrote a comment can delete it."
    }

    for other in [bo, copy admin] {
      expect other.send(Server.comments.mark_read(attempt, id)) fails e and e.kind is :not_found
    }

    expect not ines.send(Server.comments.list(attempt))[0].is_read
    missing = AttemptId { ..attempt, number: 2 }
    expect ines.send(Server.comments.add(missing, "Hello?")) fails e and e.kind is :not_found
  })
}

test "marking a comment that has just been deleted doesn't bring it back" {
  play(() => {
    (admin, ann) = (signed_in("admin"), invited("ann"))
    attempt = attempted(ann, opened(admin), [2])
    admin.send(Server.comments.add(attempt, "Oops"))
    id = copy ann.send(Server.comments.list(attempt))[0].id
    admin.send(Server.comments.delete(attempt, id))
    ann.send(Server.comments.mark_read(attempt, id))
    expect ann.send(Server.comments.list(attempt)).is_empty()
  })
}
