// A trainee makes a plan on the page.
import test_tabs { BrowserTab, css }
import server/scenarios { TestClient, becomes_true, wait }
import ./attempts
import ./authoring
import ./main { play }
import ./samples
import ./testing/clients { attempted, change_design, change_status, invited, opened, signed_in }
import ./testing/screens { sign_in_by_form, ticks, valve }

with scenarios, test_tabs

test "a trainee fails, revises their plan and passes" {
  play(() => {
    _ = opened(signed_in("admin"))
    tab = invited("ann").open_tab("/")
    tab.click("1. Cooling water booster")
    expect tab.texts(css(".job li")) == ["Isolate: Booster pump", "Keep supplied: Generator cooler"]
    tab.click("V2 A – Booster pump")
    tab.type("Your reasoning (optional)", "It's the only inlet.")
    expect ticks(tab) == (["V2"], []) and tab.count(css(".drawing .live, .verdict")) == 0
    tab.click("Submit plan")
    expect tab.is_visible("Not safe to start work") and tab.is_visible("It's the only inlet.")

    wait(5m)
    tab.click("Revise this plan")
    tab.click(valve("V3"))
    expect ticks(tab) == (["V2", "V3"], []) and tab.is_visible("2 ticked")
    tab.click("Submit plan")
    expect tab.is_visible("ann, attempt 2") and tab.is_visible("This plan passes")

    tab.click("1. Cooling water booster")
    expect ticks(tab) == ([], [])
    expect tab.texts(css(".attempts td")) == [
      "Attempt 2", "Passed", "2", "None", "now",
      "Attempt 1", "Pump still live", "1", "None", "5 minutes ago",
    ]
  })
}

test "a tick can be taken back, and a stuck valve can't be ticked" {
  play(() => {
    tab = invited("ann").open_tab("/exercises/{opened(signed_in("admin"), samples.firewater())}")
    for tag in ["V6", "V10", "V8", "V6"] { tab.click(valve(tag)) }
    tab.click(css(".valve.stuck"))
    expect ticks(tab) == (["V8", "V10"], []) and tab.is_disabled("V7 D – Jockey pump · Stuck open")
    tab.click("Clear")
    expect ticks(tab) == ([], [])
  })
}

const reasoning = "Your reasoning (optional)"

test "a plan that hasn't been submitted outlasts a reload" {
  play(() => {
    tab = invited("ann").open_tab("/exercises/{opened(signed_in("admin"))}")
    for tag in ["V2", "V3"] { tab.click(valve(tag)) }
    tab.type(reasoning, "Both sides")
    tab.reload()
    expect ticks(tab) == (["V2", "V3"], []) and tab.value(reasoning) == "Both sides"
  })
}

test "an unfinished revision is offered when the exercise is next opened" {
  play(() => {
    (id, ann) = (opened(signed_in("admin")), invited("ann"))
    _ = attempted(ann, id, [2])
    tab = ann.open_tab("/exercises/{id}?revise=1")
    tab.click(valve("V3"))
    tab.click("Attempt 1")
    tab.click("1. Cooling water booster")
    tab.click("Continue here")
    expect ticks(tab) == (["V2", "V3"], [])
  })
}

test "the next trainee at a computer isn't shown the last one's unfinished plan" {
  play(() => {
    (id, _) = (opened(signed_in("admin")), invited("bo"))
    tab = invited("ann").open_tab("/exercises/{id}")
    tab.click(valve("V2"))
    tab.type(reasoning, "Suction only")
    tab.click("Sign out")
    sign_in_by_form(tab, "bo", "a-password")
    tab.click("1. Cooling water booster")
    expect ticks(tab) == ([], []) and tab.value(reasoning) == ""
    expect not tab.screen().contains("Suction only") and not tab.is_visible("Continue here")
  })
}

test "a plan that's refused, or whose reasoning is too long, stays on the screen" {
  set_time_limit(2m)
  play(() => {
    (id, ann) = (opened(signed_in("admin")), invited("ann"))
    tab = ann.open_tab("/exercises/{id}")
    tab.click(valve("V2"))
    tab.type(reasoning, "x".repeat(1_001))
    tab.click("Submit plan")
    expect tab.is_visible("Keep your reasoning to 1,000 characters.") and ticks(tab) == (["V2"], [])

    tab.type(reasoning, "Shorter")
    for _ in 0..100 { _ = attempted(ann, id, []) }
    wait(2s)
    tab.click("Submit plan")
    expect tab.has_text(css("body"), "You've used all 100 of your attempts at this exercise.")
    expect ticks(tab) == (["V2"], []) and tab.value(reasoning) == "Shorter"
  })
}

type ValveNumber = Int where 1 <= it <= 7
type Interruption = reload | leave_and_go_back | leave_and_follow_a_link | closing | withdrawal

type Move =
  | tick_drawing(ValveNumber)
  | tick_list(ValveNumber)
  | clear
  | explain(u8)
  | interrupt(Interruption)
  | submit

type Moves = List<Move> where it.size <= 6

test "the plan on the screen is all that the trainee has done since they last submitted" (
  moves: Moves,
) {
  set_time_limit(5m)
  play(() => {
    (admin, ann) = (signed_in("admin"), invited("ann"))
    id = opened(admin)
    tab = ann.open_tab("/exercises/{id}")
    var ticked = List<Int>(), written = ""

    // A quick run draws few lists, so each ends with something to lose, and each way to lose it.
    ending: List<Move> = [:tick_drawing(2), :explain(0)]
    for move in moves + ending + Interruption.all.map(it => Move.interrupt(it)) {
      match move {
        :tick_drawing(number) => tab.click(valve("V{number}"))
        :tick_list(number) => tab.click(css(".checklist label:nth-child({number}) input"))
        :clear => if not ticked.is_empty() { tab.click("Clear") }
        :explain(number) => tab.type(reasoning, "Reason {number}")
        :interrupt(interruption) => interrupt(tab, admin, id, interruption)
        :submit => {
          tab.click("Submit plan")
          saved = copy ann.send(Server.attempts.at_exercise(id))[0]
          expect saved.closed == ticked and saved.reasoning == written
          tab.click("1. Cooling water booster")
        }
      }

      match move {
        :tick_drawing(number) | :tick_list(number) =>
          ticked = [1, 2, 3, 4, 5, 6, 7].filter(it => ticked.has(it) != (it == number))
        :clear => ticked = []
        :explain(number) => written = "Reason {number}"
        :interrupt(_) => {}
        :submit => (ticked, written) = ([], "")
      }

      expect ticks(tab) == (ticked.map(it => "V{it}"), []) and tab.value(reasoning) == written
    }
  })
}

fn interrupt(tab: BrowserTab, instructor: TestClient, id: Str, interruption: Interruption) {
  match interruption {
    :reload => tab.reload()
    :leave_and_go_back => {
      tab.click("My attempts")
      tab.back()
    }
    :leave_and_follow_a_link => {
      tab.click("Isolation Practice")
      tab.click("1. Cooling water booster")
    }
    :closing | :withdrawal => {
      may_hide = not instructor.send(Server.authoring.is_attempted(id))
      change_status(
        instructor,
        id,
        if interruption == :withdrawal and may_hide { :draft } else { :closed },
      )
      expect becomes_true(15s, () => not tab.is_visible("Submit plan"))
      change_status(instructor, id, :open)
      expect becomes_true(15s, () => tab.is_visible("Submit plan"))
      wait(1s)
    }
  }
}

test "a plan is submitted once, whatever the network does" {
  play(() => {
    (id, ann) = (opened(signed_in("admin")), invited("ann"))
    tab = ann.open_tab("/exercises/{id}")
    tab.click(valve("V2"))
    tab.set_network(each(:lost_request(1), :lost_reply(1), :repeat(5s)))
    tab.click("Submit plan")
    wait(45s)
    expect ann.send(Server.attempts.at_exercise(id)).size == 1 and tab.is_visible("ann, attempt 1")
  })
}

test "a plan that's overtaken by an edit isn't marked against the new system" {
  play(() => {
    (admin, ann) = (signed_in("admin"), invited("ann"))
    id = opened(admin)
    tab = ann.open_tab("/exercises/{id}")
    for tag in ["V2", "V3", "V7"] { tab.click(valve(tag)) }
    tab.set_network(:late_request(2s))
    tab.click("Submit plan")
    change_design(admin, id, it => { it.system.valves[6].is_stuck_open = true })
    expect becomes_true(15s, () => tab.has_text(css("body"), "has just changed this exercise"))
    expect ann.send(Server.attempts.at_exercise(id)).is_empty()

    tab.set_network(:ok)
    expect becomes_true(15s, () => ticks(tab) == (["V2", "V3"], []))
    tab.click("Submit plan")
    expect tab.is_visible("This plan passes")
  })
}

test "a closed exercise takes no plans, and still shows the trainee's attempts" {
  play(() => {
    (admin, ann) = (signed_in("admin"), invited("ann"))
    id = opened(admin)
    _ = attempted(ann, id, [2])
    tab = ann.open_tab("/exercises/{id}")
    change_status(admin, id, :closed)
    expect becomes_true(15s, () => not tab.is_visible("Submit plan"))
    expect tab.is_visible("This exercise has been closed, so it takes no more plans.")
    tab.click("Attempt 1")
    expect tab.is_visible("Not safe to start work") and not tab.is_visible("Revise this plan")
  })
}

test "zooming in, or a double click on a valve, submits nothing and ticks nothing" {
  play(() => {
    (id, ann) = (opened(signed_in("admin")), invited("ann"))
    tab = ann.open_tab("/exercises/{id}")
    tab.double_click(valve("V2"))
    expect tab.is_disabled("Zoom out")
    tab.click("Zoom in")
    expect ticks(tab) == ([], []) and ann.send(Server.attempts.at_exercise(id)).is_empty()
    tab.press_in(valve("V3"), "space")
    expect ticks(tab) == (["V3"], [])
  })
}

test "Enter on a valve's or a bleed's checkbox does nothing, and on Submit plan it submits" {
  play(() => {
    (admin, ann) = (signed_in("admin"), invited("ann"))
    id = opened(admin, samples.export_line())
    tab = ann.open_tab("/exercises/{id}")
    boxes = ["V2 A – B", "BL1 B – Vent 1"]
    for box in boxes {
      tab.press_in(box, "space")
      tab.press_in(box, "enter")
      expect not admin.send(Server.authoring.is_attempted(id))
    }

    expect boxes.all(box => tab.is_checked(box))
    tab.press_in("Submit plan", "enter")
    expect ann.send(Server.attempts.at_exercise(id)).map(it => (it.id.number, it.closed, it.bleeds))
      == [(1, [2], [11])]
  })
}

test "no other control in the planner makes an attempt, however Enter or Space is pressed on it" {
  set_time_limit(2m)
  play(() => {
    admin = signed_in("admin")
    id = opened(admin, samples.export_line())
    tab = invited("ann").open_tab("/exercises/{id}")
    key = each("enter", "shift+enter", "ctrl+enter", "space")

    // Tab finds the controls, so this covers any that's added later.
    var pressed = List<Text>()
    tab.focus("Pipe system")
    while not tab.is_focused("Submit plan") {
      pressed.push(tab.name_of(css(":focus")))
      tab.press(key)
      expect not admin.send(Server.authoring.is_attempted(id))
      tab.press("tab")
    }

    expect pressed.has("V2") and pressed.has("BL3 C – Vent 3") and pressed.has(reasoning)
  })
}
