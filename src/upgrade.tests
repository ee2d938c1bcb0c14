// The server and the page start on data that earlier releases saved.
import test_tabs { BrowserTab, css }
import server/scenarios { TestClient, anonymous, checkpoint, start }
import ../share/system { Junction, Spot }
import ./attempts
import ./main { play, play_on }
import ./progress
import ./reset
import ./samples
import ./testing/clients {
  attempted, change_design, drafted, opened, restart, saved_design, signed_in, signed_in_by_link,
}
import ./testing/editor { questions, reload }
import ./testing/screens { address_of, card_titles, junction, losses, needless, pipes }

with scenarios, test_tabs

// Starts the server on a store's three files, and gives the scene its admin and its trainee, Ann.
fn play_on_store(first: [u8], second: [u8], end: [u8], scene: fn(TestClient, TestClient)) {
  play_on([("data/state.0", first), ("data/state.1", second), ("data/state.end", end)], () => {
    scene(with_new_password("admin"), with_new_password("ann"))
  })
}

// A scene's fast hashes don't match a password that a real server saved.
fn with_new_password(name: Str) -> TestClient {
  since = checkpoint()
  anonymous().send(Server.reset.send_link("{name}@example.com"))
  signed_in_by_link(name, since)
}

// Before double block and bleed, the admin added the samples and opened two, and Ann made three
// attempts.
const single_block_0: [u8] = embed "../test/before_bleeds/state.0"
const single_block_1: [u8] = embed "../test/before_bleeds/state.1"
const single_block_end: [u8] = embed "../test/before_bleeds/state.end"

test "earlier exercises are single block, their attempts are as they were, and the Export line can be added" {
  play_on_store(single_block_0, single_block_1, single_block_end, (admin, ann) => {
    expect admin.send(Server.progress.cards()).map(it => it.exercise.design) == samples.all()[..3]
    expect admin.send(Server.progress.cards()).map(it => it.exercise.number)
      == [some(1), some(2), none]
    made = ann.send(Server.attempts.history(none)).attempts.reversed()
    expect made.map(it => it.outcome.label)
      == ["Pump still live", "Essential supply lost", "Passed"]

    tab = ann.open_tab(address_of(made[0].id))
    expect tab.is_visible("Not safe to start work") and pipes(tab, ".traced") == [1, 3, 5, 6]
    tab.visit(address_of(made[1].id))
    expect losses(tab) == [needless, "Generator cooler (essential)", "Deck wash"]
    tab.visit(address_of(made[2].id))
    expect tab.is_visible("This plan passes") and tab.is_visible("Good.")
    expect losses(tab) == [needless, "Deck shower", "Cut off unavoidably", "Hose reel"]
    expect tab.texts(css(".plan-summary :is(h3, li)")) == ["Valves closed", "V6", "V8", "V12"]
    expect tab.count(css(".pressure-mark, .bled, .shut_in")) == 0
    expect attempted(ann, made[0].id.exercise, [2, 3]).number == 3

    desk = admin.open_tab("/")
    desk.click("Add samples")
    expect desk.texts(css(".exercise-card h2"))[3..] == ["Export line"]
    expect desk.texts(css(".standard"))
      == ["Single block", "Single block", "Single block", "Double block and bleed"]
  })
}

// Before there were numbers, the admin made Alpha, Bravo and Charlie, and opened them in the
// reverse order. Ann attempted Alpha, and the admin commented and closed it.
const unnumbered_0: [u8] = embed "../test/before_numbers/state.0"
const unnumbered_1: [u8] = embed "../test/before_numbers/state.1"
const unnumbered_end: [u8] = embed "../test/before_numbers/state.end"

test "earlier exercises are numbered oldest first, and their attempts and comments stay" {
  play_on_store(unnumbered_0, unnumbered_1, unnumbered_end, (admin, ann) => {
    earlier: List<Text> = ["1. Alpha", "2. Bravo", "3. Charlie"]
    expect card_titles(admin) == earlier and card_titles(ann) == earlier

    made = ann.send(Server.attempts.history(none)).attempts
    expect made.map(it => it.outcome.label) == ["Essential supply lost"]
    tab = ann.open_tab(address_of(made[0].id))
    expect tab.is_visible("Isolated, but essential supply is lost")
      and tab.is_visible("Mind the cooler.")

    _ = opened(admin)
    restart()
    expect card_titles(ann) == earlier + ["4. Cooling water booster"]
  })
}

// While invisible characters still counted, the admin opened the Cooling water booster with V3
// tagged as V2 and a zero-width space. Ann closed both of those, and passed.
const invisible_0: [u8] = embed "../test/before_invisible/state.0"
const invisible_1: [u8] = embed "../test/before_invisible/state.1"
const invisible_end: [u8] = embed "../test/before_invisible/state.end"

test "an earlier exercise whose tags look the same can be tried, closed, reopened and attempted" {
  play_on_store(invisible_0, invisible_1, invisible_end, (admin, ann) => {
    first = copy ann.send(Server.attempts.history(none)).attempts[0].id
    tab = ann.open_tab(address_of(first))
    expect tab.is_visible("This plan passes") and tab.is_visible("Both sides.")
    expect tab.texts(css(".plan-summary li")) == ["V2", "V2\u{200b}"]

    desk = admin.open_tab("/exercises/{first.exercise}")
    desk.click("Try a plan")
    desk.click("Show a solution")
    expect desk.is_visible("This plan passes")
    desk.click("Close exercise")
    desk.click("Open to trainees")

    tab.visit("/exercises/{first.exercise}")
    tab.click("V2 A – Booster pump")
    tab.click("Submit plan")
    expect tab.is_visible("ann, attempt 2") and tab.is_visible("Not safe to start work")
  })
}

// ## Unsaved work that browsers stored

const earlier_key = "stet-draft/ababc4c4-435e-4dd1-81de-7508b7876b0a"

// Returns a draft of the Cooling water booster, and a tab whose browser has that work on it.
fn with_earlier_draft(instructor: TestClient, draft: Str) -> (Text, BrowserTab) {
  id = drafted(instructor)
  tab = instructor.open_tab("/")
  tab.store(:unsent, earlier_key, draft.trim().replace("EXERCISE", id))
  (id, tab)
}

// Before the editor kept its work whole, the admin renamed A to Inlet, added and joined Galley, and
// rewrote the brief.
const changes_only: Str = embed "../test/before_merging/draft.json"

const not_back = "That work is from before the app was updated, and none of it has been put back."

test "unsaved work from an earlier release is back, and doesn't remove a colleague's part unasked" {
  play(() => {
    admin = signed_in("admin")
    (id, tab) = with_earlier_draft(admin, changes_only)
    is_overtaken = each(false, true)
    spare = Junction { id: 100, name: "Spare", kind: :plain, spot: Spot { column: 9, row: 6 } }
    if is_overtaken {
      change_design(admin, id, it => it.system.junctions.push(spare))
    }

    tab.visit("/exercises/{id}/edit")
    expect tab.count(junction("Galley")) == 1 and not tab.is_visible(not_back)
    expect not tab.stored_keys(:unsent).has(earlier_key)
    reload(tab)
    if is_overtaken {
      expect tab.is_visible("Your unsaved work doesn't have junction Spare.")
      tab.click("Use theirs")
    }

    tab.click("Save")
    design = saved_design(admin, id)
    expect design.brief == "New brief" and design.system.valves.size == 8
    expect design.system.junctions[1].name == "Inlet"
    expect design.system.junctions[7..].map(it => it.name).join(" ")
      == if is_overtaken { "Spare Galley" } else { "Galley" }
  })
}

test "if such work can't be put back, the editor says so" {
  play(() => {
    admin = signed_in("admin")
    (id, tab) = with_earlier_draft(admin, changes_only)
    change_design(admin, id, it => it.system.junctions.retain(other => other.name != "A"))
    tab.visit("/exercises/{id}/edit")
    expect tab.is_visible(not_back) and tab.is_visible("New brief")
  })
}

// The admin renamed A to Inlet, chose double block and bleed, and put V2 and V7 in the answer. Then
// a save came in that renamed A to Suction and made V7 stick.
const whole_work: Str = embed "../test/before_tidying/draft.json"

test "work that was stored whole is back, with its question, its dropped tick and its news" {
  play(() => {
    admin = signed_in("admin")
    (id, tab) = with_earlier_draft(admin, whole_work)
    change_design(admin, id, it => {
      it.system.junctions[1].name = "Suction"
      it.system.valves[6].is_stuck_open = true
    })

    tab.visit("/exercises/{id}/edit")
    expect questions(tab) == [
      "Someone has changed the name of junction A (your “Inlet”) to “Suction”, and you had changed that too.",
    ]
    expect tab.has_text(css(".dropped"), "V7 can't be in the answer.")
    tab.click("Keep mine")
    tab.click("Save")
    expect tab.has_text(css(".form-error"), "Please check it and try again.")
    tab.click(css(".dropped button"))
    tab.click("Save")
    design = saved_design(admin, id)
    expect design.system.junctions[1].name == "Inlet" and design.system.valves[6].is_stuck_open
    expect design.standard == :double_block and design.answer.closed == [2]
  })
}
