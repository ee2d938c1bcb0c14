// An instructor's unsaved work, and what their colleagues save meanwhile.
import test_tabs { BrowserTab, css }
import server/scenarios { TestClient, becomes_true, wait }
import ../share/system { Design }
import ./account { joined }
import ./attempts { all_bleeds, attempted }
import ./authoring { opened, version_of }
import ./editor { join, junction, place, saved }
import ./main { play }
import ./people { invited }
import ./planning { valve }
import ./results { address_of }
import ./samples
import ./verdicts { losses, needless, shared }
import ./progress

with scenarios, test_tabs

fn instructors() -> (TestClient, TestClient) {
  (invited("ines", :instructor).0, invited("omar", :instructor).0)
}

// The tab agrees whenever it's asked about leaving.
fn editing(instructor: TestClient, id: Str) -> BrowserTab {
  tab = instructor.open_tab("/exercises/{id}/edit")
  tab.set_allowed(:dialogs, true)
  tab
}

fn rename(tab: BrowserTab, before: Str, after: Str) {
  tab.click("Select")
  tab.click(junction(before))
  tab.type("Name", after)
}

fn add_galley(tab: BrowserTab, row: Int, source: Str) {
  place(tab, "Equipment", 1, row, "Galley")
  join(tab, "Galley", source)
  tab.type("Tag", "G1")
}

// After a colleague's change, the first press only points that out.
fn save(tab: BrowserTab) {
  tab.click("Save")
  if tab.address().ends_with("/edit") { tab.click("Save") }
  expect not tab.address().ends_with("/edit")
}

fn names(design: Design) -> List<Text> { design.system.junctions.map(it => it.name) }
fn tags(design: Design) -> List<Text> { design.system.valves.map(it => it.tag) }

test "coming back to unsaved work leaves a colleague's new valve in the answer" {
  play(() => {
    (ines, omar) = instructors()
    id = opened(ines, samples.export_line())
    hers = editing(ines, id)
    add_galley(hers, 3, "Separator")
    hers.click("Class")

    his = editing(omar, id)
    place(his, "Equipment", 7, 1, "Pig trap")
    join(his, "Pig trap", "D")
    his.type("Tag", "V11")
    his.click("Answer")
    his.click(valve("V11"))
    save(his)

    hers.visit("/exercises/{id}/edit")
    rename(hers, "Galley", "Mess")
    save(hers)
    design = saved(ines, id)
    expect names(design)[14..].sorted() == ["Mess", "Pig trap"]
    expect tags(design)[13..].sorted() == ["G1", "V11"]
    expect design.answer.closed.filter_map(it => design.system.valve(it)?.tag)
      == ["V2", "V3", "V4", "V5", "V11"]
    expect design.answer.bleeds == all_bleeds

    ann = joined("ann")
    marked = ann.open_tab(address_of(attempted(ann, id, design.answer.closed, all_bleeds)))
    expect marked.is_visible("This plan passes")
    expect losses(marked) == [needless, shared, "Sampler", "Gauge", "Pig trap"]
  })
}

test "after coming back to unsaved work, Undo leaves a colleague's new parts alone" {
  play(() => {
    (ines, omar) = instructors()
    id = ines.send(Server.authoring.create(samples.cooling_water()))
    hers = editing(ines, id)
    add_galley(hers, 1, "Cooling header")
    hers.click("Class")

    his = editing(omar, id)
    place(his, "Essential", 6, 1, "Deluge")
    join(his, "Deluge", "B")
    his.type("Tag", "D1")
    save(his)

    hers.visit("/exercises/{id}/edit")
    rename(hers, "Deck wash", "Wash")
    hers.click("Save")
    hers.click("Undo")
    save(hers)
    expect names(saved(ines, id))[6..].sorted() == ["Deck wash", "Deluge", "Galley"]
    expect tags(saved(ines, id))[7..].sorted() == ["D1", "G1"]
  })
}

fn questions(tab: BrowserTab) -> List<Text> { tab.texts(css(".question span")) }

test "if a colleague removes a junction that was changed, the rest of the work is back" {
  play(() => {
    (ines, omar) = instructors()
    id = ines.send(Server.authoring.create(samples.cooling_water()))
    hers = editing(ines, id)
    is_renamed = each(true, false)
    brief = if is_renamed { "New brief" } else { samples.cooling_water().brief }
    if is_renamed {
      rename(hers, "A", "Inlet")
      hers.type("Brief", brief)
    } else {
      hers.click(junction("A"))
      hers.click("Move down")
    }

    add_galley(hers, 1, "Cooling header")
    hers.click("Class")

    his = editing(omar, id)
    his.click(junction("A"))
    his.click("Remove")
    save(his)

    hers.visit("/exercises/{id}/edit")
    expect hers.count(junction("Galley")) == 1 and hers.count(valve("G1")) == 1
    expect hers.value("Brief") == brief
    called = if is_renamed { "A (now Inlet)" } else { "A" }
    expect questions(hers) == ["Someone has removed junction {called}, which you had changed."]
    hers.click("Use theirs")
    save(hers)
    design = saved(ines, id)
    expect names(design)
      == ["Cooling header", "Booster pump", "B", "Generator cooler", "C", "Deck wash", "Galley"]
    expect tags(design) == ["V3", "V4", "V6", "V7", "G1"] and design.brief == brief
  })
}

const no_such_exercise = "There's no such exercise. It may have been deleted."

test "once a colleague has deleted the exercise, the work outlasts a reload" {
  play(() => {
    (ines, omar) = instructors()
    sample = samples.cooling_water()
    id = ines.send(Server.authoring.create(sample))
    hers = editing(ines, id)
    add_galley(hers, 1, "Cooling header")
    hers.type("Brief", "New brief")
    omar.send(Server.authoring.delete(version_of(omar, id)))
    expect becomes_true(15s, () => hers.is_visible("Save as a new draft"))

    hers.reload()
    expect not hers.is_visible(no_such_exercise)
    hers.click("Save as a new draft")
    design = only_design(ines)
    expect design.title == sample.title and design.brief == "New brief"
    expect design.system.junctions[..7] == sample.system.junctions
      and names(design)[7..] == ["Galley"]
    expect design.system.valves[..7] == sample.system.valves and tags(design)[7..] == ["G1"]

    hers.visit("/exercises/{id}/edit")
    expect hers.is_visible(no_such_exercise) and editing(omar, id).is_visible(no_such_exercise)
  })
}

fn only_design(instructor: TestClient) -> Design {
  cards = instructor.send(Server.progress.cards())
  expect cards.size == 1
  copy cards[0].exercise.design
}
