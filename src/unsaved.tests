// An instructor's unsaved work stays until it's saved. colleagues.tests has two instructors.
import test_tabs { css }
import server/scenarios { becomes_true, wait }
import ../share/system { Design }
import ./main { play }
import ./samples
import ./testing/clients {
  change_design, drafted, instructors, invited, opened, saved_design, signed_in,
}
import ./testing/editor { Absence, away, editing, place, reload, rename }
import ./testing/screens { junction }

with scenarios, test_tabs

test "unsaved work is asked about, outlasts a reload, and Cancel throws it away" {
  play(() => {
    admin = signed_in("admin")
    id = opened(admin)
    tab = editing(admin, id)
    place(tab, "Equipment", 1, 1, "Galley")
    tab.click("Class")
    expect tab.address() == "/exercises/{id}/edit"
    reload(tab)
    expect tab.count(junction("Galley")) == 1
    tab.click("Save")
    expect tab.has_text(css("body"), "can't be saved like this. Join Galley to a pressure source.")
    tab.click("Cancel")
    tab.click("Edit")
    expect tab.count(junction("Galley")) == 0 and saved_design(admin, id) == samples.cooling_water()
  })
}

test "a step that's taken during a slow save is kept as unsaved work" {
  play(() => {
    ines = invited("ines", :instructor)
    id = drafted(ines)
    tab = editing(ines, id)
    rename(tab, "A", "Inlet")
    tab.set_network(:late_reply(1s))
    tab.click("Save")
    rename(tab, "B", "Outlet")
    wait(5s)
    expect saved_design(ines, id).system.junctions[1..4].map(it => it.name)
      == ["Inlet", "Booster pump", "B"]
    tab.click("Edit")
    expect tab.count(junction("Inlet")) == 1 and tab.count(junction("Outlet")) == 1

    // Her own save isn't pointed out as a colleague's would be.
    tab.click("Save")
    expect saved_design(ines, id).system.junctions[3].name == "Outlet"
  })
}

test "a title or a brief that doesn't fit is kept, but isn't saved" {
  play(() => {
    ines = invited("ines", :instructor)
    design = Design { title: "Line", brief: "x".repeat(2_000) }
    id = drafted(ines, design)
    tab = editing(ines, id)
    tab.type("Title", " ")
    tab.press_in("Brief", "y")
    reload(tab)
    tab.click("Save")
    expect tab.texts(css(".field-error"))
      == ["Enter a title of up to 80 characters.", "Keep the brief to 2,000 characters."]
    expect saved_design(ines, id) == design
  })
}

test "if what the browser stored can't be read, she isn't told that it's back" {
  play(() => {
    ines = invited("ines", :instructor)
    id = drafted(ines)
    tab = editing(ines, id)
    tab.type("Title", "Hers")
    _ = away(ines, tab, :leaves, () => {
      key = copy tab.stored_keys(:unsent)[0]
      tab.store(:unsent, key, (tab.stored(:unsent, key) else never).replace("mine", "mime"))
    })

    expect tab.is_visible("Your unsaved work couldn't be read, so none of it has been put back.")
  })
}

type Setback = stopped_for_news | refused | lost_request

test "work that a press of Save didn't save is back after she's been away" {
  set_time_limit(2m)
  play(() => {
    (ines, omar) = instructors()
    id = opened(ines)
    first = editing(ines, id)
    place(first, "Equipment", 1, 1, "Galley")
    match each(Setback.all) {
      :stopped_for_news => change_design(omar, id, it => { it.brief = "His" })
      :refused => {}  // Galley isn't joined to anything.
      :lost_request => first.set_network(:lost_request(100))
    }

    wait(3s)
    first.click("Save")
    tab = away(ines, first, each(Absence.reloads, Absence.closes_the_tab), () => {})
    tab.set_network(:ok)
    expect becomes_true(1m, () => tab.count(junction("Galley")) == 1)
  })
}

test "a brief is saved just as it was typed, and then nothing is left unsaved" {
  play(() => {
    ines = invited("ines", :instructor)
    id = drafted(ines)
    tab = editing(ines, id)
    tab.type("Brief", " One\n\n“Two” \"\\ ")
    tab.click("Save")
    expect saved_design(ines, id).brief == " One\n\n“Two” \"\\ "
      and tab.stored_keys(:unsent).is_empty()
  })
}
