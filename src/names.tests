// Characters that show nothing don't make a name.
import test_tabs { css }
import server/scenarios
import ./account { signed_in }
import ./editor { junction, saved }
import ./main { play }
import ./planning { valve }
import ./samples
import ./authoring

with scenarios, test_tabs

test "with a name or a tag that only looks blank or repeated, a draft is saved but not opened" {
  play(() => {
    (part, field, text, problem) = each(
      (junction("A"), "Name", "\u{200b}", "Give every junction a name."),
      (valve("V1"), "Tag", "\u{200b}", "Give every valve a tag."),
      (valve("V3"), "Tag", "V2\u{200b}", "More than one valve is called V2."),
    )

    admin = signed_in("admin")
    id = admin.send(Server.authoring.create(samples.cooling_water()))
    tab = admin.open_tab("/exercises/{id}/edit")
    tab.click(part)
    tab.type(field, text)
    expect tab.texts(css(".problems li")) == [problem]
    tab.click("Save")
    expect saved(admin, id) != samples.cooling_water()
    tab.click("Open to trainees")
    expect tab.is_visible("This exercise isn't ready for trainees. {problem}")
  })
}

test "names in any script are fine" {
  play(() => {
    admin = signed_in("admin")
    id = admin.send(Server.authoring.create(samples.cooling_water()))
    tab = admin.open_tab("/exercises/{id}/edit")
    for (before, after) in [("A", "Pompe à eau"), ("B", "海水")] {
      tab.click(junction(before))
      tab.type("Name", after)
    }

    expect tab.is_visible("Ready for trainees")
  })
}
