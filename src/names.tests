// Characters that show nothing don't make a name.
import test_tabs
import server/scenarios
import ./main { play }
import ./samples
import ./testing/clients { drafted, saved_design, signed_in }
import ./testing/editor { editing, rename }
import ./testing/screens { junction, problems_listed, valve }

with scenarios, test_tabs

test "with a name or a tag that only looks blank or repeated, a draft is saved but not opened" {
  play(() => {
    (part, field, text, problem) = each(
      (junction("A"), "Name", "\u{200b}", "Give every junction a name."),
      (valve("V1"), "Tag", "\u{200b}", "Give every valve a tag."),
      (valve("V3"), "Tag", "V2\u{200b}", "More than one valve is called V2."),
    )

    admin = signed_in("admin")
    id = drafted(admin)
    tab = editing(admin, id)
    tab.click(part)
    tab.type(field, text)
    expect problems_listed(tab) == [problem]
    tab.click("Save")
    expect saved_design(admin, id) != samples.cooling_water()
    tab.click("Open to trainees")
    expect tab.is_visible("This exercise isn't ready for trainees. {problem}")
  })
}

test "names in any script are fine" {
  play(() => {
    admin = signed_in("admin")
    id = drafted(admin)
    tab = editing(admin, id)
    for (before, after) in [("A", "Pompe à eau"), ("B", "海水")] { rename(tab, before, after) }

    expect tab.is_visible("Ready for trainees")
  })
}
