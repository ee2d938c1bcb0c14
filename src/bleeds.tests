// A trainee plans double block and bleed on the page, with the Export line.
import test_tabs { css }
import server/scenarios { becomes_true }
import ./main { play }
import ./samples
import ./testing/clients { all_bleeds, attempted, bl2, change_design, invited, opened, signed_in }
import ./testing/screens { bleed, ticks, valve }

with scenarios, test_tabs

test "bleeds start closed, and are ticked on the drawing or in a list of their own" {
  play(() => {
    ann = invited("ann")
    id = opened(signed_in("admin"), samples.export_line())
    tab = ann.open_tab("/exercises/{id}")
    expect tab.texts(css(".valve.closed .tag")) == ["BL1", "BL2", "BL3"]
    expect tab.count(css(".valves-to-close input")) == 10
    expect tab.texts(css(".bleeds-to-open label"))
      == ["BL1 B – Vent 1", "BL2 Export pump – Vent 2", "BL3 C – Vent 3"]
    for target in [valve("V3"), bleed("BL3"), "BL1 B – Vent 1", bleed("BL2"), bleed("BL1")] {
      tab.click(target)
    }

    expect ticks(tab) == (["V3"], ["BL2", "BL3"])
      and tab.texts(css(".tick-count")) == ["1 ticked", "2 ticked"]
    expect tab.count(css(".drawing :is(.live, .bled, .shut_in), .verdict")) == 0

    tab.reload()
    expect ticks(tab) == (["V3"], ["BL2", "BL3"])
    tab.click("Clear")
    tab.click(valve("V4"))
    tab.click("Submit plan")
    expect tab.texts(css(".plan-summary :is(h3, li)"))
      == ["Valves closed", "V4", "Bleeds opened", "BL2", "BL3"]
    expect tab.texts(css(".valve.closed .tag")) == ["V4", "BL1"]
    tab.click("1. Export line")
    expect ticks(tab) == ([], [])
  })
}

test "a revision starts with the attempt's valves and bleeds ticked" {
  play(() => {
    (id, ann) = (opened(signed_in("admin"), samples.export_line()), invited("ann"))
    _ = attempted(ann, id, [2, 3, 4, 6], all_bleeds)
    tab = ann.open_tab("/exercises/{id}")
    tab.click("Attempt 1")
    tab.click("Revise this plan")
    expect ticks(tab) == (["V2", "V3", "V4", "V6"], ["BL1", "BL2", "BL3"])
    tab.click("Clear bleeds")
    expect ticks(tab) == (["V2", "V3", "V4", "V6"], [])
  })
}

test "a tick is dropped, and not reversed, when its valve becomes or stops being a bleed" {
  play(() => {
    admin = signed_in("admin")
    id = opened(admin, samples.export_line())
    tab = invited("ann").open_tab("/exercises/{id}")
    for target in [valve("V2"), valve("V8"), bleed("BL1"), bleed("BL2")] { tab.click(target) }

    // Sampler and Vent 1 change places.
    change_design(admin, id, it => {
      it.system.junctions[8].kind = :vent
      it.system.junctions[11].kind = :equipment
      it.answer.bleeds.push(8)
    })

    expect becomes_true(15s, () => tab.count(bleed("V8")) == 1)
    expect ticks(tab) == (["V2"], ["BL2"])
  })
}

test "the card, the screen and the attempts say which standard an exercise has" {
  play(() => {
    (admin, ann) = (signed_in("admin"), invited("ann"))
    _ = attempted(ann, opened(admin), [2, 3])
    _ = attempted(ann, opened(admin, samples.export_line()), [3, 4], [bl2])
    tab = each(copy admin, copy ann).open_tab("/")
    expect tab.texts(css(".standard")) == ["Single block", "Double block and bleed"]
    for (title, standard) in [
      ("1. Cooling water booster", "Single block"),
      ("2. Export line", "Double block and bleed"),
    ] {
      tab.visit("/")
      tab.click(title)
      expect tab.texts(css(".standard")) == [standard]
      tab.click(css(".row-link"))
      expect tab.texts(css(".standard")) == [standard]
    }

    history = ann.open_tab("/attempts")
    expect history.texts(css("th"))[2..6]
      == ["Standard", "Result", "Valves closed", "Bleeds opened"]
    expect history.texts(css("td:is(:nth-child(3), :nth-child(4), :nth-child(5), :nth-child(6))"))
      == [
        "Double block and bleed", "Single barrier", "2", "1",
        "Single block", "Passed", "2", "",
      ]
  })
}
