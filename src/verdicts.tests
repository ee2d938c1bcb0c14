// What each plan for the Export line is told. The answers are the owner's.
import test_tabs { BrowserTab, css }
import server/scenarios { TestClient }
import ./attempts
import ./main { play }
import ./samples
import ./testing/clients { all_bleeds, attempted, bl1, bl2, invited, opened, signed_in }
import ./testing/screens { address_of, losses, needless, pipes, shared, verdict }

with scenarios, test_tabs

data Class { admin: TestClient, ann: TestClient, id: Text }

fn Class.new() -> Class {
  admin = signed_in("admin")
  id = opened(admin, samples.export_line())
  Class { admin, ann: invited("ann"), id }
}

// Returns the attempt's screen, once it has checked the result that was saved.
fn Class.submit(self, closed: List<Int>, bleeds: List<Int>, label: Str) -> BrowserTab {
  attempt = attempted(@ann, @id, closed, bleeds)
  expect @ann.send(Server.attempts.one(attempt)).outcome.label == label
  @ann.open_tab(address_of(attempt))
}

fn marked(tab: BrowserTab) -> List<Text> { tab.texts(css(".drawing .at-fault text")) }

fn junctions(tab: BrowserTab, pressure: Str) -> List<Text> {
  tab.texts(css(".junction:has([aria-label='{pressure}']) .name"))
}

const supplied = "All essential equipment stays supplied."

test "the instructor's plan passes, and so does another" {
  play(() => {
    class = Class()
    tab = class.submit([2, 3, 4, 5], all_bleeds, "Passed")
    expect verdict(tab) == [
      "This plan passes",
      "Export pump is bled, and so is the far side of every valve that blocks it in. {supplied}",
    ]
    expect junctions(tab, "Bled")
      == ["B", "Export pump", "C", "Sampler", "Gauge", "Vent 1", "Vent 2", "Vent 3"]
    expect junctions(tab, "Live") == ["Separator", "A", "D", "Pipeline", "Fuel skid", "Meter"]
    expect marked(tab).is_empty() and losses(tab) == [needless, shared, "Sampler", "Gauge"]

    wider = class.submit([2, 3, 4, 6], all_bleeds, "Passed")
    expect junctions(wider, "Live") == ["Separator", "A", "Pipeline", "Fuel skid"]
    expect junctions(wider, "Bled").has("D")
    expect losses(wider) == [needless, "Meter", shared, "Sampler", "Gauge"]
    expect wider.texts(css(".junction.needless .name")) == ["Meter"]
      and not wider.screen().contains("avoid")
  })
}

test "each block with live pressure behind it is named and marked" {
  play(() => {
    class = Class()
    cases: List<(List<Int>, List<Int>, List<Text>)> = [
      ([3, 4], [bl2], ["V3", "V4"]),
      ([2, 3, 4], [bl1, bl2], ["V4"]),
      ([2, 5], all_bleeds, ["V2", "V5"]),
    ]
    for (closed, bleeds, tags) in cases {
      tab = class.submit(closed, bleeds, "Single barrier")
      expect verdict(tab) == [
        "Single barrier",
        "There's live pressure right behind {tags.join(" and ")}. Valves leak, and one leak would let it into the job. {supplied}",
      ]
      expect marked(tab) == tags
    }
  })
}

fn trapped(places: Str, supply: Str = supplied) -> List<Text> {
  [
    "Not bled",
    "Pressure may be trapped {places}. With no way to a vent, it could escape into the job during the work. {supply}",
  ]
}

test "so is a pump that's shut in, and each block that has a shut-in line behind it" {
  play(() => {
    class = Class()
    tab = class.submit([2, 3, 4, 5], [], "Not bled")
    expect verdict(tab) == trapped("in Export pump, and behind V3 and V4")
    expect marked(tab) == ["V3", "V4", "Export pump"]
    expect junctions(tab, "Shut in") == ["B", "Export pump", "C", "Sampler", "Gauge"]
    expect pipes(tab, " .live:first-child + .shut_in") == [2]
      and pipes(tab, " .shut_in + .shut_in") == [3, 4, 8, 10]
    expect tab.count(css("[data-valve=BL1] .shut_in + .bled")) == 1
    expect tab.texts(css(".legend span"))
      .join(", ")
      .ends_with(
        "Vent, Open valve, Closed valve, Live, Bled, Shut in, Route to the pump, Cause of this result"
      )

    outlet = class.submit([2, 3, 4, 5], [bl1, bl2], "Not bled")
    expect verdict(outlet) == trapped("behind V4") and marked(outlet) == ["V4"]
    gauge = class.submit([2, 3, 4, 5, 10], all_bleeds, "Not bled")
    expect verdict(gauge) == trapped("behind V10") and marked(gauge) == ["V10"]
    sampler = class.submit([2, 3, 4, 5, 8], all_bleeds, "Passed")
    expect junctions(sampler, "Shut in") == ["Sampler"]
  })
}

test "a bleed under pressure is named, even if the pump is live too" {
  play(() => {
    class = Class()
    danger = "would blow a live line out into the air, where people are working. {supplied}"
    tab = class.submit([3, 4, 5], all_bleeds, "Bleed under pressure")
    expect verdict(tab) == ["Bleed under pressure", "Opening BL1 {danger}"]
      and marked(tab) == ["BL1"]

    live = class.submit([2], [bl2], "Pump still live")
    expect verdict(live) == [
      "Not safe to start work",
      "Pressure can still reach Export pump from Pipeline. Opening BL2 {danger}",
    ]
    expect pipes(live, ".traced") == [4, 5, 6] and live.count(css(".drawing .traced")) == 3
  })
}

test "lost supply is named whatever the result, but isn't counted as unsafe" {
  play(() => {
    class = Class()
    lost = "Fuel skid is essential, and would be cut off."
    tab = class.submit([1, 3, 4, 5], all_bleeds, "Essential supply lost")
    expect verdict(tab)[1].ends_with(lost)
      and losses(tab) == [needless, "Fuel skid (essential)", shared, "Sampler", "Gauge"]
    expect verdict(class.submit([1, 3, 4, 5], [], "Not bled"))
      == trapped("in Export pump, and behind V3 and V4", supply: lost)
    expect class.admin.open_tab("/exercises/{class.id}").texts(css(".stats dd"))
      == ["1", "0", "0", "1 of 2"]
  })
}

test "the new results are counted, listed and filtered" {
  play(() => {
    class = Class()
    _ = class.submit([3, 4, 5], all_bleeds, "Bleed under pressure")
    _ = class.submit([3, 4], [], "Single barrier")
    _ = class.submit([2, 3, 4, 5], [], "Not bled")
    tab = class.admin.open_tab("/class")
    expect tab.is_visible("Not bled · try 3")
    tab.visit("/exercises/{class.id}")
    expect tab.is_visible("3 of 3")
    expect tab.texts(css(".attempts .badge.danger"))
      == ["Not bled", "Single barrier", "Bleed under pressure"]
    tab.click("Filter by Result")
    expect ["Bleed under pressure", "Not bled"].all(
      label => tab.count(css("[aria-label='{label}']")) == 1
    )
    tab.click(css("[aria-label='Single barrier']"))
    expect tab.texts(css(".attempts .badge")) == ["Single barrier"]
  })
}
