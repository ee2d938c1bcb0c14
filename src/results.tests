// The screen that shows a marked attempt. Each answer here was worked out by hand from the sample.
import test_tabs { BrowserTab, css }
import server/scenarios
import ../share/sketches { every_route, mesh, mesh_with_far_tank, sketch, valves_along }
import ../share/system { Design, Spot }
import ./attempts { AttemptId }
import ./main { play }
import ./samples
import ./testing/clients { attempted, invited, opened, signed_in }
import ./testing/screens { address_of, pipes, valve }

with scenarios, test_tabs

fn result_of(design: Design, closed: List<Int>) -> BrowserTab {
  ann = invited("ann")
  ann.open_tab(address_of(attempted(ann, opened(signed_in("admin"), design), closed)))
}

test "closing only the suction valve shows the route round through the bypass" {
  play(() => {
    tab = result_of(samples.cooling_water(), [2])
    expect tab.is_visible("Not safe to start work")
    expect tab.texts(css(".verdict p")) == [
      "Pressure can still reach Booster pump from Cooling header. All essential equipment stays supplied.",
    ]
    expect tab.texts(css(".routes li"))
      == ["Cooling header → V1 → A → V5 → C → V6 → B → V3 → Booster pump"]
    expect pipes(tab, ".traced") == [1, 3, 5, 6]
    expect pipes(tab, ".backward") == [3, 5] and pipes(tab, ".forward") == [1, 6]
    expect tab.texts(css(".valve.closed .tag")) == ["V2"]
      and tab.texts(css(".plan-summary li")) == ["V2"]
  })
}

test "each pipe is drawn from one of its junctions, through its valve, to the other" {
  play(() => {
    tab = result_of(samples.cooling_water(), [5, 7])
    expect tab.attribute(css(".drawing .kind-source"), "transform") == "translate(0 130)"
    expect tab.attribute(css(".drawing .kind-equipment"), "transform") == "translate(390 390)"
    expect tab.count(css(".valve.closed[transform='translate(260 260)']", text: "V5")) == 1
    expect tab.count(css(".valve.closed[transform='translate(390 325)']", text: "V7")) == 1
    expect course(tab, "V5") == ["390,260 260,260", "260,260 130,260 130,130"]
    expect course(tab, "V7") == ["390,260 390,260 390,325", "390,325 390,390"]
  })
}

fn course(tab: BrowserTab, tag: Str) -> List<Text> {
  ["first", "last"].map(
    half => tab.attribute(css("[data-valve={tag}] .pipe:{half}-child .bore"), "points") else ""
  )
}

test "each route is listed, shortest first, and can be traced alone" {
  play(() => {
    tab = result_of(samples.firewater(), [2, 12])
    expect tab.is_visible("2 open routes to the pump")
    expect tab.texts(css(".routes li")).sorted() == [
      "Header tank → V4 → C → V9 → E → V8 → Jockey pump",
      "Seawater lift → V1 → A → V6 → D → V7 → Jockey pump",
    ]
    expect pipes(tab, ".traced") == [1, 4, 6, 7, 8, 9]
    tab.click("Header tank → V4 → C → V9 → E → V8 → Jockey pump")
    expect pipes(tab, ".traced") == [4, 8, 9]
  })
}

test "a route that's too long to be listed is still traced, and its source is named" {
  play(() => {
    tab = result_of(Design { title: "Mesh", system: mesh_with_far_tank() }, [])
    expect tab.count(css(".drawing .traced")) == 31 and not pipes(tab, ".traced").has(31)
    expect tab.texts(css(".verdict p")) == ["Pressure can still reach Pump from Well and Tank."]
    expect tab.is_visible("The 12 shortest of the open routes")
    expect tab.texts(css(".routes li")).map(it => it.split_text("→ V").list().size - 1) == [6; 12]
    expect pipes(tab, ":is(.forward, .backward)").map(it => "V{it}").sorted()
      == Set.of(tab.texts(css(".routes b"))).keys().sorted()

    tab.click(css(".routes li:first-child button"))
    expect pipes(tab, ".traced").map(it => "V{it}").sorted()
      == tab.texts(css(".routes li:first-child b")).sorted()
  })
}

test "a source that's under pressure, but has no open route, isn't traced or named" {
  play(() => {
    tab = result_of(Design { title: "Mesh", system: mesh_with_far_tank() }, [11, 23])
    expect pipes(tab, ".traced") == [24, 25, 26, 27, 28, 29, 30]
    expect tab.texts(css(".verdict p")) == ["Pressure can still reach Pump from Tank."]
    expect tab.count(css(".routes li")) == 1
  })
}

test "a loop, and the pipe from a source behind another, are only shown as under pressure" {
  var system = sketch("T-S S-A A-P A-B B-C C-D D-A")
  places = [
    ("North", 1, 0), ("South", 1, 1), ("Tee", 1, 2), ("Pump", 0, 2),
    ("B", 2, 2), ("C", 2, 3), ("D", 1, 3),
  ]

  for i, (name, column, row) in places {
    system.junctions[i].name = name
    system.junctions[i].spot = Spot { column, row }
  }

  play(() => {
    tab = result_of(Design { title: "Loop", system }, [])
    expect pipes(tab, ".traced") == [2, 3]
    expect pipes(tab, ":not(.traced) .live + .live") == [1, 4, 5, 6, 7]
    expect tab.texts(css(".verdict p")) == ["Pressure can still reach Pump from South."]
  })
}

test "every pipe of a square of 7 by 7 is traced" {
  play(() => {
    tab = result_of(Design { title: "Square", system: mesh(7, 7) }, [])
    expect tab.count(css(".drawing .traced")) == 84
  })
}

type MeshJunction = Int where 0 <= it < 15
type MeshValve = Int where 0 <= it <= 31
type FewJunctions = List<MeshJunction> where it.size <= 3
type FewValves = List<MeshValve> where it.size <= 8

test "an attempt and a trial show the pipes and the sources of every open route, and no others" (
  more_sources: FewJunctions,
  ticked: FewValves,
) {
  set_time_limit(5m)
  var system = mesh_with_far_tank()
  for id in more_sources { system.junctions[id].kind = :source }
  closed = Set.of(ticked.map(id => Int(id))).keys()
  routes = every_route(system, closed, 15)
  sources = system.junctions.filter(it => routes.any(route => route[0] == it.id))
  play(() => {
    (admin, ann) = (signed_in("admin"), invited("ann"))
    id = opened(admin, Design { title: "Mesh", system })
    trial = admin.open_tab("/exercises/{id}")
    for number in closed { trial.click(valve("V{number}")) }
    marked = ann.open_tab(address_of(attempted(ann, id, closed)))
    for tab in [trial, marked] {
      expect pipes(tab, ".traced") == valves_along(system, routes).map(it => it.id)
      words = tab.texts(css(".verdict p"))[0].replace(",", "").replace(".", "").split(' ').list()
      expect words.filter(word => word != "Pump" and system.junctions.any(it => it.name == word))
        == sources.map(it => it.name[..])
    }
  })
}

test "a plan can pass and still cut equipment off, needlessly or not" {
  play(() => {
    tab = result_of(samples.firewater(), [6, 8, 12])
    expect tab.is_visible("This plan passes") and tab.count(css(".routes")) == 0
    expect tab.texts(css(".needless-losses li")) == ["Deck shower"]
    expect tab.texts(css(".unavoidable-losses li")) == ["Hose reel"]
    expect tab.texts(css(".junction.needless .name")) == ["Deck shower"]
    expect tab.texts(css(".junction.dead .name")) == ["D", "Jockey pump", "Hose reel", "F"]
    expect pipes(tab, " .dead:first-child") == [7, 8, 10, 11, 12, 14]
    expect pipes(tab, " .dead:last-child") == [6, 7, 10, 11, 14]
  })
}

test "shutting off the sources isolates the pump, and names the essential equipment that's lost" {
  play(() => {
    tab = result_of(samples.firewater(), [1, 4])
    expect tab.is_visible("Isolated, but essential supply is lost")
    expect tab.has_text(css(".verdict"), "No open route reaches Jockey pump.")
    expect tab.has_text(
      css(".verdict"),
      "Wellbay deluge and Helideck foam are essential, and would be cut off.",
    )
    expect tab.texts(css(".needless-losses li"))
      == ["Wellbay deluge (essential)", "Helideck foam (essential)", "Deck shower"]
  })
}

test "another trainee who has the link is told no more than if there were no such attempt" {
  play(() => {
    id = attempted(invited("ann"), opened(signed_in("admin")), [2])
    address = address_of(AttemptId { ..id, number: each(1, 2) })
    expect invited("bo").open_tab(address).texts(css("h1"))
      == ["There's no such attempt, or it isn't yours."]
  })
}
