// Invented exercises that an instructor can start from, easiest first.
import ../share/plans { Plan }
import ../share/system { Column, Design, Junction, Kind, Name, Row, Spot, System, Valve }

pub fn all() -> List<Design> { [cooling_water(), firewater(), diesel(), export_line()] }

pub fn cooling_water() -> Design {
  var system = System {}
  header = add(edit system, "Cooling header", :source, 0, 1)
  a = add(edit system, "A", :plain, 1, 1)
  pump = add(edit system, "Booster pump", :pump, 3, 1)
  b = add(edit system, "B", :plain, 5, 1)
  cooler = add(edit system, "Generator cooler", :essential, 6, 1)
  c = add(edit system, "C", :plain, 3, 2)
  wash = add(edit system, "Deck wash", :equipment, 3, 3)
  join(edit system, [(header, a), (a, pump), (pump, b), (b, cooler), (c, a), (c, b), (c, wash)])

  Design {
    title: "Cooling water booster",
    brief: "The booster pump's seal is leaking and has to be replaced. The main generator is on load, so its cooler needs water throughout the job.",
    system,
  }
}

pub fn firewater() -> Design {
  var system = System {}
  lift = add(edit system, "Seawater lift", :source, 0, 1)
  a = add(edit system, "A", :plain, 2, 1)
  b = add(edit system, "B", :plain, 4, 1)
  c = add(edit system, "C", :plain, 6, 1)
  tank = add(edit system, "Header tank", :source, 7, 1)
  deluge = add(edit system, "Wellbay deluge", :essential, 4, 0)
  d = add(edit system, "D", :plain, 2, 2)
  pump = add(edit system, "Jockey pump", :pump, 4, 2)
  e = add(edit system, "E", :plain, 6, 2)
  reel = add(edit system, "Hose reel", :equipment, 0, 2)
  f = add(edit system, "F", :plain, 2, 3)
  foam = add(edit system, "Helideck foam", :essential, 4, 3)
  shower = add(edit system, "Deck shower", :equipment, 0, 3)
  join(edit system, [(lift, a), (a, b), (b, c), (c, tank), (b, deluge), (a, d)])
  join(edit system, [(d, pump)], is_stuck_open: true)
  join(edit system, [(pump, e), (e, c), (d, reel), (d, f), (f, foam), (foam, e), (f, shower)])

  Design {
    title: "Firewater ring main",
    brief: "The jockey pump is due for a new impeller, but its suction valve, V7, has seized open. Drilling goes on and a flight is expected, so the deluge and the helideck foam both have to stay supplied.",
    system,
  }
}

pub fn diesel() -> Design {
  var system = System {}
  storage = add(edit system, "Storage tank", :source, 0, 0)
  a = add(edit system, "A", :plain, 1, 0)
  b = add(edit system, "B", :plain, 2, 0)
  c = add(edit system, "C", :plain, 5, 0)
  generator = add(edit system, "Emergency generator", :essential, 7, 0)
  purifier = add(edit system, "Purifier", :equipment, 2, 1)
  filter = add(edit system, "Filter skid", :equipment, 1, 2)
  pump = add(edit system, "Transfer pump", :pump, 3, 2)
  d = add(edit system, "D", :plain, 5, 2)
  crane = add(edit system, "Crane engine", :equipment, 7, 2)
  accumulator = add(edit system, "Accumulator", :source, 7, 3)
  day_tank = add(edit system, "Day tank", :source, 1, 3)
  e = add(edit system, "E", :plain, 3, 3)
  engine = add(edit system, "Fire pump engine", :essential, 5, 3)
  join(edit system, [(storage, a), (a, b), (b, c), (c, generator), (b, purifier), (a, filter)])
  join(edit system, [(filter, pump)])
  join(edit system, [(pump, d)], is_stuck_open: true)
  join(edit system, [(c, d), (d, crane), (crane, accumulator)])
  join(edit system, [(pump, e), (day_tank, e), (e, engine), (d, engine)])

  Design {
    title: "Diesel transfer",
    brief: "The transfer pump has to come out for overhaul, and V8 is passing, so treat it as open. Stored pressure counts as much as any other. Keep fuel to both emergency engines, and disturb as little else as you can.",
    system,
  }
}

pub fn export_line() -> Design {
  var system = System {}
  separator = add(edit system, "Separator", :source, 0, 1)
  a = add(edit system, "A", :plain, 1, 1)
  b = add(edit system, "B", :plain, 2, 1)
  pump = add(edit system, "Export pump", :pump, 3, 1)
  c = add(edit system, "C", :plain, 5, 1)
  d = add(edit system, "D", :plain, 6, 1)
  pipeline = add(edit system, "Pipeline", :source, 7, 1)
  fuel = add(edit system, "Fuel skid", :essential, 1, 2)
  sampler = add(edit system, "Sampler", :equipment, 2, 2)
  meter = add(edit system, "Meter", :equipment, 6, 2)
  gauge = add(edit system, "Gauge", :equipment, 3, 2)
  join(edit system, [(separator, a), (a, b), (b, pump), (pump, c), (c, d), (d, pipeline)])
  join(edit system, [(a, fuel), (b, sampler), (d, meter), (pump, gauge)])
  bleeds = [
    add_bleed(edit system, b, 2),
    add_bleed(edit system, pump, 3),
    add_bleed(edit system, c, 5),
  ]

  Design {
    title: "Export line",
    brief: "The export pump has to be opened up, and the fuel skid has to stay supplied. Valves leak and shut-in lines hold pressure, so this job needs double block and bleed. Put two closed valves on every way from a source to the pump, and bleed the pipe between them to a vent. Bleed the pump too, and leave nothing shut in behind a valve that closes it off. A bleed is closed unless you open it, and must never be opened on a live line.",
    system,
    standard: :double_block,
    answer: Plan { closed: [2, 3, 4, 5], bleeds },
  }
}

fn add(edit system: System, name: Name, kind: Kind, column: Column, row: Row) -> Int {
  id = system.junctions.size + 1
  system.junctions.push(Junction { id, name, kind, spot: Spot { column, row } })
  id
}

// Adds a valve between each pair of junctions. Its id is the number in its tag.
fn join(edit system: System, pairs: [(Int, Int)], is_stuck_open: Bool = false) {
  for (from, to) in pairs {
    id = system.valves.size + 1
    system.valves.push(Valve { id, tag: "V{id}", from, to, is_stuck_open })
  }
}

// Joins a junction to a new vent in the top row, and returns the bleed's id.
fn add_bleed(edit system: System, from: Int, column: Column) -> Int {
  (id, number) = (system.valves.size + 1, system.ids_of(:vent).size + 1)
  vent = add(edit system, "Vent {number}", :vent, column, 0)
  system.valves.push(Valve { id, tag: "BL{number}", from, to: vent })
  id
}
