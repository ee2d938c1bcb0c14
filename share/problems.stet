// What has to be put right before trainees can be set a system. A draft may have any of these.
import unicode
import ./courses { Point, course_of }
import ./marking { live_junctions, single_block_outcome }
import ./supply { tightest_plan }
import ./system { Junction, System, Valve }

pub fn is_ready(system: System) -> Bool {
  claim if result {
    single_block_outcome(system, tightest_plan(system)) == :passed
  }

  claim if result { single_block_outcome(system, []) == :unsafe }
  claim terminates
  claim never panics

  problems(system).is_empty()
}

// Returns a sentence for each problem.
pub fn problems(system: System) -> List<Text> {
  claim if result.is_empty() {
    single_block_outcome(system, tightest_plan(system)) == :passed
  }

  claim if result.is_empty() { single_block_outcome(system, []) == :unsafe }

  // Whether it can be solved means little until the parts are in place.
  missing = missing_parts(system) + vent_problems(system)
  of_job = if missing.is_empty() { job_problems(system) } else { missing }
  of_job + naming_problems(system) + drawing_problems(system)
}

fn missing_parts(system: System) -> List<Text> {
  var found = List<Text>()
  if system.ids_of(:source).is_empty() { found.push("Add a pressure source.") }
  match system.ids_of(:pump).size {
    0 => found.push("Add the pump to be repaired.")
    1 => {}
    else => found.push("Only one pump can be the one to repair.")
  }

  found
}

fn vent_problems(system: System) -> List<Text> {
  vents = system.junctions.filter(it => it.kind == :vent)
  if vents.is_empty() { return [] }
  ["A single block exercise can't have a vent. Remove {names_of(vents)}."]
}

fn job_problems(system: System) -> List<Text> {
  claim result.is_empty()
    == (single_block_outcome(system, tightest_plan(system)) == :passed
      and every it in system.junctions { marking.is_supplied(system, [], it.id) })

  live = live_junctions(system, [])
  apart = system.junctions.filter(it => not live.has(it.id))
  if not apart.is_empty() { return ["Join {names_of(apart)} to a pressure source."] }

  best = tightest_plan(system)
  match single_block_outcome(system, best) {
    :passed => []
    :supply_lost => {
      lost = supply.losses(system, best).unavoidable.filter(it => it.kind == :essential)
      ["No plan can pass, since isolating the pump always cuts off {names_of(lost)}."]
    }
    else => ["No plan can pass, since stuck valves join a source to the pump."]
  }
}

fn names_of(junctions: [Junction]) -> Text { junctions.map(it => it.name).join(", ") }

fn naming_problems(system: System) -> List<Text> {
  label_problems(system.junctions.map(it => it.name), "junction", "name")
    + label_problems(system.valves.map(it => it.tag), "valve", "tag")
}

fn label_problems(labels: [Text], part: Str, word: Str) -> List<Text> {
  var found = Set<Text>(), seen = Set<Text>()
  for label in labels {
    key = unicode.name_key(label)
    if key.is_empty() {
      found.add("Give every {part} a {word}.")
    } else if not seen.add(key) {
      found.add("More than one {part} is called {label}.")
    }
  }

  found.keys()
}

// A drawing that misleads would make the exercise unfair.
fn drawing_problems(system: System) -> List<Text> {
  var found = List<Text>()
  for i, junction in system.junctions {
    if system.junctions[..i].first_where(it => it.spot == junction.spot) is some(other) {
      found.push("{other.name} and {junction.name} are on the same spot.")
    }
  }

  for i, valve in system.valves {
    if pipe_problem(system, valve, system.valves[..i]) is some(problem) { found.push(problem) }
  }

  found
}

// Says what's wrong with this valve's pipe, by itself or beside the `others`.
pub fn pipe_problem(system: System, valve: Valve, others: [Valve]) -> Text? {
  course = course_of(system, valve) else return "{valve.tag} has lost a junction. Remove it."
  if valve.from == valve.to { return "{valve.tag} joins a junction to itself." }

  points = course.inner_points()
  if system.junctions.first_where(it => points.has(Point.of(it.spot))) is some(crossed) {
    return "The pipe of {valve.tag} runs through {crossed.name}."
  }

  for other in others {
    if other.other_end(valve.from) == valve.to {
      return "{other.tag} and {valve.tag} join the same two junctions."
    }

    if course_of(system, other) is some(theirs) and course.clashes_with(theirs) {
      return "The pipes of {other.tag} and {valve.tag} overlap."
    }
  }

  none
}
