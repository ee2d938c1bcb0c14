// What has to be put right before trainees can be set a system. A draft may have any of these.
import ./courses { Point, course_of }
import ./labels { key_of, visible }
import ./marking { live_junctions, outcome, single_block_outcome }
import ./plans { Plan }
import ./supply { tightest_plan }
import ./system { Design, Junction, Standard, System, Valve }

pub fn is_ready(design: Design) -> Bool {
  spec system = design.system
  claim if result {
    outcome(system, design.standard, solution(design)) == :passed
  }

  claim if result {
    if outcome(system, design.standard, Plan {}) returns idle { idle != :passed }
  }

  claim if result and design.standard == :single_block {
    outcome(system, :single_block, Plan {}) == :unsafe
  }

  claim if result { has_sound_vents(system, design.standard) }
  claim terminates
  claim never panics

  if not problems(design.system, design.standard, design.answer).is_empty() { return false }
  prove design.standard == :double_block or system.ids_of(:vent).is_empty()
  proof marking.a_pass_opens_a_bleed(system, Plan {})
  true
}

// A plan that passes, if the exercise is ready.
pub fn solution(design: Design) -> Plan {
  match design.standard {
    :single_block => Plan { closed: tightest_plan(design.system) }
    :double_block => design.answer
  }
}

// Returns a sentence for each problem.
pub fn problems(
  system: System,
  standard: Standard = :single_block,
  answer: Plan = Plan {},
) -> List<Text> {
  claim if result.is_empty() {
    has_sound_vents(system, standard) and not system.ids_of(:pump).is_empty()
  }

  claim if result.is_empty() and standard == :double_block {
    outcome(system, standard, answer) == :passed
  }

  claim if result.is_empty() and standard == :single_block {
    single_block_outcome(system, tightest_plan(system)) == :passed
      and single_block_outcome(system, []) == :unsafe
  }

  found = system_problems(system, standard)
  if standard == :single_block or not found.is_empty() { return found }
  match outcome(system, standard, answer) {
    :passed => []
    failure => ["The answer has to pass, but its result is “{failure.label}”."]
  }
}

// The same, whatever the answer is.
pub fn system_problems(system: System, standard: Standard) -> List<Text> {
  claim if result.is_empty() {
    has_sound_vents(system, standard) and not system.ids_of(:pump).is_empty()
  }

  claim if result.is_empty() { single_block_outcome(system, []) == :unsafe }
  claim if result.is_empty() and standard == :single_block {
    single_block_outcome(system, tightest_plan(system)) == :passed
  }

  // Whether it can be solved means little until the parts are in place.
  missing = missing_parts(system) + vent_problems(system, standard)
  of_job = if missing.is_empty() { job_problems(system, standard) } else { missing }
  of_job + naming_problems(system) + drawing_problems(system)
}

pub fn missing_parts(system: System) -> List<Text> {
  var found = List<Text>()
  if system.ids_of(:source).is_empty() { found.push("Add a pressure source.") }
  match system.ids_of(:pump).size {
    0 => found.push("Add the pump to be repaired.")
    1 => {}
    else => found.push("Only one pump can be the one to repair.")
  }

  found
}

fn vent_problems(system: System, standard: Standard) -> List<Text> {
  claim result.is_empty() == has_sound_vents(system, standard)

  vents = system.junctions.filter(it => it.kind == :vent)
  if standard == :single_block and not vents.is_empty() {
    return [
      "A single block exercise can't have a vent. Remove {names_of(vents)}, or change the standard.",
    ]
  }

  misjoined = vents.filter(it => system.valve_count(it.id) != 1)
  stuck = system.valves.filter(it => it.is_stuck_open and system.is_bleed(it))
  misjoined.map(it => "{it.name} is a vent, so it needs exactly one valve.")
    + stuck.map(it => "{it.tag} is a bleed, so it can't be stuck open.")
}

spec fn has_sound_vents(system: System, standard: Standard) -> Bool {
  (every it in system.junctions {
    if it.kind == :vent { standard == :double_block and system.valve_count(it.id) == 1 }
  }) and every it in system.valves { not (system.is_bleed(it) and it.is_stuck_open) }
}

fn job_problems(system: System, standard: Standard) -> List<Text> {
  claim result.is_empty()
    == ((standard == :double_block
        or single_block_outcome(system, tightest_plan(system)) == :passed)
      and every it in system.junctions { marking.is_supplied(system, [], it.id) })

  // With no valve shut, the bleeds are open too.
  live = live_junctions(system, [])
  apart = system.junctions.filter(it => not live.has(it.id))
  if not apart.is_empty() { return ["Join {names_of(apart)} to a pressure source."] }
  if standard == :double_block { return [] }  // It's for the answer to show that a plan can pass.

  best = tightest_plan(system)
  match single_block_outcome(system, best) {
    :passed => []
    :supply_lost => {
      lost = supply.losses(system, best, :best_plan).rest.filter(it => it.kind == :essential)
      ["No plan can pass, since isolating the pump always cuts off {names_of(lost)}."]
    }
    else => ["No plan can pass, since stuck valves join a source to the pump."]
  }
}

fn names_of(junctions: [Junction]) -> Text { junctions.map(it => it.name).join(", ") }

fn naming_problems(system: System) -> List<Text> {
  label_problems(system.junctions.map(it => it.name), "junction", "name")
    + label_problems(system.valves.map(it => it.tag), "valve", "tag")
}

fn label_problems(labels: [Text], part: Str, word: Str) -> List<Text> {
  var found = Set<Text>(), seen = Set<Text>()
  for label in labels {
    key = key_of(label)
    if key.is_empty() {
      found.add("Give every {part} a {word}.")
    } else if not seen.add(key) {
      found.add("More than one {part} is called {visible(label)}.")
    }
  }

  found.keys()
}

// A drawing that misleads would make the exercise unfair.
fn drawing_problems(system: System) -> List<Text> {
  var found = List<Text>()
  for i, junction in system.junctions {
    if system.junctions[..i].first_where(it => it.spot == junction.spot) is some(other) {
      found.push("{other.name} and {junction.name} are on the same spot.")
    }
  }

  for i, valve in system.valves {
    if pipe_problem(system, valve, system.valves[..i]) is some(problem) { found.push(problem) }
  }

  found
}

// Says what's wrong with this valve's pipe, by itself or beside the `others`.
pub fn pipe_problem(system: System, valve: Valve, others: [Valve]) -> Text? {
  course = course_of(system, valve) else return "{valve.tag} has lost a junction. Remove it."
  if valve.from == valve.to { return "{valve.tag} joins a junction to itself." }

  points = course.inner_points()
  if system.junctions.first_where(it => points.has(Point.of(it.spot))) is some(crossed) {
    return "The pipe of {valve.tag} runs through {crossed.name}."
  }

  for other in others {
    if other.other_end(valve.from) == valve.to {
      return "{other.tag} and {valve.tag} join the same two junctions."
    }

    if course_of(system, other) is some(theirs) and course.clashes_with(theirs) {
      return "The pipes of {other.tag} and {valve.tag} overlap."
    }
  }

  none
}
