// Whether trainees can be set an exercise, and if not, what has to be put right. Only a draft may
// be saved when it isn't ready.
import ./courses { Point, course_of }
import ./labels { key_of, visible }
import ./marking { Outcome, live_junctions, outcome, single_block_outcome }
import ./plans { Plan }
import ./supply { tightest_plan }
import ./system { Junction, Standard, System, Valve }

pub type Readiness =
  | ready
  | answer_fails(result: Outcome)     // That's all that's wrong, so plans can still be tried.
  | unfinished(problems: List<Text>)  // The system is at fault, whatever the answer is.

// It takes a design's pieces, since what's in the editor may not yet fit in a Design.
pub fn Readiness.of(system: System, standard: Standard, answer: Plan) -> Readiness {
  claim if result == :ready {
    outcome(system, standard, solution(system, standard, answer)) == :passed
  }

  claim if result == :ready {
    if outcome(system, standard, Plan {}) returns idle { idle != :passed }
  }

  claim if result == :ready and standard == :single_block {
    outcome(system, :single_block, Plan {}) == :unsafe
  }

  claim if result is not :unfinished(_) { has_sound_piping(system, standard) }
  claim result.problems().is_empty() == (result == :ready)
  claim terminates
  claim never panics

  problems = piping_problems(system, standard) + naming_problems(system) + drawing_problems(system)
  if not problems.is_empty() { return :unfinished(problems) }
  proof ticking_nothing_fails(system, standard)
  if standard == :single_block { return :ready }
  match outcome(system, standard, answer) {
    :passed => :ready
    failure => :answer_fails(failure)
  }
}

// Returns a sentence for each thing that has to be put right.
pub fn Readiness.problems(self) -> List<Text> {
  match self {
    :ready => []
    :answer_fails(failure) => ["The answer has to pass, but its result is “{failure.label}”."]
    :unfinished(problems) => problems
  }
}

// A plan that passes, if the exercise is ready.
pub fn solution(system: System, standard: Standard, answer: Plan) -> Plan {
  match standard {
    :single_block => Plan { closed: tightest_plan(system) }
    :double_block => answer
  }
}

// ## The piping

// Each check means little until the one before it has passed.
fn piping_problems(system: System, standard: Standard) -> List<Text> {
  claim if result.is_empty() { has_sound_piping(system, standard) }

  // Once the parts are in place, piping is only refused for one of these two reasons.
  claim if missing_parts(system).is_empty() and has_sound_vents(system, standard) {
    result.is_empty()
      == ((every it in system.junctions { marking.is_supplied(system, [], it.id) })
        and (standard == :double_block
          or single_block_outcome(system, tightest_plan(system)) == :passed))
  }

  of_parts = missing_parts(system) + vent_problems(system, standard)
  if not of_parts.is_empty() { return of_parts }
  unconnected = unconnected_parts(system)
  if not unconnected.is_empty() { return unconnected }
  match standard {
    :single_block => why_no_plan_passes(system)
    :double_block => []  // It's for the answer to show that a plan can pass.
  }
}

pub fn missing_parts(system: System) -> List<Text> {
  var found = List<Text>()
  if system.ids_of(:source).is_empty() { found.push("Add a pressure source.") }
  match system.ids_of(:pump).size {
    0 => found.push("Add the pump to be repaired.")
    1 => {}
    else => found.push("Only one pump can be the one to repair.")
  }

  found
}

fn vent_problems(system: System, standard: Standard) -> List<Text> {
  claim result.is_empty() == has_sound_vents(system, standard)

  vents = system.junctions.filter(it => it.kind == :vent)
  if standard == :single_block and not vents.is_empty() {
    return [
      "A single block exercise can't have a vent. Remove {names_of(vents)}, or change the standard.",
    ]
  }

  misjoined = vents.filter(it => system.valve_count(it.id) != 1)
  stuck = system.valves.filter(it => it.is_stuck_open and system.is_bleed(it))
  misjoined.map(it => "{it.name} is a vent, so it needs exactly one valve.")
    + stuck.map(it => "{it.tag} is a bleed, so it can't be stuck open.")
}

fn unconnected_parts(system: System) -> List<Text> {
  claim result.is_empty()
    == (every it in system.junctions { marking.is_supplied(system, [], it.id) })

  // With no valve shut, the bleeds are open too.
  live = live_junctions(system, [])
  apart = system.junctions.filter(it => not live.has(it.id))
  if apart.is_empty() { [] } else { ["Join {names_of(apart)} to a pressure source."] }
}

// This is for single block, where the tightest plan passes if any does.
fn why_no_plan_passes(system: System) -> List<Text> {
  claim result.is_empty() == (single_block_outcome(system, tightest_plan(system)) == :passed)

  best = tightest_plan(system)
  match single_block_outcome(system, best) {
    :passed => []
    :supply_lost => {
      lost = supply.losses(system, best, :best_plan).rest.filter(it => it.kind == :essential)
      ["No plan can pass, since isolating the pump always cuts off {names_of(lost)}."]
    }
    else => ["No plan can pass, since stuck valves join a source to the pump."]
  }
}

fn names_of(junctions: [Junction]) -> Text { junctions.map(it => it.name).join(", ") }

// ## Names and tags

fn naming_problems(system: System) -> List<Text> {
  label_problems(system.junctions.map(it => it.name), "junction", "name")
    + label_problems(system.valves.map(it => it.tag), "valve", "tag")
}

fn label_problems(labels: [Text], part: Str, word: Str) -> List<Text> {
  var found = Set<Text>(), seen = Set<Text>()
  for label in labels {
    key = key_of(label)
    if key.is_empty() {
      found.add("Give every {part} a {word}.")
    } else if not seen.add(key) {
      found.add("More than one {part} is called {visible(label)}.")
    }
  }

  found.keys()
}

// ## The drawing

// A drawing that misleads would make the exercise unfair.
fn drawing_problems(system: System) -> List<Text> {
  var found = List<Text>()
  for i, junction in system.junctions {
    if system.junctions[..i].first_where(it => it.spot == junction.spot) is some(other) {
      found.push("{other.name} and {junction.name} are on the same spot.")
    }
  }

  for i, valve in system.valves {
    if pipe_problem(system, valve, system.valves[..i]) is some(problem) { found.push(problem) }
  }

  found
}

// Says what's wrong with this valve's pipe, by itself or beside the `others`.
pub fn pipe_problem(system: System, valve: Valve, others: [Valve]) -> Text? {
  course = course_of(system, valve) else return "{valve.tag} has lost a junction. Remove it."
  if valve.from == valve.to { return "{valve.tag} joins a junction to itself." }

  points = course.inner_points()
  if system.junctions.first_where(it => points.has(Point.of(it.spot))) is some(crossed) {
    return "The pipe of {valve.tag} runs through {crossed.name}."
  }

  for other in others {
    if other.other_end(valve.from) == valve.to {
      return "{other.tag} and {valve.tag} join the same two junctions."
    }

    if course_of(system, other) is some(theirs) and course.clashes_with(theirs) {
      return "The pipes of {other.tag} and {valve.tag} overlap."
    }
  }

  none
}

// ## Proofs

spec fn has_sound_vents(system: System, standard: Standard) -> Bool {
  (every it in system.junctions {
    if it.kind == :vent { standard == :double_block and system.valve_count(it.id) == 1 }
  }) and every it in system.valves { not (system.is_bleed(it) and it.is_stuck_open) }
}

spec fn has_sound_piping(system: System, standard: Standard) -> Bool {
  has_sound_vents(system, standard)
    and not system.ids_of(:pump).is_empty()
    and single_block_outcome(system, []) == :unsafe
    and if standard == :single_block {
      single_block_outcome(system, tightest_plan(system)) == :passed
    }
}

proof fn ticking_nothing_fails(system: System, standard: Standard) {
  require has_sound_piping(system, standard)
  claim outcome(system, standard, Plan {}) != :passed
  claim if standard == :single_block { outcome(system, :single_block, Plan {}) == :unsafe }

  prove standard == :double_block or system.ids_of(:vent).is_empty()

  marking.a_pass_opens_a_bleed(system, Plan {})
}
