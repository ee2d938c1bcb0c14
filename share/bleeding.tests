import ./marking { Outcome, outcome }
import ./plans { Plan }
import ./sketches { DrawnValve, drawn_system, every_plan, sketch }
import ./system { Kind }

// Valves 1 and 2 lead to the pump, 3 and 4 are the bleeds of A and the pump, and 5 leads on to X.
const line = "S-A A-P A-U P-V P-X"

fn result_of(words: Str, closed: List<Int>, bleeds: List<Int>) -> Outcome {
  outcome(sketch(words), :double_block, Plan { closed, bleeds })
}

test "the result is the first that applies" {
  expect result_of(line, [], [3, 4]) == :unsafe
  expect result_of(line, [2], [3]) == :live_bleed
  expect result_of(line, [2], []) == :single_barrier
  expect result_of("{line} A-E", [1, 2], [3]) == :not_bled
  expect result_of("{line} A-E", [1, 2], [3, 4]) == :supply_lost
  expect result_of(line, [1, 2], [3, 4]) == :passed
}

test "a bleed that has nothing to do with the job still mustn't be under pressure" {
  expect result_of("{line} S-W", [1, 2], [3, 4, 6]) == :live_bleed
  expect result_of("{line} S-W", [1, 2], [3, 4]) == :passed
}

test "a block's far end has to be bled even if no source is behind it" {
  expect result_of(line, [1, 2, 5], [3, 4]) == :not_bled
}

test "a closed valve with both ends in the job, or a bleed that's left closed, does no harm" {
  expect result_of("{line} P-B B-X", [1, 2, 5], [3, 4]) == :passed
  expect result_of("{line} X-W", [1, 2], [3, 6]) == :passed
}

test "two closed valves aren't enough if the bleed is behind both, or one is stuck" {
  expect result_of("S-A A-P P-V", [1, 2], [3]) == :not_bled
  expect result_of("S-A A=P A-U P-V", [1, 2], [3, 4]) == :single_barrier
}

// ## A plain model, which shares no code with the app

// It numbers each group of junctions that open valves join.
data Groups { system: System, closed: List<Valve>, numbers: Map<Int, Int> }

fn Groups.of(system: System, plan: Plan) -> Groups {
  vents = system.junctions.filter(it => it.kind == :vent).map(it => it.id)
  closed = system.valves.filter(it => {
    is_bleed = vents.has(it.from) or vents.has(it.to)
    not it.is_stuck_open
      and if is_bleed { not plan.bleeds.has(it.id) } else { plan.closed.has(it.id) }
  })

  var numbers = Map.of(system.junctions, it => (it.id, it.id))
  for valve in system.valves {
    if closed.has(valve) { continue }
    (kept, merged) = (numbers.get(valve.from) else never, numbers.get(valve.to) else never)
    for it in system.junctions {
      if numbers.get(it.id) == merged { numbers[it.id] = kept }
    }
  }

  Groups { system, closed, numbers }
}

fn Groups.joins(self, id: Int, kind: Kind) -> Bool {
  @system.junctions.any(it => it.kind == kind and @numbers.get(it.id) == @numbers.get(id))
}

fn Groups.pressure(self, id: Int) -> Pressure {
  if @joins(id, :source) { :live } else if @joins(id, :vent) { :bled } else { :shut_in }
}

fn Groups.having(self, kind: Kind, pressure: Pressure) -> List<Junction> {
  @system.junctions.filter(it => it.kind == kind and @pressure(it.id) == pressure)
}

fn Groups.blocks(self, far_pressure: Pressure) -> List<Valve> {
  @closed.filter(it => {
    outside = [it.from, it.to].filter(id => not @joins(id, :pump))
    outside.size == 1 and @pressure(outside[0]) == far_pressure
  })
}

fn Groups.outcome(self) -> Outcome {
  if not @having(:pump, :live).is_empty() { return :unsafe }
  if not @having(:vent, :live).is_empty() { return :live_bleed }
  if not @blocks(:live).is_empty() { return :single_barrier }
  if @having(:pump, :shut_in).size + @blocks(:shut_in).size > 0 { return :not_bled }
  lost = @having(:essential, :bled) + @having(:essential, :shut_in)
  if lost.is_empty() { :passed } else { :supply_lost }
}

// Compares the app with the model, for a plan that ticks these valves and bleeds.
fn checked_outcome(system: System, ticked: [Int]) -> Outcome {
  bleeds = system.valves.filter(it => it.to >= Int('U') and it.to <= Int('W')).map(it => it.id)
  plan = Plan {
    closed: ticked.filter(id => not bleeds.has(id)),
    bleeds: ticked.filter(id => bleeds.has(id)),
  }

  (model, shut) = (Groups.of(system, plan), plan.shut_valves(system))
  pressures = Pressures.of(system, shut)
  expect system.junctions.all(it => pressures.at(it.id) == model.pressure(it.id))
  expect Hazards.of(system, shut) == Hazards {
    live_bleeds: system.valves.filter(
      it => model.having(:vent, :live).any(vent => vent.id == it.to)
    ),
    live_blocks: model.blocks(:live),
    shut_in_blocks: model.blocks(:shut_in),
    shut_in_pumps: model.having(:pump, :shut_in),
  }

  expect outcome(system, :double_block, plan) == model.outcome()
  model.outcome()
}

test "every plan on a system with two feeds and a loop is marked as the model says" {
  system = sketch("S-A A-P B-P B-T S-E P-X X=Y Y-B A-U B-V X-W")
  expect Set.of(every_plan(system).map(ticked => checked_outcome(system, ticked))).size == 6
}

test "so are plans on generated systems" (drawn: List<DrawnValve>, first_valves: u8) {
  (system, closed) = drawn_system(drawn, start: "S-A A-B B-P A-U B-V P-W")
  _ = checked_outcome(
    system,
    [1, 2, 3, 4, 5, 6].filter(id => (first_valves >> id) & 1 == 0) + closed,
  )
}
