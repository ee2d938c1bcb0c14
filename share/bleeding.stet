// What double block and bleed asks for, beyond isolating the pump.
import ./flow { has_route }
import ./marking { is_supplied, open_valves }
import ./system { Junction, System, Valve }

pub table Pressure | label: Str {
  live             | "Live"
  bled             | "Bled"
  shut_in          | "Shut in"
}

// The ids of the junctions that are live, and of those that are joined to the air.
pub type Pressures { live: Set<Int>, vented: Set<Int> }

pub fn Pressures.of(system: System, shut: [Int]) -> Pressures {
  claim every id: Int { result.at(id) == pressure_at(system, shut, id) }
  claim terminates
  claim never panics

  open = open_valves(system, shut)
  Pressures {
    live: Set.of(flow.distances(open, system.ids_of(:source)).keys()),
    vented: Set.of(flow.distances(open, system.ids_of(:vent)).keys()),
  }
}

pub fn Pressures.at(self, junction: Int) -> Pressure {
  if @live.has(junction) { :live } else if @vented.has(junction) { :bled } else { :shut_in }
}

// Everything that falls short, whichever of them decides the result.
pub data Hazards {
  live_bleeds: List<Valve> = [],
  live_blocks: List<Valve> = [],     // by the pressure at their far ends
  shut_in_blocks: List<Valve> = [],  // likewise
  shut_in_pumps: List<Junction> = [],
}

pub fn Hazards.of(system: System, shut: [Int]) -> Hazards {
  claim result.are_those_of(system, shut)
  claim terminates
  claim never panics

  (open, pressures) = (open_valves(system, shut), Pressures.of(system, shut))
  job = flow.distances(open, system.ids_of(:pump))
  live_vents = system.junctions.filter(it => it.kind == :vent and pressures.at(it.id) == :live)
  blocks = system.valves.filter(it => not open.has(it) and job.has(it.from) != job.has(it.to))
  Hazards {
    live_bleeds: open.filter(it => live_vents.any(vent => vent.id == it.from or vent.id == it.to)),
    live_blocks: blocks.filter(it => pressures.at(far_end(it, job)) == :live),
    shut_in_blocks: blocks.filter(it => pressures.at(far_end(it, job)) == :shut_in),
    shut_in_pumps: system.junctions.filter(
      it => it.kind == :pump and pressures.at(it.id) == :shut_in
    ),
  }
}

fn far_end(block: Valve, job: Map<Int, Int>) -> Int {
  if job.has(block.from) { block.to } else { block.from }
}

// ## The standard's words

pub spec fn pressure_at(system: System, shut: [Int], junction: Int) -> Pressure {
  if is_supplied(system, shut, junction) { return :live }
  if has_route(open_valves(system, shut), system.ids_of(:vent), junction) {
    :bled
  } else {
    :shut_in
  }
}

pub spec fn is_in_job(system: System, shut: [Int], junction: Int) -> Bool {
  has_route(open_valves(system, shut), system.ids_of(:pump), junction)
}

// It's open, and leaves its vent live.
pub spec fn is_live_bleed(system: System, shut: [Int], valve: Valve) -> Bool {
  open_valves(system, shut).has(valve) and any it in system.junctions {
    it.kind == :vent
      and (it.id == valve.from or it.id == valve.to)
      and is_supplied(system, shut, it.id)
  }
}

// It's closed, just one of its ends is in the job, and the other has this pressure.
pub spec fn is_block(system: System, shut: [Int], valve: Valve, far: Pressure) -> Bool {
  (from_is_in, to_is_in) = (is_in_job(system, shut, valve.from), is_in_job(system, shut, valve.to))
  system.valves.has(valve)
    and shut.has(valve.id)
    and not valve.is_stuck_open
    and ((from_is_in and not to_is_in and pressure_at(system, shut, valve.to) == far)
      or (to_is_in and not from_is_in and pressure_at(system, shut, valve.from) == far))
}

pub spec fn is_shut_in_pump(system: System, shut: [Int], it: Junction) -> Bool {
  system.junctions.has(it) and it.kind == :pump and pressure_at(system, shut, it.id) == :shut_in
}

pub spec fn Hazards.are_those_of(self, system: System, shut: [Int]) -> Bool {
  (every it: Valve { @live_bleeds.has(it) == is_live_bleed(system, shut, it) })
    and (every it: Valve { @live_blocks.has(it) == is_block(system, shut, it, :live) })
    and (every it: Valve {
      @shut_in_blocks.has(it) == is_block(system, shut, it, :shut_in)
    })
    and (every it: Junction { @shut_in_pumps.has(it) == is_shut_in_pump(system, shut, it) })
}
