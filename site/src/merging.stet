// Puts an instructor's changes on top of what their colleagues have saved since. Throughout, `base`
// is what both began from.
part merging_proofs

import ../../share/plans { Plan }
import ../../share/system { Junction, System, Valve }
import ./rough_design { RoughDesign }

// Each thing is mine if I've changed it, and otherwise theirs.
pub fn merged(base: RoughDesign, mine: RoughDesign, theirs: RoughDesign) -> RoughDesign {
  claim loses_nothing(base.title, mine.title, theirs.title, result.title)
  claim loses_nothing(base.brief, mine.brief, theirs.brief, result.brief)
  claim loses_nothing(base.standard, mine.standard, theirs.standard, result.standard)
  claim loses_no_part(base.system, mine.system, theirs.system, result.system)

  // Unless I've ticked or unticked a valve, their answer stands, as far as it can be worked.
  claim if mine.answer.closed == base.answer.within(mine.system).closed {
    every id: Int {
      result.answer.closed.has(id) == (theirs.answer.closed.has(id) and result.system.can_close(id))
    }
  } else {
    every id: Int {
      result.answer.closed.has(id) == (mine.answer.closed.has(id) and result.system.can_close(id))
    }
  }

  claim if mine.answer.bleeds == base.answer.within(mine.system).bleeds {
    every id: Int {
      result.answer.bleeds.has(id) == (theirs.answer.bleeds.has(id) and result.system.can_open(id))
    }
  } else {
    every id: Int {
      result.answer.bleeds.has(id) == (mine.answer.bleeds.has(id) and result.system.can_open(id))
    }
  }

  system = merged_system(base.system, mine.system, theirs.system)
  unchosen = base.answer.within(mine.system)
  RoughDesign {
    title: pick(base.title, mine.title, theirs.title),
    brief: pick(base.brief, mine.brief, theirs.brief),
    standard: pick(base.standard, mine.standard, theirs.standard),
    system,
    // A valve that has only dropped out of my answer doesn't count as a change to that.
    answer: Plan {
      closed: pick(unchosen.closed, mine.answer.closed, theirs.answer.closed),
      bleeds: pick(unchosen.bleeds, mine.answer.bleeds, theirs.answer.bleeds),
    }.within(system),
  }
}

fn pick<T: Equal + Copy>(base: T?, mine: T, theirs: T) -> T {
  if base is some(original) and original == mine { theirs } else { mine }
}

fn merged_system(base: System, mine: System, theirs: System) -> System {
  claim loses_no_part(base, mine, theirs, result)

  System {
    junctions: junction_ids(theirs, mine)
      .filter_map(id => merged_junction(base.junction(id), mine.junction(id), theirs.junction(id))),
    valves: valve_ids(theirs, mine)
      .filter_map(id => merged_valve(base.valve(id), mine.valve(id), theirs.valve(id))),
  }
}

// The ids that either system has. Theirs come first, so that a save doesn't shuffle them.
pub fn junction_ids(theirs: System, mine: System) -> List<Int> {
  claim every id: Int {
    result.has(id) == (theirs.junction(id) is not none or mine.junction(id) is not none)
  }

  claim result.all_distinct(id => id)

  union(theirs.junctions.map(it => it.id), mine.junctions.map(it => it.id))
}

pub fn valve_ids(theirs: System, mine: System) -> List<Int> {
  claim every id: Int {
    result.has(id) == (theirs.valve(id) is not none or mine.valve(id) is not none)
  }

  claim result.all_distinct(id => id)

  union(theirs.valves.map(it => it.id), mine.valves.map(it => it.id))
}

fn union(first: List<Int>, second: List<Int>) -> List<Int> {
  first + second.filter(id => not first.has(id))
}

fn merged_junction(base: Junction?, mine: Junction?, theirs: Junction?) -> Junction? {
  if mine == base { return theirs }
  (my, their) = (try mine, theirs else return mine)
  Junction {
    id: my.id,
    name: pick(base?.name, my.name, their.name),
    kind: pick(base?.kind, my.kind, their.kind),
    spot: pick(base?.spot, my.spot, their.spot),
  }
}

fn merged_valve(base: Valve?, mine: Valve?, theirs: Valve?) -> Valve? {
  if mine == base { return theirs }
  (my, their) = (try mine, theirs else return mine)
  (from, to) = pick(base.map(it => (it.from, it.to)), (my.from, my.to), (their.from, their.to))
  Valve {
    id: my.id,
    tag: pick(base?.tag, my.tag, their.tag),
    from,
    to,
    is_stuck_open: pick(base?.is_stuck_open, my.is_stuck_open, their.is_stuck_open),
  }
}
