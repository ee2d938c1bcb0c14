// The things that two instructors have both changed in different ways, and so have to be chosen
// between.
part clashes_proofs

import ../../share/plans { Plan }
import ../../share/system { Junction, System, Valve }
import ./merging { ends, junction_ids, merged, valve_ids }
import ./rough_design { RoughDesign }

// One thing that's kept or given up by itself.
pub type Detail =
  | title
  | brief
  | standard
  | junction(Int, OfJunction)
  | valve(Int, OfValve)
  | closed
  | bleeds

// `presence` is whether the part is there at all.
pub type OfJunction = presence | name | kind | spot
pub type OfValve = presence | tag | bend | sticking

// `together` is the merge of the other three.
pub fn clashes(
  base: RoughDesign,
  mine: RoughDesign,
  theirs: RoughDesign,
  together: RoughDesign,
) -> List<Detail> {
  claim every detail: Detail {
    if result.has(detail) { is_at_odds(together, theirs, detail) }
  }

  claim every detail: Detail {
    if is_clash(base, mine, theirs, together, detail)
        and is_listed(theirs.system, mine.system, detail) {
      result.has(detail)
    }
  }

  details(theirs.system, mine.system).filter(it => is_clash(base, mine, theirs, together, it))
}

fn is_clash(
  base: RoughDesign,
  mine: RoughDesign,
  theirs: RoughDesign,
  together: RoughDesign,
  detail: Detail,
) -> Bool {
  is_changed(base, mine, detail)
    and is_changed(base, theirs, detail)
    and is_at_odds(together, theirs, detail)
}

fn details(theirs: System, mine: System) -> List<Detail> {
  claim every detail: Detail {
    if is_listed(theirs, mine, detail) { result.has(detail) }
  }

  (junctions, valves) = (junction_ids(theirs, mine), valve_ids(theirs, mine))
  var found: List<Detail> = [:title, :brief, :standard]
  for at, id in junctions {
    invariant found.has(:title) and found.has(:brief) and found.has(:standard)
    invariant every done in junctions[..at] {
      every of: OfJunction { found.has(:junction(done, of)) }
    }

    found += [
      :junction(id, :presence),
      :junction(id, :name),
      :junction(id, :kind),
      :junction(id, :spot),
    ]
  }

  spec before = found
  for at, id in valves {
    invariant every it in before { found.has(it) }
    invariant every done in valves[..at] {
      every of: OfValve { found.has(:valve(done, of)) }
    }

    found += [:valve(id, :presence), :valve(id, :tag), :valve(id, :bend), :valve(id, :sticking)]
  }

  found += [:closed, :bleeds]
  found
}

// Any change to a part counts as one to its presence, since removing the part would undo it. So
// does joining a valve to a junction, which the valve relies on.
fn is_changed(base: RoughDesign, later: RoughDesign, detail: Detail) -> Bool {
  (before, after) = (base.system, later.system)
  match detail {
    :junction(id, :presence) => before.junction(id) != after.junction(id)
      or after.valves.any(it => it.other_end(id) is not none and before.valve(it.id) is none)
    :valve(id, :presence) => before.valve(id) != after.valve(id)
    else => differs(later, base, detail)
  }
}

// Whether there's anything to choose between. If only one of us has a part, that's all there is.
pub fn is_at_odds(mine: RoughDesign, theirs: RoughDesign, detail: Detail) -> Bool {
  applies_to(mine.system, detail)
    and applies_to(theirs.system, detail)
    and differs(mine, theirs, detail)
}

// A part that isn't there has no name, tag or anything else to compare.
fn applies_to(system: System, detail: Detail) -> Bool {
  match detail {
    :junction(id, of) => of == :presence or system.junction(id) is not none
    :valve(id, of) => of == :presence or system.valve(id) is not none
    else => true
  }
}

// A valve that the other's answer has, but that `one` can't work, doesn't count as a difference.
fn differs(one: RoughDesign, other: RoughDesign, detail: Detail) -> Bool {
  match detail {
    :title => one.title != other.title
    :brief => one.brief != other.brief
    :standard => one.standard != other.standard
    :junction(id, of) => {
      (a, b) = (one.system.junction(id), other.system.junction(id))
      match of {
        :presence => (a is none) != (b is none)
        :name => a?.name != b?.name
        :kind => a?.kind != b?.kind
        :spot => a?.spot != b?.spot
      }
    }
    :valve(id, of) => {
      (a, b) = (one.system.valve(id), other.system.valve(id))
      match of {
        :presence => (a is none) != (b is none)
        :tag => a?.tag != b?.tag
        :bend => a?.from != b?.from or a?.to != b?.to
        :sticking => a?.is_stuck_open != b?.is_stuck_open
      }
    }
    :closed => one.answer.closed != other.answer.within(one.system).closed
    :bleeds => one.answer.bleeds != other.answer.within(one.system).bleeds
  }
}

// Returns my design, with this one thing as they have it.
pub fn with_theirs(mine: RoughDesign, theirs: RoughDesign, detail: Detail) -> RoughDesign {
  var design = copy mine
  (my, their) = (mine.system, theirs.system)
  match detail {
    :title => design.title = theirs.title
    :brief => design.brief = theirs.brief
    :standard => design.standard = theirs.standard
    :junction(changed, of) => design.system.junctions = junction_ids(their, my).filter_map(id => {
      if id == changed {
        their_junction(my.junction(id), their.junction(id), of)
      } else {
        my.junction(id)
      }
    })
    :valve(changed, of) => design.system.valves = valve_ids(their, my).filter_map(id => {
      if id == changed { their_valve(my.valve(id), their.valve(id), of) } else { my.valve(id) }
    })
    :closed => design.answer.closed = theirs.answer.closed
    :bleeds => design.answer.bleeds = theirs.answer.bleeds
  }

  // If the change that I'm giving up had dropped a valve from their answer, it goes back in.
  design.answer = Plan {
    closed: design.answer.closed + theirs.answer.closed.filter(id => not my.can_close(id)),
    bleeds: design.answer.bleeds + theirs.answer.bleeds.filter(id => not my.can_open(id)),
  }.within(design.system)

  design
}

fn their_junction(mine: Junction?, theirs: Junction?, of: OfJunction) -> Junction? {
  (some(my), some(their)) = (mine, theirs) else return if of == :presence { theirs } else { mine }
  match of {
    :presence => my
    :name => Junction { ..my, name: their.name }
    :kind => Junction { ..my, kind: their.kind }
    :spot => Junction { ..my, spot: their.spot }
  }
}

fn their_valve(mine: Valve?, theirs: Valve?, of: OfValve) -> Valve? {
  (some(my), some(their)) = (mine, theirs) else return if of == :presence { theirs } else { mine }
  match of {
    :presence => my
    :tag => Valve { ..my, tag: their.tag }
    :bend => Valve { ..my, from: their.from, to: their.to }
    :sticking => Valve { ..my, is_stuck_open: their.is_stuck_open }
  }
}
