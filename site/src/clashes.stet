// The things that two instructors have both changed in different ways, and so have to be chosen
// between.
import ../../share/plans { Plan }
import ../../share/system { Junction, System, Valve }
import ./merging { Content, ends, junction_ids, merged, valve_ids }

// One thing that's kept or given up by itself.
pub type Detail =
  | title
  | brief
  | standard
  | junction(Int, OfJunction)
  | valve(Int, OfValve)
  | closed
  | bleeds

// `presence` is whether the part is there at all.
pub type OfJunction = presence | name | kind | spot
pub type OfValve = presence | tag | bend | sticking

// `together` is the merge of the other three.
pub fn clashes(base: Content, mine: Content, theirs: Content, together: Content) -> List<Detail> {
  claim every detail: Detail {
    if result.has(detail) { is_at_odds(together, theirs, detail) }
  }

  claim every detail: Detail {
    if is_clash(base, mine, theirs, together, detail)
        and is_listed(theirs.system, mine.system, detail) {
      result.has(detail)
    }
  }

  details(theirs.system, mine.system).filter(it => is_clash(base, mine, theirs, together, it))
}

fn is_clash(
  base: Content,
  mine: Content,
  theirs: Content,
  together: Content,
  detail: Detail,
) -> Bool {
  is_changed(base, mine, detail)
    and is_changed(base, theirs, detail)
    and is_at_odds(together, theirs, detail)
}

spec fn is_listed(theirs: System, mine: System, detail: Detail) -> Bool {
  match detail {
    :junction(id, _) => theirs.junction(id) is not none or mine.junction(id) is not none
    :valve(id, _) => theirs.valve(id) is not none or mine.valve(id) is not none
    else => true
  }
}

fn details(theirs: System, mine: System) -> List<Detail> {
  claim every detail: Detail {
    if is_listed(theirs, mine, detail) { result.has(detail) }
  }

  (junctions, valves) = (junction_ids(theirs, mine), valve_ids(theirs, mine))
  var found: List<Detail> = [:title, :brief, :standard]
  for at, id in junctions {
    invariant found.has(:title) and found.has(:brief) and found.has(:standard)
    invariant every done in junctions[..at] {
      every of: OfJunction { found.has(:junction(done, of)) }
    }

    found += [
      :junction(id, :presence),
      :junction(id, :name),
      :junction(id, :kind),
      :junction(id, :spot),
    ]
  }

  spec before = found
  for at, id in valves {
    invariant every it in before { found.has(it) }
    invariant every done in valves[..at] {
      every of: OfValve { found.has(:valve(done, of)) }
    }

    found += [:valve(id, :presence), :valve(id, :tag), :valve(id, :bend), :valve(id, :sticking)]
  }

  found += [:closed, :bleeds]
  found
}

// Joining a valve to a junction counts as a change to its presence, which the valve relies on. A
// valve that has only dropped out of the answer doesn't count as a change to that.
fn is_changed(base: Content, later: Content, detail: Detail) -> Bool {
  match detail {
    :title => base.title != later.title
    :brief => base.brief != later.brief
    :standard => base.standard != later.standard
    :junction(id, of) => {
      (before, after) = (base.system.junction(id), later.system.junction(id))
      match of {
        :presence => before != after
          or later.system.valves.any(
            it => it.other_end(id) is not none and base.system.valve(it.id) is none
          )
        :name => before?.name != after?.name
        :kind => before?.kind != after?.kind
        :spot => before?.spot != after?.spot
      }
    }
    :valve(id, of) => {
      (before, after) = (base.system.valve(id), later.system.valve(id))
      match of {
        :presence => before != after
        :tag => before?.tag != after?.tag
        :bend => before?.from != after?.from or before?.to != after?.to
        :sticking => before?.is_stuck_open != after?.is_stuck_open
      }
    }
    :closed => base.answer.within(later.system).closed != later.answer.closed
    :bleeds => base.answer.within(later.system).bleeds != later.answer.bleeds
  }
}

// Whether there's anything to choose between. If only one of us has a part, that's all there is.
pub fn is_at_odds(mine: Content, theirs: Content, detail: Detail) -> Bool {
  (is_presence, i_lack_it, they_lack_it) = match detail {
    :junction(id, of) =>
      (of == :presence, mine.system.junction(id) is none, theirs.system.junction(id) is none)
    :valve(id, of) =>
      (of == :presence, mine.system.valve(id) is none, theirs.system.valve(id) is none)
    else => (false, false, false)
  }

  if i_lack_it != they_lack_it {
    is_presence
  } else {
    not is_presence and is_changed(theirs, mine, detail)
  }
}

// Returns my content, with this one thing as they have it.
pub fn with_theirs(mine: Content, theirs: Content, detail: Detail) -> Content {
  var content = copy mine
  (my, their) = (mine.system, theirs.system)
  match detail {
    :title => content.title = theirs.title
    :brief => content.brief = theirs.brief
    :standard => content.standard = theirs.standard
    :junction(changed, of) => content.system.junctions = junction_ids(their, my).filter_map(id => {
      if id == changed {
        their_junction(my.junction(id), their.junction(id), of)
      } else {
        my.junction(id)
      }
    })
    :valve(changed, of) => content.system.valves = valve_ids(their, my).filter_map(id => {
      if id == changed { their_valve(my.valve(id), their.valve(id), of) } else { my.valve(id) }
    })
    :closed => content.answer.closed = theirs.answer.closed
    :bleeds => content.answer.bleeds = theirs.answer.bleeds
  }

  // If the change that I'm giving up had dropped a valve from their answer, it goes back in.
  content.answer = Plan {
    closed: content.answer.closed + theirs.answer.closed.filter(id => not my.can_close(id)),
    bleeds: content.answer.bleeds + theirs.answer.bleeds.filter(id => not my.can_open(id)),
  }.within(content.system)

  content
}

fn their_junction(mine: Junction?, theirs: Junction?, of: OfJunction) -> Junction? {
  (some(my), some(their)) = (mine, theirs) else return if of == :presence { theirs } else { mine }
  match of {
    :presence => my
    :name => Junction { ..my, name: their.name }
    :kind => Junction { ..my, kind: their.kind }
    :spot => Junction { ..my, spot: their.spot }
  }
}

fn their_valve(mine: Valve?, theirs: Valve?, of: OfValve) -> Valve? {
  (some(my), some(their)) = (mine, theirs) else return if of == :presence { theirs } else { mine }
  match of {
    :presence => my
    :tag => Valve { ..my, tag: their.tag }
    :bend => Valve { ..my, from: their.from, to: their.to }
    :sticking => Valve { ..my, is_stuck_open: their.is_stuck_open }
  }
}

// Where nothing clashes, the merge has all that they changed, apart from the answer.
pub proof fn unasked_changes_stand(
  base: Content,
  mine: Content,
  theirs: Content,
  together: Content,
) {
  require together == merged(base, mine, theirs)
  require clashes(base, mine, theirs, together).is_empty()
  claim has_their_changes(base, theirs, together)

  prove every id: Int {
    junction_stands(
      base.system.junction(id),
      theirs.system.junction(id),
      together.system.junction(id),
    )
  } by {
    prove not is_clash(base, mine, theirs, together, :junction(id, :presence))
    prove not is_clash(base, mine, theirs, together, :junction(id, :name))
    prove not is_clash(base, mine, theirs, together, :junction(id, :kind))
    prove not is_clash(base, mine, theirs, together, :junction(id, :spot))
  }

  prove every id: Int {
    valve_stands(base.system.valve(id), theirs.system.valve(id), together.system.valve(id))
  } by {
    prove not is_clash(base, mine, theirs, together, :valve(id, :presence))
    prove not is_clash(base, mine, theirs, together, :valve(id, :tag))
    prove not is_clash(base, mine, theirs, together, :valve(id, :bend))
    prove not is_clash(base, mine, theirs, together, :valve(id, :sticking))
  }

  prove not is_clash(base, mine, theirs, together, :title)
  prove not is_clash(base, mine, theirs, together, :brief)
  prove not is_clash(base, mine, theirs, together, :standard)
}

pub spec fn has_their_changes(base: Content, theirs: Content, together: Content) -> Bool {
  stands(base.title, theirs.title, together.title)
    and stands(base.brief, theirs.brief, together.brief)
    and stands(base.standard, theirs.standard, together.standard)
    and (every id: Int {
      junction_stands(
        base.system.junction(id),
        theirs.system.junction(id),
        together.system.junction(id),
      )
    })
    and every id: Int {
      valve_stands(base.system.valve(id), theirs.system.valve(id), together.system.valve(id))
    }
}

spec fn junction_stands(base: Junction?, theirs: Junction?, together: Junction?) -> Bool {
  stands(base?.name, theirs?.name, together?.name)
    and stands(base?.kind, theirs?.kind, together?.kind)
    and stands(base?.spot, theirs?.spot, together?.spot)
}

spec fn valve_stands(base: Valve?, theirs: Valve?, together: Valve?) -> Bool {
  stands(base?.tag, theirs?.tag, together?.tag)
    and stands(ends(base), ends(theirs), ends(together))
    and stands(base?.is_stuck_open, theirs?.is_stuck_open, together?.is_stuck_open)
}

spec fn stands<T: Equal>(base: T, theirs: T, together: T) -> Bool {
  theirs == base or together == theirs
}
