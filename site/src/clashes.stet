// The things that two instructors have both changed in different ways, and so have to be chosen
// between.
import ../../share/plans { Plan }
import ../../share/system { Junction, System, Valve }
import ./merging { Content, junction_ids, valve_ids }

// One thing that's kept or given up by itself.
pub type Detail =
  | title
  | brief
  | standard
  | junction(Int, OfJunction)
  | valve(Int, OfValve)
  | closed
  | bleeds

// `presence` is whether the part is there at all.
pub type OfJunction = presence | name | kind | spot
pub type OfValve = presence | tag | bend | sticking

// `together` is the merge of the other three.
pub fn clashes(base: Content, mine: Content, theirs: Content, together: Content) -> List<Detail> {
  var details: List<Detail> = [:title, :brief, :standard]
  for id in junction_ids(theirs.system, mine.system) {
    details += OfJunction.all.map(it => Detail.junction(id, it))
  }

  for id in valve_ids(theirs.system, mine.system) {
    details += OfValve.all.map(it => Detail.valve(id, it))
  }

  details += [:closed, :bleeds]
  details.filter(it => {
    is_changed(base, mine, it) and is_changed(base, theirs, it) and is_at_odds(together, theirs, it)
  })
}

// A valve that has only dropped out of the answer doesn't count as a change to that.
fn is_changed(base: Content, later: Content, detail: Detail) -> Bool {
  match detail {
    :title => base.title != later.title
    :brief => base.brief != later.brief
    :standard => base.standard != later.standard
    :junction(id, of) => {
      (before, after) = (base.system.junction(id), later.system.junction(id))
      match of {
        :presence => before != after
        :name => before?.name != after?.name
        :kind => before?.kind != after?.kind
        :spot => before?.spot != after?.spot
      }
    }
    :valve(id, of) => {
      (before, after) = (base.system.valve(id), later.system.valve(id))
      match of {
        :presence => before != after
        :tag => before?.tag != after?.tag
        :bend => before?.from != after?.from or before?.to != after?.to
        :sticking => before?.is_stuck_open != after?.is_stuck_open
      }
    }
    :closed => base.answer.within(later.system).closed != later.answer.closed
    :bleeds => base.answer.within(later.system).bleeds != later.answer.bleeds
  }
}

pub fn is_at_odds(mine: Content, theirs: Content, detail: Detail) -> Bool {
  with_theirs(mine, theirs, detail) != mine
}

// Returns my content, with this one thing as they have it.
pub fn with_theirs(mine: Content, theirs: Content, detail: Detail) -> Content {
  var content = copy mine
  (my, their) = (mine.system, theirs.system)
  match detail {
    :title => content.title = theirs.title
    :brief => content.brief = theirs.brief
    :standard => content.standard = theirs.standard
    :junction(changed, of) => content.system.junctions = junction_ids(their, my).filter_map(id => {
      if id == changed {
        their_junction(my.junction(id), their.junction(id), of)
      } else {
        my.junction(id)
      }
    })
    :valve(changed, of) => content.system.valves = valve_ids(their, my).filter_map(id => {
      if id == changed { their_valve(my.valve(id), their.valve(id), of) } else { my.valve(id) }
    })
    :closed => content.answer.closed = theirs.answer.closed
    :bleeds => content.answer.bleeds = theirs.answer.bleeds
  }

  // If the change that I'm giving up had dropped a valve from their answer, it goes back in.
  content.answer = Plan {
    closed: content.answer.closed + theirs.answer.closed.filter(id => not my.can_close(id)),
    bleeds: content.answer.bleeds + theirs.answer.bleeds.filter(id => not my.can_open(id)),
  }.within(content.system)

  content
}

fn their_junction(mine: Junction?, theirs: Junction?, of: OfJunction) -> Junction? {
  (some(my), some(their)) = (mine, theirs) else return if of == :presence { theirs } else { mine }
  match of {
    :presence => my
    :name => Junction { ..my, name: their.name }
    :kind => Junction { ..my, kind: their.kind }
    :spot => Junction { ..my, spot: their.spot }
  }
}

fn their_valve(mine: Valve?, theirs: Valve?, of: OfValve) -> Valve? {
  (some(my), some(their)) = (mine, theirs) else return if of == :presence { theirs } else { mine }
  match of {
    :presence => my
    :tag => Valve { ..my, tag: their.tag }
    :bend => Valve { ..my, from: their.from, to: their.to }
    :sticking => Valve { ..my, is_stuck_open: their.is_stuck_open }
  }
}
