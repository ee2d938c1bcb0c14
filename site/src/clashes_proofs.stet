// What the proofs in clashes.stet and unsaved.stet rest on. None of it is built.
part of clashes

spec fn is_listed(theirs: System, mine: System, detail: Detail) -> Bool {
  match detail {
    :junction(id, _) => theirs.junction(id) is not none or mine.junction(id) is not none
    :valve(id, _) => theirs.valve(id) is not none or mine.valve(id) is not none
    else => true
  }
}

// Where nothing clashes, the merge has all that they changed, apart from the answer.
pub proof fn unasked_changes_stand(
  base: RoughDesign,
  mine: RoughDesign,
  theirs: RoughDesign,
  together: RoughDesign,
) {
  require together == merged(base, mine, theirs)
  require clashes(base, mine, theirs, together).is_empty()
  claim has_their_changes(base, theirs, together)

  prove every id: Int {
    junction_stands(
      base.system.junction(id),
      theirs.system.junction(id),
      together.system.junction(id),
    )
  } by {
    prove not is_clash(base, mine, theirs, together, :junction(id, :presence))
    prove not is_clash(base, mine, theirs, together, :junction(id, :name))
    prove not is_clash(base, mine, theirs, together, :junction(id, :kind))
    prove not is_clash(base, mine, theirs, together, :junction(id, :spot))
  }

  prove every id: Int {
    valve_stands(base.system.valve(id), theirs.system.valve(id), together.system.valve(id))
  } by {
    prove not is_clash(base, mine, theirs, together, :valve(id, :presence))
    prove not is_clash(base, mine, theirs, together, :valve(id, :tag))
    prove not is_clash(base, mine, theirs, together, :valve(id, :bend))
    prove not is_clash(base, mine, theirs, together, :valve(id, :sticking))
  }

  prove not is_clash(base, mine, theirs, together, :title)
  prove not is_clash(base, mine, theirs, together, :brief)
  prove not is_clash(base, mine, theirs, together, :standard)
}

pub spec fn has_their_changes(
  base: RoughDesign,
  theirs: RoughDesign,
  together: RoughDesign,
) -> Bool {
  stands(base.title, theirs.title, together.title)
    and stands(base.brief, theirs.brief, together.brief)
    and stands(base.standard, theirs.standard, together.standard)
    and (every id: Int {
      junction_stands(
        base.system.junction(id),
        theirs.system.junction(id),
        together.system.junction(id),
      )
    })
    and every id: Int {
      valve_stands(base.system.valve(id), theirs.system.valve(id), together.system.valve(id))
    }
}

spec fn junction_stands(base: Junction?, theirs: Junction?, together: Junction?) -> Bool {
  stands(base?.name, theirs?.name, together?.name)
    and stands(base?.kind, theirs?.kind, together?.kind)
    and stands(base?.spot, theirs?.spot, together?.spot)
}

spec fn valve_stands(base: Valve?, theirs: Valve?, together: Valve?) -> Bool {
  stands(base?.tag, theirs?.tag, together?.tag)
    and stands(ends(base), ends(theirs), ends(together))
    and stands(base?.is_stuck_open, theirs?.is_stuck_open, together?.is_stuck_open)
}

spec fn stands<T: Equal>(base: T, theirs: T, together: T) -> Bool {
  theirs == base or together == theirs
}
