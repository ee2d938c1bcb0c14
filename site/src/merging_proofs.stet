// What the claims in merging.stet mean. None of it is built.
part of merging

// What I haven't changed is as they saved it, and what only I have changed is as I left it.
spec fn loses_nothing<T: Equal>(base: T, mine: T, theirs: T, together: T) -> Bool {
  (if mine == base { together == theirs }) and (if theirs == base { together == mine })
}

// That goes for each part, including one that's added or removed. If we both still have a part, it
// goes for each thing about it too, and if they've removed one that I'd changed, I still have it.
spec fn loses_no_part(base: System, mine: System, theirs: System, together: System) -> Bool {
  (every id: Int {
    loses_no_junction(
      base.junction(id),
      mine.junction(id),
      theirs.junction(id),
      together.junction(id),
    )
  })
    and every id: Int {
      loses_no_valve(base.valve(id), mine.valve(id), theirs.valve(id), together.valve(id))
    }
}

spec fn loses_no_junction(
  base: Junction?,
  mine: Junction?,
  theirs: Junction?,
  together: Junction?,
) -> Bool {
  loses_nothing(base, mine, theirs, together)
    and (if mine != base and theirs is none { together == mine })
    and if mine is not none and theirs is not none {
      loses_nothing(base?.name, mine?.name, theirs?.name, together?.name)
        and loses_nothing(base?.kind, mine?.kind, theirs?.kind, together?.kind)
        and loses_nothing(base?.spot, mine?.spot, theirs?.spot, together?.spot)
    }
}

spec fn loses_no_valve(base: Valve?, mine: Valve?, theirs: Valve?, together: Valve?) -> Bool {
  loses_nothing(base, mine, theirs, together)
    and (if mine != base and theirs is none { together == mine })
    and if mine is not none and theirs is not none {
      loses_nothing(base?.tag, mine?.tag, theirs?.tag, together?.tag)
        and loses_nothing(ends(base), ends(mine), ends(theirs), ends(together))
        and loses_nothing(
          base?.is_stuck_open,
          mine?.is_stuck_open,
          theirs?.is_stuck_open,
          together?.is_stuck_open,
        )
    }
}

pub spec fn ends(valve: Valve?) -> (Int, Int)? { valve.map(it => (it.from, it.to)) }
