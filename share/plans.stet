// What a trainee or an instructor would do to a system's valves.
import ./system { System }

// The ids of the valves that it closes, and of the bleeds that it opens. They're kept apart so that
// a tick can't come to mean the opposite when a valve becomes a bleed.
pub data Plan { closed: List<Int> = [], bleeds: List<Int> = [] }

// Returns the ids of the valves that it closes, and of the bleeds that it doesn't open. The marking
// and the drawings go by these, and call them `shut`.
pub fn Plan.shut_valves(self, system: System) -> List<Int> {
  claim every valve in system.valves {
    result.has(valve.id)
      == (@closed.has(valve.id)
        or (system.is_bleed(valve) and not valve.is_stuck_open and not @bleeds.has(valve.id)))
  }

  claim terminates
  claim never panics

  unopened = system.valves.filter(
    valve => system.is_bleed(valve) and not valve.is_stuck_open and not @bleeds.has(valve.id)
  )
  @closed + unopened.map(valve => valve.id)
}

pub fn Plan.is_possible(self, system: System) -> Bool {
  claim result
    == ((every id in @closed {
      any valve in system.valves {
        valve.id == id and not valve.is_stuck_open and not system.is_bleed(valve)
      }
    })
      and every id in @bleeds {
        any valve in system.valves {
          valve.id == id and not valve.is_stuck_open and system.is_bleed(valve)
        }
      })

  @closed.all(id => system.can_close(id)) and @bleeds.all(id => system.can_open(id))
}

// Drops any valve that has been removed, has stuck, or has become or stopped being a bleed. The
// rest come once each, in the system's order.
pub fn Plan.within(self, system: System) -> Plan {
  claim every id: Int {
    result.closed.has(id) == (@closed.has(id) and system.can_close(id))
  }

  claim every id: Int {
    result.bleeds.has(id) == (@bleeds.has(id) and system.can_open(id))
  }

  claim result.closed.all_distinct(id => id) and result.bleeds.all_distinct(id => id)

  ids = system.valves.map(valve => valve.id)
  Plan {
    closed: ids.filter(id => @closed.has(id) and system.can_close(id)),
    bleeds: ids.filter(id => @bleeds.has(id) and system.can_open(id)),
  }
}

// Ticks a valve to close or a bleed to open, or takes the tick back.
pub fn Plan.toggled(self, system: System, valve_id: Int) -> Plan {
  var plan = copy self
  edit ticked = if system.can_open(valve_id) { plan.bleeds } else { plan.closed }
  if ticked.has(valve_id) { ticked.retain(id => id != valve_id) } else { ticked.push(valve_id) }
  plan
}
