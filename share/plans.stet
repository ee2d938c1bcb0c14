// What a trainee or an instructor would do to a system's valves.
import ./system { System }

// The ids of the valves that it closes, and of the bleeds that it opens. They're kept apart so that
// a tick can't come to mean the opposite when a valve becomes a bleed.
pub data Plan { closed: List<Int> = [], bleeds: List<Int> = [] }

// Returns the ids of all the valves that it leaves closed, including the bleeds that it doesn't
// open.
pub fn Plan.shut_valves(self, system: System) -> List<Int> {
  claim every valve in system.valves {
    result.has(valve.id)
      == (@closed.has(valve.id) or (system.is_bleed(valve) and not @bleeds.has(valve.id)))
  }

  unopened = system.valves.filter(valve => system.is_bleed(valve) and not @bleeds.has(valve.id))
  @closed + unopened.map(valve => valve.id)
}
