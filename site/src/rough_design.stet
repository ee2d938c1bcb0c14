// A design while it's being edited.
import calls
import ../../share/plans { Plan }
import ../../share/system { Brief, Design, Standard, System, Title, max_junctions, max_valves }

// It has a Design's fields without their limits, so it may have a blank title, or too many parts.
pub data RoughDesign { title: Text, brief: Text, standard: Standard, system: System, answer: Plan }

pub fn RoughDesign.of(design: Design) -> RoughDesign {
  Design { title, brief, standard, system, answer } = design
  RoughDesign { title, brief, standard, system, answer }
}

// Fails if there are too many parts. The form has checked the title and the brief.
pub fn RoughDesign.checked(self, title: Title, brief: Brief) -> Design {
  check_junction_count(@system.junctions.size)
  check_valve_count(@system.valves.size)
  Design { title, brief, system: @system, standard: @standard, answer: @answer }
}

pub fn check_junction_count(count: Int) {
  if count > max_junctions {
    fail calls.invalid("A system can have up to {max_junctions} junctions.")
  }
}

pub fn check_valve_count(count: Int) {
  if count > max_valves {
    fail calls.invalid("A system can have up to {max_valves} valves.")
  }
}
