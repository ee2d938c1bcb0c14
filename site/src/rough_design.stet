// A design while it's being edited.
import ../../share/plans { Plan }
import ../../share/system { Design, Standard, System }

// It has a Design's fields without their limits, so it may have a blank title, or too many parts.
pub data RoughDesign { title: Text, brief: Text, standard: Standard, system: System, answer: Plan }

pub fn RoughDesign.of(design: Design) -> RoughDesign {
  Design { title, brief, standard, system, answer } = design
  RoughDesign { title, brief, standard, system, answer }
}
