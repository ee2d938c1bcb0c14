// An exercise can be deleted or attempted while it's being edited.
import ../../src/exercises { Exercise }

// Why the work can then only be saved as a new draft.
pub type Obstacle = deleted | attempted

pub fn Obstacle.of(saved: Exercise?, is_attempted: Bool) -> Obstacle? {
  if saved is none { :deleted } else if is_attempted { :attempted } else { none }
}

pub table Obstacle.warning(self) -> Str {
  :deleted   => "Someone has deleted this exercise. You can save your work as a new draft."
  :attempted => "Someone has attempted this exercise, so it can't be edited. You can save your changes as a new draft."
}

// Lets the editor carry on after a deletion.
pub helper last_known(saved: Exercise?) {
  var last_seen = saved

  // It's none if the exercise was deleted before the editor opened.
  pub live exercise = if saved is none { @last_seen } else { saved }

  task remember {
    restart on saved

    if saved is not none { @last_seen = saved }
  }
}
