// What the page calls an exercise.
import ../../src/exercises { Exercise }

pub fn numbered(number: Int?, title: Str) -> Text {
  if number is some(given) { "{given}. {title}" } else { title }
}

pub fn numbered_title(exercise: Exercise) -> Text {
  numbered(exercise.number, exercise.design.title)
}
