// Putting things into sentences.

// Joins names as in "A, B and C".
pub fn in_words(names: [Text]) -> Text {
  last = names.last() else return ""
  if names.size == 1 { last } else { "{names[..names.size - 1].join(", ")} and {last}" }
}

expect in_words(["V1"]) == "V1" and in_words(["V1", "V2", "V3"]) == "V1, V2 and V3"
