import ./plans { Plan }
import ./sketches { DrawnValve, drawn_system, every_plan, every_route, sketch, spelled }

// Returns the letters of what's cut off needlessly, and of what's cut off unavoidably.
fn lost(words: Str, shut: [Int]) -> (Text, Text) {
  found = losses(sketch(words), shut, :best_plan)
  (spelled(found.needless.map(it => it.id)), spelled(found.rest.map(it => it.id)))
}

test "equipment that only the pump feeds can't be kept" {
  expect lost("S-A A-P P-X A-Y", [2]) == ("", "X")
}

test "closing a valve too far upstream cuts equipment off needlessly" {
  expect lost("S-A A-P P-X A-Y A-E", [1]) == ("YE", "X")
}

test "a stuck valve takes more equipment out with the pump" {
  expect lost("S-A A=P A-Y S-X", [1]) == ("", "Y")
}

test "equipment that can be fed round the other way isn't unavoidable" {
  expect lost("S-P P-X X-B B-S", [1, 2, 4]) == ("X", "")
}

test "beside an answer, a loss is needless just when the answer avoids it" {
  system = sketch("S-A A-B B-P B-U P-V B-Z A-Y S-X")
  design = Design {
    title: "Sketch",
    system,
    standard: :double_block,
    answer: Plan { closed: [2, 3, 8], bleeds: [4, 5] },
  }

  expect spelled(kept_by_answer(design)) == "Y"
  expect kept_by_answer(Design { ..design, standard: :single_block }).is_empty()

  // X stays supplied, though the answer cuts it off.
  found = losses(system, [1, 3], :answer(kept_by_answer(design)))
  expect (found.needless.map(it => it.name), found.rest.map(it => it.name)) == (["Y"], ["Z"])
}

test "a loss is needless just when some isolating plan avoids it" (drawn: List<DrawnValve>) {
  (system, shut) = drawn_system(drawn[..min(drawn.size, 5)])
  isolating = every_plan(system).filter(plan => every_route(system, plan, Int('P')).is_empty())
  if isolating.is_empty() { return }

  needless = system.junctions.filter(it => {
    it.name is "E" | "X" | "Y"
      and every_route(system, shut, it.id).is_empty()
      and isolating.any(plan => not every_route(system, plan, it.id).is_empty())
  })

  expect losses(system, shut, :best_plan).needless == needless
}
