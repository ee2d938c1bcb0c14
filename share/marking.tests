import ./sketches { DrawnValve, drawn_system, every_route, sketch }

// The pump has a feed on each side, and the essential equipment hangs off one of them.
const two_feeds = "S-A A-P P-B B-T A-E"

test "any plan that meets both conditions passes, however wasteful it is" {
  expect single_block_outcome(sketch(two_feeds), [2, 3]) == :passed
  expect single_block_outcome(sketch(two_feeds), [2, 4]) == :passed
  expect single_block_outcome(sketch(two_feeds), [2, 3, 4]) == :passed
}

test "pressure comes back through the pump's outlet" {
  expect single_block_outcome(sketch(two_feeds), [2]) == :unsafe
  expect single_block_outcome(sketch(two_feeds), []) == :unsafe
}

test "isolating the pump isn't enough if essential equipment loses its supply" {
  expect single_block_outcome(sketch(two_feeds), [1, 4]) == :supply_lost
  expect single_block_outcome(sketch("S-P S-E S-F"), [1, 3]) == :supply_lost
}

test "a plan that's wrong in both ways is called unsafe" {
  expect single_block_outcome(sketch(two_feeds), [2, 5]) == :unsafe
}

test "pressure passes through equipment, and through a valve that's stuck open" {
  expect single_block_outcome(sketch("S-X X-P"), []) == :unsafe
  expect single_block_outcome(sketch("S-A A=P"), [2]) == :unsafe
  expect single_block_outcome(sketch("S-A A=P"), [1]) == :passed
}

test "any one source is supply enough" {
  expect single_block_outcome(sketch("S-P S-E T-E"), [1, 2]) == :passed
}

test "the outcome agrees with trying every route" (drawn: List<DrawnValve>) {
  (system, shut) = drawn_system(drawn)
  is_unsafe = not every_route(system, shut, Int('P')).is_empty()
  is_lost =
    system.junctions.any(it => it.name == "E") and every_route(system, shut, Int('E')).is_empty()
  expected: Outcome = if is_unsafe { :unsafe } else if is_lost { :supply_lost } else { :passed }
  expect single_block_outcome(system, shut) == expected
}
