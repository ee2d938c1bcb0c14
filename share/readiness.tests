import unicode
import ./sketches { sketch }
import ./system { Spot }

// Puts the junctions of a sketch at these columns and rows, in the order that it first names them.
fn placed(words: Str, spots: [(Int, Int)]) -> System {
  System { junctions, valves } = take sketch(words)
  var moved = junctions
  for i, (column, row) in spots { moved[i].spot = Spot { column, row } }
  System { junctions: moved, valves }
}

fn single_block_problems(system: System) -> List<Text> {
  Readiness.of(system, :single_block, Plan {}).problems()
}

fn double_block_problems(system: System) -> List<Text> {
  Readiness.of(system, :double_block, Plan {}).problems()
}

test "a system that can be solved, and is clearly drawn, is ready" {
  expect Readiness.of(sketch("E-S S-A A=P P-X"), :single_block, Plan {}) == :ready
}

test "a system needs a source and just one pump" {
  expect single_block_problems(System {})
    == ["Add a pressure source.", "Add the pump to be repaired."]
  var two_pumps = sketch("S-P P-A")
  two_pumps.junctions[2].kind = :pump
  expect single_block_problems(two_pumps) == ["Only one pump can be the one to repair."]
}

test "everything has to be joined to a source" {
  expect single_block_problems(sketch("S-A P-X")) == ["Join P, X to a pressure source."]
}

test "a system that no plan can pass is refused, with the reason" {
  expect single_block_problems(sketch("S=A A=P"))
    == ["No plan can pass, since stuck valves join a source to the pump."]
  expect single_block_problems(sketch("S-P P-X X-E"))
    == ["No plan can pass, since isolating the pump always cuts off E."]
}

test "a single block exercise can't have a vent" {
  expect single_block_problems(sketch("U-S S-P P-V"))
    == ["A single block exercise can't have a vent. Remove U, V, or change the standard."]
}

test "a vent needs exactly one valve, which isn't stuck" {
  expect double_block_problems(sketch("S-P P-U U-V"))
    == ["U is a vent, so it needs exactly one valve."]
  expect double_block_problems(sketch("S-P P=U")) == ["V2 is a bleed, so it can't be stuck open."]
  var bare = sketch("S-P P-U")
  bare.valves.truncate(1)
  expect double_block_problems(bare) == ["U is a vent, so it needs exactly one valve."]
}

test "a vent is joined to a source through its bleed, if it's joined at all" {
  expect Readiness.of(sketch("S-P P-U"), :double_block, Plan {}) == :answer_fails(:unsafe)
  expect double_block_problems(sketch("S-P U-V")) == ["Join U, V to a pressure source."]
}

test "under double block and bleed, the answer has to pass" {
  system = placed("S-A A-P A-U P-V", [(0, 0), (1, 0), (2, 0), (1, 1), (2, 1)])
  expect Readiness.of(system, :double_block, Plan { closed: [1, 2], bleeds: [3, 4] }) == :ready
  expect Readiness.of(system, :double_block, Plan { closed: [2] }).problems()
    == ["The answer has to pass, but its result is “Single barrier”."]
}

test "names and tags have to tell the parts apart" {
  var unclear = sketch("S-A A-P")
  unclear.junctions[1].name = " s"
  unclear.valves[0].tag = " "
  expect single_block_problems(unclear)
    == ["More than one junction is called  s.", "Give every valve a tag."]
}

// All that Unicode calls invisible, the controls, the spaces, and the marks that a document leaves
// for a picture or an empty braille cell.
fn unseen_characters() -> List<Char> {
  List.filled_by(0x110000, code => code).filter_map(code => Char.of(code)).filter(c => {
    unicode.is_default_ignorable(c)
      or unicode.category(c) == :control
      or c.is_space()
      or c is '\u{fffc}' | '\u{2800}'
  })
}

fn problems_with_labels(first: Str, second: Str) -> List<Text> {
  var system = sketch("S-A A-P")
  (system.junctions[0].name, system.junctions[1].name) = (first, second)
  (system.valves[0].tag, system.valves[1].tag) = (first, second)
  single_block_problems(system)
}

test "no character that shows nothing makes a name or a tag, or tells two apart" {
  for c in unseen_characters() {
    expect problems_with_labels("{c} {c}", "X")
      == ["Give every junction a name.", "Give every valve a tag."]
    for lookalike in ["{c}é 2", "é 2{c}", "é {c}2", "é {c} 2"] {
      expect problems_with_labels(lookalike, "é 2")
        == ["More than one junction is called é 2.", "More than one valve is called é 2."]
    }
  }
}

test "whatever does show still tells two names apart" {
  (first, second) = each(("e", "é"), ("V 2", "V2"), ("海", "海水"), ("👩‍🔧", "👩"), ("-", "."))
  expect problems_with_labels(first, second).is_empty()
}

test "a drawing mustn't suggest a joint that isn't there" {
  expect single_block_problems(sketch("S-A S-P")) == ["The pipe of V2 runs through A."]
  expect single_block_problems(placed("S-A S-P", [(0, 0), (2, 1), (3, 2)]))
    == ["The pipes of V1 and V2 overlap."]
  expect single_block_problems(placed("S-P P-S", [(0, 0), (1, 1)]))
    == ["V1 and V2 join the same two junctions."]
  expect single_block_problems(placed("S-P", [(1, 1), (1, 1)])) == ["S and P are on the same spot."]
}

test "pipes may cross, but not at a valve or a bend" {
  expect Readiness.of(placed("S-P T-X", [(0, 1), (3, 1), (1, 0), (1, 3)]), :single_block, Plan {})
    == :ready
  expect not single_block_problems(placed("S-P T-X", [(0, 1), (2, 1), (1, 0), (1, 3)])).is_empty()
  expect not single_block_problems(placed("S-P T-X", [(0, 2), (2, 1), (5, 2), (2, 3)])).is_empty()
}

// Walks a pipe one spot at a time, across and then up or down. It shares no code with courses.stet.
fn walk(from: (Int, Int), to: (Int, Int)) -> List<(Int, Int)> {
  var spots: List<(Int, Int)> = [from], column = from.0, row = from.1
  while (column, row) != to {
    if column != to.0 {
      column += (to.0 - column).clamp(-1, 1)
    } else {
      row += (to.1 - row).clamp(-1, 1)
    }

    spots.push((column, row))
  }

  spots
}

// Returns the way that a pipe goes through a spot, or none if it ends, bends or has its valve
// there.
fn heading_at(pipe: [(Int, Int)], spot: (Int, Int)) -> Text? {
  at = try pipe.find(spot)
  (before, after) = (try pipe.get(at - 1), try pipe.get(at + 1))
  across = (pipe[pipe.size - 1].0 - pipe[0].0).abs()
  upright = pipe.size - 1 - across
  if 2 * at == (if upright > across { 2 * across + upright } else { across }) { return none }
  if before.1 == after.1 { "across" } else if before.0 == after.0 { "upright" } else { none }
}

test "on a small grid, two separate pipes are accepted just when they only meet at plain crossings" {
  spots = List.filled_by(16, i => (i % 4, i / 4))
  pairs = spots.flat_map(from => spots.filter(to => to != from).map(to => (from, to)))
  for (a, b) in pairs {
    for (c, d) in pairs {
      (first, second) = (walk(a, b), walk(c, d))
      is_clear = first.filter(spot => second.has(spot)).all(spot => {
        heading_at(first, spot) is some(mine)
          and heading_at(second, spot) is some(theirs)
          and mine != theirs
      })

      expect drawing_problems(placed("S-P T-X", [a, b, c, d])).is_empty() == is_clear
    }
  }
}

test "a valve has to join two junctions that exist" {
  var loose = sketch("S-P P-A")
  loose.junctions.truncate(2)
  expect single_block_problems(loose) == ["V2 has lost a junction. Remove it."]
  expect single_block_problems(sketch("S-P P-P")) == ["V2 joins a junction to itself."]
}
