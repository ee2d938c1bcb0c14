import ../../share/plans { Plan }
import ../../share/sketches { sketch }
import ../../share/system { Kind, Spot }
import ./building { Change, changed }

// Its valves are V1 to V3, and the bleeds V4 and V5.
fn original() -> Design {
  Design {
    title: "Line",
    system: sketch("S-A A-P P-X A-U P-V"),
    standard: :double_block,
    answer: Plan { closed: [1, 2], bleeds: [4] },
  }
}

type Step = retitle(Text) | rewrite(Text) | build(Change) | tick(Int)

// Takes a step as the editor does. One that it refuses changes nothing.
fn after(design: Design, steps: [Step]) -> Design {
  var next = copy design
  for step in steps {
    match step {
      :retitle(title) => next.title = title
      :rewrite(brief) => next.brief = brief
      :build(change) => next.system = changed(next.system, change) catch _ { continue }
      :tick(id) => next.answer = next.answer.toggled(next.system, id)
    }

    next.answer = next.answer.within(next.system)
  }

  next
}

fn work_after(mine: [Step], theirs: [Step]) -> UnsavedWork {
  UnsavedWork.of(original())
    .changed_to(RoughDesign.of(after(original(), mine)))
    .on_top_of(after(original(), theirs))
}

fn id_of(name: Str) -> Int {
  original().system.junctions.first_where(it => it.name == name)?.id else never
}

fn asked(work: UnsavedWork) -> List<Text> { work.questions.map(it => it.text) }

test "each clash is put in words" {
  (a, too) = (id_of("A"), ", and you had changed that too.")
  cases: List<(Step, Step, Text)> = [
    (:retitle("Mine"), :retitle("Theirs"), "changed the title to “Theirs”{too}"),
    (:rewrite("Mine"), :rewrite("Theirs"), "changed the brief to “Theirs”{too}"),
    (:tick(3), :tick(1), "changed the valves that the answer closes to V2{too}"),
    (:tick(5), :tick(4), "changed the bleeds that the answer opens to none{too}"),
    (
      :build(:rename(a, "In")),
      :build(:rename(a, "Out")),
      "changed the name of junction A (your “In”) to “Out”{too}",
    ),
    (
      :build(:set_kind(a, :source)),
      :build(:set_kind(a, :essential)),
      "changed the kind of junction A to “Essential equipment”{too}",
    ),
    (
      :build(:move(a, Spot { column: 9, row: 6 })),
      :build(:move(a, Spot { column: 8, row: 5 })),
      "changed the place of junction A to column 9, row 6{too}",
    ),
    (
      :build(:retag(3, "In")),
      :build(:retag(3, "Out")),
      "changed the tag of valve V3 (your “In”) to “Out”{too}",
    ),
    (:build(:flip(3)), :build(:remove(:valve(3))), "removed valve V3, which you had changed."),
    (
      :build(:remove(:junction(a))),
      :build(:rename(a, "Out")),
      "changed junction A, which you had removed.",
    ),
  ]

  for (mine, theirs, text) in cases {
    expect asked(work_after([mine], [theirs])) == ["Someone has {text}"]
  }
}

test "I'm asked before I remove a junction that they've joined a valve to" {
  work =
    work_after([:build(:remove(:junction(id_of("X"))))], [:build(:join(9, id_of("S"), id_of("X")))])
  expect asked(work) == ["Someone has changed junction X, which you had removed."]
}

test "changes to different things about one junction, or the same change, need no question" {
  a = id_of("A")
  (rename, move) = (Step.build(:rename(a, "In")), Step.build(:move(a, Spot { column: 9, row: 6 })))
  work = work_after([rename], [move])
  expect asked(work).is_empty() and work.mine == RoughDesign.of(after(original(), [rename, move]))
  expect work_after([rename], [rename]).is_empty()
}

test "a valve that only drops out of one answer doesn't clash with a tick in the other" {
  (stick, tick) = (Step.build(:set_stuck(1, true)), Step.tick(3))
  work = each(work_after([stick], [tick]), work_after([tick], [stick]))
  expect asked(work).is_empty() and work.dropped.is_empty() and work.mine.answer.closed == [2, 3]
}

test "a new tick that can't be kept is named, whichever of them made it" {
  (stick, tick) = (Step.build(:set_stuck(3, true)), Step.tick(3))
  work = each(work_after([stick], [tick]), work_after([tick], [stick]))
  expect work.dropped == ["V3"] and not work.is_empty()
}

test "their tick to close a valve is named if I've made that a bleed, and opened it" {
  work = work_after([:build(:set_kind(id_of("X"), :vent)), :tick(3)], [:tick(3)])
  expect work.dropped == ["V3"] and work.mine.answer == Plan { closed: [1, 2], bleeds: [3, 4] }
}

test "a valve that I give up removing goes back in their answer" {
  id = each(1, 3)
  theirs = [Step.build(:retag(id, "XV")), Step.tick(3)]
  work = work_after([:build(:remove(:valve(id)))], theirs)
  expect not work.mine.answer.closed.has(id)
  settled = work.using_theirs(:valve(id, :presence))
  expect settled.mine.answer.closed == [1, 2, 3] and settled.is_empty()
}

test "a question outlasts their next save, unless that settles it" {
  work = work_after([:retitle("Mine")], [:retitle("Theirs")])
  expect asked(work.on_top_of(after(work.base, [:rewrite("More")]))) == asked(work)
  expect asked(work.on_top_of(after(work.base, [:retitle("Mine")]))).is_empty()
}

type Small = Int where 0 <= it < 3
type Drawn = List<(u8, Small, Small)> where it.size <= 5

// They choose from only a few parts and values, so that they often clash.
fn steps_of(drawn: Drawn, new_id: Int) -> List<Step> {
  drawn.map(((choice, part, value)) => {
    (junction, valve) = (id_of(["A", "X", "U"][part]), [1, 3, 4][part])
    spot = Spot { column: value, row: 6 }
    match choice % 13 {
      0 => Step.retitle("Title {value}")
      1 => :rewrite("Brief {value}")
      2 => :tick(1 + (part * 3 + value) % 5)
      3 => :build(:rename(junction, "N{value}"))
      4 => :build(:move(junction, spot))
      5 => :build(:set_kind(junction, [Kind.plain, Kind.essential, Kind.vent][value]))
      6 => :build(:remove(:junction(junction)))
      7 => :build(:retag(valve, "T{value}"))
      8 => :build(:set_stuck(valve, value > 0))
      9 => :build(:flip(valve))
      10 => :build(:remove(:valve(valve)))
      11 => :build(:place(new_id + value, :equipment, spot))
      else => :tick(valve)
    }
  })
}

// A plain model: each thing that can be changed by itself, and what it's set to.
fn settings(design: RoughDesign) -> Map<Text, Text> {
  var found = Map<Text, Text>()
  (found["title"], found["brief"]) = (design.title, design.brief)
  for it in design.system.junctions {
    found["junction {it.id} name"] = it.name
    found["junction {it.id} kind"] = it.kind.label
    found["junction {it.id} spot"] = "{it.spot.column} {it.spot.row}"
  }

  for it in design.system.valves {
    found["valve {it.id} tag"] = it.tag
    found["valve {it.id} ends"] = "{it.from} {it.to}"
    found["valve {it.id} stuck"] = "{it.is_stuck_open}"
  }

  found
}

fn answered(work: UnsavedWork, keeps_mine: Bool) -> RoughDesign {
  var rest = copy work
  while rest.questions.first()?.detail is some(detail) {
    rest = if keeps_mine { rest.keeping_mine(detail) } else { rest.using_theirs(detail) }
  }

  rest.mine
}

test "whoever's side is taken, all that they changed is there, and nothing else has moved" (
  my_steps: Drawn,
  their_steps: Drawn,
) {
  (my, their) = (steps_of(my_steps, 100), steps_of(their_steps, 200))
  (base, keeps_mine) = (RoughDesign.of(original()), each(true, false))
  (mine, theirs) = (RoughDesign.of(after(original(), my)), RoughDesign.of(after(original(), their)))
  work = work_after(my, their)
  ending = answered(work, keeps_mine)
  (winner, loser) = if keeps_mine { (mine, theirs) } else { (theirs, mine) }
  (was, won, lost, now) = (settings(base), settings(winner), settings(loser), settings(ending))
  for key in was.keys() + won.keys() + lost.keys() {
    if won.get(key) != was.get(key) {
      expect now.get(key) == won.get(key)
    } else if lost.has(key) {
      expect now.get(key) == lost.get(key)
    }
  }

  // The winner's new ticks are there too, unless they've been told otherwise.
  for id in winner.answer.closed + winner.answer.bleeds {
    is_new = not (base.answer.closed + base.answer.bleeds).has(id)
    is_there = (ending.answer.closed + ending.answer.bleeds).has(id)
    expect not is_new or is_there or work.dropped.has(winner.system.valve(id)?.tag else never)
  }

  expect ending.answer == ending.answer.within(ending.system)
  expect json.try_decode<UnsavedWork>(json.encode(work)) == work
}
