// An instructor's unsaved work on one exercise, which is whole by itself. So it can go on top of
// whatever has been saved since, or stand alone if the exercise has been deleted.
import json { Json }
import ../../share/system { Design, System }
import ./clashes {
  Detail, clashes, has_their_changes, is_at_odds, unasked_changes_stand, with_theirs,
}
import ./merging { merged }
import ./rough_design { RoughDesign }
import ./wording { in_words }

// Until it's answered, the editor shows that detail as its own instructor had it.
pub data Question { detail: Detail, text: Text }

// Browsers keep this from one visit to the next.
pub data UnsavedWork {
  base: Design,       // The saved design that it's on top of.
  mine: RoughDesign,  // What the editor shows.
  questions: List<Question> = [],
  dropped: List<Text> = [],  // The tags of newly ticked valves that couldn't stay in the answer.
  has_news: Bool = false,    // Whether a colleague's change has come in, and not been pointed out.
}

pub UnsavedWork is Json { is_saved = true }

pub fn UnsavedWork.of(saved: Design) -> UnsavedWork {
  UnsavedWork { base: saved, mine: RoughDesign.of(saved) }
}

// A part that such work lacks may have been removed in it, or added by a colleague since, so each
// is asked about.
pub fn UnsavedWork.with_unknown_base(saved: Design, mine: RoughDesign) -> UnsavedWork {
  junctions = saved.system.junctions.map(it => Question {
    detail: :junction(it.id, :presence),
    text: "Your unsaved work doesn't have junction {it.name}.",
  })

  valves = saved.system.valves.map(it => Question {
    detail: :valve(it.id, :presence),
    text: "Your unsaved work doesn't have valve {it.tag}.",
  })

  UnsavedWork { ..UnsavedWork.of(saved), questions: junctions + valves }.changed_to(mine)
}

pub fn UnsavedWork.is_empty(self) -> Bool { @mine == RoughDesign.of(@base) and @dropped.is_empty() }

// Returns the same work on top of a later design.
pub fn UnsavedWork.on_top_of(self, saved: Design) -> UnsavedWork {
  claim result.base == saved
  claim result.mine
    == if saved == @base {
      @mine
    } else {
      merged(RoughDesign.of(@base), @mine, RoughDesign.of(saved))
    }

  // Nothing that they've saved gives way to my work without a question.
  claim if result.questions.is_empty() {
    has_their_changes(RoughDesign.of(@base), RoughDesign.of(saved), result.mine)
  }

  if saved == @base { return self }
  (base, theirs) = (RoughDesign.of(@base), RoughDesign.of(saved))
  together = merged(base, @mine, theirs)
  raised = clashes(base, @mine, theirs, together)
  if raised.is_empty() {
    proof unasked_changes_stand(base, @mine, theirs, together)
  }

  earlier =
    @questions.filter(it => not raised.has(it.detail) and is_at_odds(together, theirs, it.detail))
  questions =
    earlier + raised.map(detail => Question { detail, text: wording(base, @mine, theirs, detail) })
  newly_dropped = [@mine, theirs].flat_map(it => dropped_ticks(base, it, together.system))
  dropped = Set.of(@dropped + newly_dropped).keys()
  UnsavedWork { base: saved, mine: together, questions, dropped, has_news: true }
}

// Returns what's still unsaved, since more steps can be taken while a save is on its way. The
// instructor's own save isn't news.
pub fn UnsavedWork.after_saving(self, design: Design) -> UnsavedWork {
  if @base == design { UnsavedWork.of(design).changed_to(@mine) } else { self }
}

// A question goes once there's nothing left to choose between.
pub fn UnsavedWork.changed_to(self, mine: RoughDesign) -> UnsavedWork {
  questions = @questions.filter(it => is_at_odds(mine, RoughDesign.of(@base), it.detail))
  UnsavedWork { ..self, mine, questions }
}

pub fn UnsavedWork.keeping_mine(self, detail: Detail) -> UnsavedWork {
  UnsavedWork { ..self, questions: @questions.filter(it => it.detail != detail) }
}

pub fn UnsavedWork.using_theirs(self, detail: Detail) -> UnsavedWork {
  mine = with_theirs(@mine, RoughDesign.of(@base), detail)

  // That may have put a dropped valve back in the answer.
  ticked = mine.system.tags_of(mine.answer.closed + mine.answer.bleeds)
  UnsavedWork { ..@changed_to(mine), dropped: @dropped.filter(tag => not ticked.has(tag)) }
}

fn dropped_ticks(base: RoughDesign, later: RoughDesign, system: System) -> List<Text> {
  closed =
    later.answer.closed.filter(id => not (base.answer.closed.has(id) or system.can_close(id)))
  bleeds = later.answer.bleeds.filter(id => not (base.answer.bleeds.has(id) or system.can_open(id)))
  later.system.tags_of(closed + bleeds)
}

fn wording(base: RoughDesign, mine: RoughDesign, theirs: RoughDesign, detail: Detail) -> Text {
  (what, to) = match detail {
    :title => ("the title", "“{theirs.title}”")
    :brief => ("the brief", "“{theirs.brief}”")
    :standard => ("the standard", "“{theirs.standard.label}”")
    :closed => ("the valves that the answer closes", listed(theirs.system, theirs.answer.closed))
    :bleeds => ("the bleeds that the answer opens", listed(theirs.system, theirs.answer.bleeds))
    :junction(id, of) => {
      part = called("junction", base.system.junction(id)?.name, mine.system.junction(id)?.name)
      their = theirs.system.junction(id) else return removal(part)
      match of {
        :presence => return "Someone has changed {part}, which you had removed."
        :name => ("the name of {part}", "“{their.name}”")
        :kind => ("the kind of {part}", "“{their.kind.label}”")
        :spot => ("the place of {part}", "column {their.spot.column + 1}, row {their.spot.row + 1}")
      }
    }
    :valve(id, of) => {
      part = called("valve", base.system.valve(id)?.tag, mine.system.valve(id)?.tag)
      their = theirs.system.valve(id) else return removal(part)
      match of {
        :presence => return "Someone has changed {part}, which you had removed."
        :tag => ("the tag of {part}", "“{their.tag}”")
        :bend => ("the pipe of {part}", "bend the other way")
        :sticking => (part, if their.is_stuck_open { "stuck open" } else { "working" })
      }
    }
  }

  "Someone has changed {what} to {to}, and you had changed that too."
}

fn removal(part: Str) -> Text { "Someone has removed {part}, which you had changed." }

// Gives a part the name that both instructors knew it by, and mine too if that differs.
fn called(kind: Str, base: Text?, mine: Text?) -> Text {
  known = base else mine else panic("a part that I've changed was there before or after")
  if mine is some(name) and name != known {
    "{kind} {known} (your “{name}”)"
  } else {
    "{kind} {known}"
  }
}

fn listed(system: System, ids: [Int]) -> Text {
  if ids.is_empty() { "none" } else { in_words(system.tags_of(ids)) }
}
