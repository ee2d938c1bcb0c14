// Runs generated lessons on the server and on plain lists, and compares what everyone is shown.
import calls { Seen }
import server/scenarios { TestClient }
import ../share/marking { Outcome }
import ./attempts { AttemptId }
import ./comments
import ./exercises { Status, Version }
import ./main { play }
import ./progress { Tally }
import ./samples
import ./trainees
import ./testing/clients {
  all_bleeds, change_design, change_status, invited_with_id, opened, restart, signed_in,
}

// There are two trainees and two exercises, so that steps often meet.
type Index = Int where 0 <= it <= 1

// A trainee's screen shows an exercise as it was when they last looked.
type Step =
  | submit(trainee: Index, exercise: Index, outcome: Outcome)
  | look_and_submit(trainee: Index, exercise: Index, outcome: Outcome)
  | rename(exercise: Index)
  | set_status(exercise: Index, status: Status)
  | comment_on_latest
  | read_comments(trainee: Index)
  | crash

type Steps = List<Step> where it.size <= 16

// These were worked out by hand. The first exercise is the cooling water sample, which is single
// block and so has fewer results to give. The second is the Export line.
table plan_for(exercise: Int, wanted: Outcome) -> (List<Int>, List<Int>, Outcome) {
  0 | :passed         => ([2, 3], [], :passed)
  0 | :supply_lost    => ([1], [], :supply_lost)
  0 | _               => ([2], [], :unsafe)
  _ | :passed         => ([2, 3, 4, 6], all_bleeds, wanted)
  _ | :unsafe         => ([2], [], wanted)
  _ | :live_bleed     => ([3, 4, 5], all_bleeds, wanted)
  _ | :single_barrier => ([3, 4], [], wanted)
  _ | :not_bled       => ([2, 3, 4, 5], [], wanted)
  _ | :supply_lost    => ([1, 3, 4, 5], all_bleeds, wanted)
}

data Made { trainee: Int, exercise: Int, id: AttemptId, outcome: Outcome, unread: Int = 0 }

data Lesson {
  admin: TestClient,
  trainees: List<(TestClient, Text)>,
  ids: List<Text>,
  versions: List<Version>,              // by exercise
  on_screen: Map<(Int, Int), Version>,  // by trainee and exercise
  made: List<Made> = [],                // oldest first
}

fn new_lesson() -> Lesson {
  admin = signed_in("admin")
  ids = [opened(admin), opened(admin, samples.export_line())]
  versions = ids.map(id => Version { id, revision: 1, status: :open })
  on_screen = Map.of([(0, 0), (0, 1), (1, 0), (1, 1)], key => (key, copy versions[key.1]))
  Lesson {
    admin,
    trainees: [invited_with_id("ann"), invited_with_id("bo")],
    ids,
    versions,
    on_screen,
  }
}

test "the attempts, the figures and the class table agree with plain lists" (steps: Steps)
    with scenarios {
  set_time_limit(5m)
  play(() => {
    var lesson = new_lesson()
    for step in steps {
      lesson.follow(step)
      lesson.check_figures()
      lesson.check_lists()
    }
  })
}

fn Lesson.follow(edit self, step: Step) {
  match step {
    :submit(trainee, exercise, outcome) => @submit(trainee, exercise, outcome)
    :look_and_submit(trainee, exercise, outcome) => {
      @on_screen[(trainee, exercise)] = @versions[exercise]
      @submit(trainee, exercise, outcome)
    }
    :rename(exercise) => if @is_locked(exercise) {
      expect change_design(@admin, @ids[exercise], it => { it.title = "Late" }) fails e
        and e.kind is :forbidden
    } else {
      @versions[exercise].revision += 1
      change_design(@admin, @ids[exercise], it => {
        it.title = "Edit {@versions[exercise].revision}"
      })
    }
    :set_status(exercise, status) => if status == :draft and @is_locked(exercise) {
      expect change_status(@admin, @ids[exercise], status) fails e and e.kind is :forbidden
    } else {
      change_status(@admin, @ids[exercise], status)
      @versions[exercise].status = status
    }
    :comment_on_latest => if not @made.is_empty() {
      edit latest = @made[@made.size - 1]
      @admin.send(Server.comments.add(latest.id, "Noted."))
      latest.unread += 1
    }
    :read_comments(trainee) => for edit it in @made {
      if it.trainee != trainee { continue }
      for comment in @trainees[trainee].0.send(Server.comments.list(it.id)) {
        @trainees[trainee].0.send(Server.comments.mark_read(it.id, comment.id))
      }

      it.unread = 0
    }
    :crash => restart()
  }
}

fn Lesson.is_locked(self, exercise: Int) -> Bool { @made.any(it => it.exercise == exercise) }

fn Lesson.made_by(self, trainee: Int, exercise: Int) -> List<Made> {
  @made.filter(it => it.trainee == trainee and it.exercise == exercise)
}

fn Lesson.submit(edit self, trainee: Int, exercise: Int, wanted: Outcome) {
  ((client, trainee_id), seen) = (@trainees[trainee], @on_screen[(trainee, exercise)])
  (closed, bleeds, outcome) = plan_for(exercise, wanted)
  call = Server.attempts.submit(Seen.of(seen), closed, "", bleeds)
  match @versions[exercise].status {
    :draft => expect client.send(call) fails e and e.kind is :not_found
    :closed => expect client.send(call) fails e and e.kind is :forbidden
    :open if seen != @versions[exercise] =>
      expect client.send(call) fails e and e.code == "changed_elsewhere"
    :open => {
      id = AttemptId {
        exercise: @ids[exercise],
        trainee: trainee_id,
        number: @made_by(trainee, exercise).size + 1,
      }

      expect client.send(call) == id
      @made.push(Made { trainee, exercise, id, outcome })
    }
  }
}

fn Lesson.tally(self, trainees: [Int], exercise: Int) -> Tally {
  by_trainee = trainees.map(trainee => @made_by(trainee, exercise))
  Tally {
    attempts: by_trainee.sum(made => made.size),
    unsafe: by_trainee.sum(made => made.count(it => it.outcome is not :passed | :supply_lost)),
    unread_comments: by_trainee.sum(made => made.sum(it => it.unread)),
    trainees: by_trainee.count(made => not made.is_empty()),
    passed: by_trainee.count(made => made.any(it => it.outcome == :passed)),
    passed_first_time: by_trainee.count(made => made.first()?.outcome == :passed),
  }
}

fn Lesson.published(self) -> List<Int> {
  [0, 1].filter(exercise => @versions[exercise].status != :draft)
}

// The exercises were opened in turn, and no step changes their numbers.
fn Lesson.card(self, trainees: [Int], exercise: Int) -> (Int?, Version, Tally) {
  (exercise + 1, @versions[exercise], @tally(trainees, exercise))
}

fn cards_of(client: TestClient) -> List<(Int?, Version, Tally)> {
  client.send(Server.progress.cards())
    .map(it => (it.exercise.number, it.exercise.version, it.tally))
}

fn Lesson.check_figures(self) {
  expect cards_of(@admin) == [0, 1].map(it => @card([0, 1], it))
  for trainee, (client, _) in @trainees {
    expect cards_of(client) == @published().map(it => @card([trainee], it))
  }
}

fn Lesson.check_lists(self) {
  class = @admin.send(Server.trainees.class())
  expect class.exercises.map(it => (it.exercise, it.number))
    == @published().map(it => (copy @ids[it], it + 1))
  for trainee, (client, _) in @trainees {
    standings = [0, 1].filter_map(exercise => standing(@made_by(trainee, exercise)))
    expect class.trainees[trainee].standings.map(it => (it.attempt, it.outcome)) == standings

    history = client.send(Server.attempts.history(none)).attempts
    expect history.map(it => (it.id, it.exercise_number, it.outcome, it.unread_count))
      == @made
        .filter(it => it.trainee == trainee)
        .reversed()
        .map(it => (it.id, it.exercise + 1, it.outcome, it.unread))
  }
}

// Their first pass, or else their latest attempt.
fn standing(made: [Made]) -> (AttemptId, Outcome)? {
  it = made.first_where(it => it.outcome == :passed) else try made.last()
  (it.id, it.outcome)
}
