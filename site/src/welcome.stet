// What a visitor sees: what the app is for, beside the sign-in form.
import ../../share/plans { Plan }
import ../../share/system { Junction, Spot, System, Valve }
import ./diagram { Picture }
import ./findings { Findings }
import ./sign_in { SignInForm }

// Closing V2 looks like enough, until the bypass is traced.
const example = System {
  junctions: [
    Junction { id: 1, name: "Header", kind: :source, spot: Spot { column: 0, row: 0 } },
    Junction { id: 2, name: "A", kind: :plain, spot: Spot { column: 1, row: 0 } },
    Junction { id: 3, name: "Pump", kind: :pump, spot: Spot { column: 3, row: 0 } },
    Junction { id: 4, name: "B", kind: :plain, spot: Spot { column: 4, row: 1 } },
    Junction { id: 5, name: "Cooler", kind: :essential, spot: Spot { column: 5, row: 1 } },
  ],
  valves: [
    Valve { id: 1, tag: "V1", from: 1, to: 2 },
    Valve { id: 2, tag: "V2", from: 2, to: 3 },
    Valve { id: 3, tag: "V3", from: 3, to: 4 },
    Valve { id: 4, tag: "V4", from: 4, to: 2 },
    Valve { id: 5, tag: "V5", from: 4, to: 5 },
  ],
}

const attempt = Plan { closed: [2] }

pub view Welcome() {
  <main class="welcome">
    <div class="stack">
      <h1>"Paper Isolation Practice"</h1>
      <p>
        "Choose the valves that you'd close, and see any route by which pressure could still reach the job."
      </p>
      <div class="card diagram">
        <Picture
          system={example}
          plan={attempt}
          findings={Findings.of(example, :single_block, attempt)}
        />
      </div>
      <p class="muted">
        "It's for classroom practice on invented systems, and not for planning real isolations."
      </p>
    </div>
    <SignInForm/>
  </main>
}
