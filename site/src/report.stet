// Says in words what the drawing shows about a plan.
import icons { Icon }
import ../../share/marking { Outcome }
import ../../share/supply { Yardstick }
import ../../share/system { Junction, System, Valve }
import ./findings { Findings, Route }
import ./wording { in_words }

pub view Verdict(system: System, findings: Findings) {
  <div class="verdict {findings.outcome.name}" role="status">
    <Icon
      name={if findings.outcome == :passed { icons.circle_check } else { icons.triangle_alert }}
    />
    <div>
      <h2>{headline(findings.outcome)}</h2>
      <p>"{safety_sentences(system, findings)} {supply_sentence(system, findings)}"</p>
    </div>
  </div>
}

table headline(outcome: Outcome) -> Str {
  :passed                                     => "This plan passes"
  :unsafe                                     => "Not safe to start work"
  :supply_lost                                => "Isolated, but essential supply is lost"
  :live_bleed or :single_barrier or :not_bled => outcome.label
}

fn safety_sentences(system: System, findings: Findings) -> Text {
  pump = in_words(system.ids_of(:pump).map(id => system.name_of(id)))
  sources = in_words(findings.inflow.sources.map(id => system.name_of(id)))
  (valves, live_bleeds) = (findings.valves_at_fault(), findings.hazards.live_bleeds)
  match findings.outcome {
    :unsafe if live_bleeds.is_empty() => "Pressure can still reach {pump} from {sources}."
    :unsafe => "Pressure can still reach {pump} from {sources}. {venting_sentence(live_bleeds)}"
    :live_bleed => venting_sentence(valves)
    :single_barrier => "There's live pressure right behind {tags_in_words(valves)}. Valves leak, and one leak would let it into the job."
    :not_bled => {
      var places = findings.pumps_at_fault().map(it => "in {it.name}")
      if not valves.is_empty() { places.push("behind {tags_in_words(valves)}") }
      "Pressure may be trapped {places.join(", and ")}. With no way to a vent, it could escape into the job during the work."
    }
    :passed | :supply_lost if findings.standard == :single_block => "No open route reaches {pump}."
    :passed | :supply_lost =>
      "{pump} is bled, and so is the far side of every valve that blocks it in."
  }
}

fn venting_sentence(bleeds: [Valve]) -> Text {
  "Opening {tags_in_words(bleeds)} would blow a live line out into the air, where people are working."
}

fn tags_in_words(valves: [Valve]) -> Text { in_words(valves.map(it => it.tag)) }

fn supply_sentence(system: System, findings: Findings) -> Text {
  essentials = system.ids_of(:essential)
  lost = essentials.filter(id => not findings.is_live(id)).map(id => system.name_of(id))
  if essentials.is_empty() { return "" }
  if lost.is_empty() { return "All essential equipment stays supplied." }
  "{in_words(lost)} {if lost.size == 1 { "is" } else { "are" }} essential, and would be cut off."
}

// Pressing a route traces just that one in the drawing.
pub view RouteList(system: System, findings: Findings, edit picked: Int?) {
  if not findings.routes.is_empty() {
    <section class="routes">
      <h3>
        if findings.has_more_routes {
          "The {findings.routes.size} shortest of the open routes"
        } else {
          "{findings.routes.size.with_noun("open route", "open routes")} to the pump"
        }
      </h3>
      <ol>
        for i, route in findings.routes key i {
          <li>
            <button
              type="button"
              class="plain"
              aria-pressed={@picked == i}
              on.click={@picked = if @picked == i { none } else { i }}
            >
              <RouteText system={system} route={route}/>
            </button>
          </li>
        }
      </ol>
      if findings.routes.size > 1 { <p class="muted">"Choose a route to trace it alone."</p> }
    </section>
  }
}

view RouteText(system: System, route: Route) {
  {system.name_of(route.source)}
  for step in route.steps key step.to {
    " → "
    <b>{step.valve.tag}</b>
    " → {system.name_of(step.to)}"
  }
}

pub view LossList(findings: Findings) {
  live losses = findings.losses

  if loss_words(@losses.yardstick) is some(words) {
    <LossSection
      class="needless-losses"
      heading="Cut off needlessly"
      equipment={@losses.needless}
      note={words.needless_note}
    />
    if not @losses.rest.is_empty() {
      <LossSection
        class={words.rest_class}
        heading={words.rest_heading}
        equipment={@losses.rest}
        note={words.rest_note}
      />
    }
  } else {
    <LossSection class="all-losses" heading="Cut off" equipment={@losses.rest}/>
  }
}

data LossWords {
  needless_note: Text,
  rest_class: Literal,
  rest_heading: Text,
  rest_note: Text? = none,
}

// Returns none if there's nothing to compare the losses with.
fn loss_words(yardstick: Yardstick) -> LossWords? {
  match yardstick {
    :best_plan => LossWords {
      needless_note: "There is a way to isolate the pump that avoids this.",
      rest_class: "unavoidable-losses",
      rest_heading: "Cut off unavoidably",
      rest_note: "No way of isolating the pump avoids this.",
    }
    :answer(_) => LossWords {
      needless_note: "Your instructor's plan keeps this supplied.",
      rest_class: "shared-losses",
      rest_heading: "Also cut off by your instructor's plan",
    }
    :nothing => none
  }
}

view LossSection(heading: Str, equipment: [Junction], note: Str? = none, ...section) {
  <section ...>
    <h3>{heading}</h3>
    if equipment.is_empty() {
      <p class="muted">"Nothing."</p>
    } else {
      <EquipmentList equipment={equipment}/>
      if note is some(words) { <p class="muted">{words}</p> }
    }
  </section>
}

view EquipmentList(equipment: [Junction]) {
  <ul class="chips">
    for it in equipment {
      <li class="badge" class.danger={it.kind == :essential}>
        {it.name}
        if it.kind == :essential { " (essential)" }
      </li>
    }
  </ul>
}
