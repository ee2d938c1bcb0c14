// Short, colored words for how things stand.
import ../../share/marking { Outcome }
import ../../src/exercises { Status }

pub view StatusBadge(status: Status) {
  match status {
    :draft => <span class="badge warning">"Draft"</span>
    :open => <span class="badge primary">"Open"</span>
    :closed => <span class="badge">"Closed"</span>
  }
}

pub view OutcomeBadge(outcome: Outcome) {
  <span class="badge {tone(outcome)}">{outcome.label}</span>
}

pub table tone(outcome: Outcome) -> Literal {
  :passed      => "success"
  :unsafe or :live_bleed or :single_barrier or :not_bled => "danger"
  :supply_lost => "warning"
}
