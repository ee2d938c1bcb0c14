// Short, colored words for how things stand.
import ../../src/exercises { Status }

pub view StatusBadge(status: Status) {
  match status {
    :draft => <span class="badge warning">"Draft"</span>
    :open => <span class="badge primary">"Open"</span>
    :closed => <span class="badge">"Closed"</span>
  }
}
