// An instructor's steps in the editor.
import test_tabs { BrowserTab, css }
import server/scenarios { TestClient, wait }
import ./screens { junction }

pub fn editing(instructor: TestClient, id: Str) -> BrowserTab {
  instructor.open_tab("/exercises/{id}/edit")
}

// Columns and rows count from 1.
pub fn place(tab: BrowserTab, tool: Str, column: Int, row: Int, name: Str) {
  tab.click(css(".toolbox button", text: tool))
  tab.click("Column {column}, row {row}")
  tab.type("Name", name)
}

pub fn join(tab: BrowserTab, from: Str, to: Str) {
  tab.click("Valve")
  tab.click(junction(from))
  tab.click(junction(to))
}

pub fn rename(tab: BrowserTab, before: Str, after: Str) {
  tab.click("Select")
  tab.click(junction(before))
  tab.type("Name", after)
}

pub fn remove(tab: BrowserTab, part: Str) {
  tab.click("Select")
  tab.click(part)
  tab.click("Remove")
}

pub const stuck_open = "Stuck open, so it can't be closed"

// After a colleague's change, the first press only points that out.
pub fn save(tab: BrowserTab) {
  tab.click("Save")
  if is_in_editor(tab) { tab.click("Save") }
  expect not is_in_editor(tab)
}

pub fn is_in_editor(tab: BrowserTab) -> Bool { tab.address().ends_with("/edit") }

pub fn questions(tab: BrowserTab) -> List<Text> { tab.texts(css(".question span")) }

// ## Being away from unsaved work

// A tab that's asked about leaving only agrees during these steps.
fn agreeing_to_leave(tab: BrowserTab, steps: fn()) {
  tab.set_allowed(:dialogs, true)
  steps()
  tab.set_allowed(:dialogs, false)
}

pub fn leave(tab: BrowserTab) { agreeing_to_leave(tab, () => tab.click("Class")) }
pub fn reload(tab: BrowserTab) { agreeing_to_leave(tab, () => tab.reload()) }

pub type Absence = stays | reloads | leaves | closes_the_tab

// Returns the tab that has the editor afterwards.
pub fn away(
  instructor: TestClient,
  tab: BrowserTab,
  absence: Absence,
  meanwhile: fn(),
) -> BrowserTab {
  address = tab.address()
  if absence == :leaves { leave(tab) }
  if absence == :closes_the_tab {
    tab.set_allowed(:dialogs, true)
    tab.close()
  }

  meanwhile()
  wait(3s)
  match absence {
    :stays => {}
    :reloads => reload(tab)
    :leaves => tab.back()
    :closes_the_tab => return instructor.open_tab(address)
  }

  wait(1s)
  tab
}
