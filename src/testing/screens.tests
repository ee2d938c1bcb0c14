// Finding things on the page, and reading them back.
import test_tabs { BrowserTab, css }
import server/scenarios { TestClient }
import ../attempts { AttemptId }

pub fn sign_in_by_form(tab: BrowserTab, name: Str, password: Str) {
  tab.type("Email", "{name}@example.com")
  tab.type("Password", password)
  tab.click("Sign in")
}

// The tab has to be at People.
pub fn invite_by_form(tab: BrowserTab, name: Str, email: Str) {
  tab.type("Their name", name)
  tab.type("Their email", email)
  tab.click("Invite")
}

pub fn address_of(id: AttemptId) -> Text {
  "/exercises/{id.exercise}/attempts/{id.trainee}/{id.number}"
}

// The id of the exercise whose screen the tab shows.
pub fn exercise_shown(tab: BrowserTab) -> Text { tab.address().cut_last('/').1 else never }

pub fn card_titles(client: TestClient) -> List<Text> {
  client.open_tab("/").texts(css(".exercise-card h2"))
}

// ## A drawing

pub fn junction(name: Str) -> Text { css(".junction[aria-label='{name}']") }
pub fn valve(tag: Str) -> Text { css(".valve[aria-label='{tag}']") }
pub fn bleed(tag: Str) -> Text { valve("Open {tag}") }

// Returns the valves and the bleeds that are ticked, which the drawing and the lists agree on.
pub fn ticks(tab: BrowserTab) -> (List<Text>, List<Text>) {
  (closed, bleeds) = (
    tab.texts(css(".valves-to-close :checked + b")),
    tab.texts(css(".bleeds-to-open :checked + b")),
  )
  expect tab.texts(css(".valve[aria-checked=true] .tag")) == closed + bleeds
  expect tab.texts(css(".valve.closed .tag"))
    == closed + tab.texts(css(".bleeds-to-open input:not(:checked) + b"))
  (closed, bleeds)
}

// Returns the numbers of the valves whose pipes match a selector.
pub fn pipes(tab: BrowserTab, selector: Str) -> List<Int> {
  var found = List<Int>()
  for number in 0..=31 {
    if tab.count(css("[data-valve=V{number}]{selector}")) > 0 { found.push(number) }
  }

  found
}

// ## What's said beside it

pub fn verdict(tab: BrowserTab) -> List<Text> { tab.texts(css(".verdict :is(h2, p)")) }

pub fn problems_listed(tab: BrowserTab) -> List<Text> { tab.texts(css(".problems li")) }

// Returns the headings of the lists of equipment that's cut off, each with its list.
pub fn losses(tab: BrowserTab) -> List<Text> { tab.texts(css("[class$=-losses] :is(h3, li)")) }

pub const needless = "Cut off needlessly"
pub const shared = "Also cut off by your instructor's plan"
