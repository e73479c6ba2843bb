import test_tabs { BrowserTab, css, open_tab }
import ./views/reading { run_months, steps_of, write_plan }

with test_tabs

const term_notice = "Your saved term can't be read, so this term isn't being saved."
const plans_notice = "Your saved plans can't be read, so plans aren't being saved."

fn notices(tab: BrowserTab) -> List<Text> { tab.texts(css(".unreadable strong")) }

fn stored(tab: BrowserTab, key: Str) -> Text { tab.stored(:local, key) else panic("it was saved") }

fn cut_short(text: Str) -> Text { text.first_bytes(text.size - 5) }

fn write_named(tab: BrowserTab, name: Str) {
  write_plan(tab, name, [("1 Mar 2027", "Pace of reviews: Careful")])
}

fn plan_names(tab: BrowserTab) -> List<Text> { tab.texts(css(".plan h3")) }

fn is_first_of_february(tab: BrowserTab) -> Bool { tab.is_visible("100 weeks left") }

// A month into the paper chase, with one plan.
fn open_with_both_saved() -> BrowserTab {
  tab = open_tab("/")
  expect notices(tab).is_empty()
  write_named(tab, "Old")
  run_months(tab, 1)
  tab
}

test "a term that can't be read is left as it is, and loads once it's mended" {
  set_time_limit(120s)
  tab = open_with_both_saved()
  whole = stored(tab, "term")
  tab.store(:local, "term", cut_short(whole))
  tab.reload()
  expect notices(tab) == [term_notice] and plan_names(tab) == ["Old"]
  expect tab.is_visible("104 weeks left")

  run_months(tab, 1)
  expect is_first_of_february(tab) and notices(tab) == [term_notice]
  tab.reload()
  expect stored(tab, "term") == cut_short(whole) and notices(tab) == [term_notice]

  tab.store(:local, "term", whole)
  tab.reload()
  expect is_first_of_february(tab) and notices(tab).is_empty()
}

test "plans that can't be read are left as they are, until the manager starts afresh" {
  set_time_limit(120s)
  tab = open_with_both_saved()
  damaged = cut_short(stored(tab, "plans"))
  tab.store(:local, "plans", damaged)
  tab.reload()
  expect notices(tab) == [plans_notice] and is_first_of_february(tab)

  write_named(tab, "New")
  expect stored(tab, "plans") == damaged
  expect notices(tab) == [plans_notice] and plan_names(tab) == ["New"]

  tab.click("Start afresh")
  expect notices(tab).is_empty() and plan_names(tab) == ["New"]
  tab.reload()
  expect notices(tab).is_empty() and plan_names(tab) == ["New"] and is_first_of_february(tab)
  expect steps_of(tab, "New") == ["1 Mar 2027 Pace of reviews: Careful"]
}
