import test_tabs { BrowserTab, css, open_tab, wait }
import ./views/driving { change_office, delete_plan, run_months, write_plan }
import ./views/reading { plan_names, steps_of, warns_of }

with test_tabs

const term_notice = "Your saved term can't be read, so this term isn't being saved."
const plans_notice = "Your saved plans can't be read, so plans aren't being saved."

fn notices(tab: BrowserTab) -> List<Text> { tab.texts(css(".unreadable strong")) }

fn stored(tab: BrowserTab, key: Str) -> Text { tab.stored(:local, key) else panic("it was saved") }

fn cut_short(text: Str) -> Text { text.first_bytes(text.size - 5) }

fn write_named(tab: BrowserTab, name: Str) {
  write_plan(tab, name, [("1 Mar 2027", "Pace of reviews: Careful")])
}

fn is_first_of_february(tab: BrowserTab) -> Bool { tab.is_visible("100 weeks left") }

test "the term and the plans are saved as just this text, which other versions read too" {
  set_time_limit(120s)
  tab = open_tab("/")
  write_plan(tab, "Order", [("1 Mar 2027", "Work first on: Nearest expiry")])
  expect warns_of(tab, 153)
  tab.click("Adopt Order")
  expect warns_of(tab, 82)
  expect tab.texts(css("#cases .about"))[0].ends_with("The list allows for the booked steps.")
  tab.click("Careful")
  expect stored(tab, "term")
    == `{"scenario":"paper_chase","week":78,"log":[{"week":78,"move":{"adopt":[{"week":86,"adjustment":{"set_order":"nearest_expiry"}}]}},{"week":78,"move":{"set_pace":"careful"}}]}`
  expect stored(tab, "plans")
    == `{"written":[{"id":0,"scenario":"paper_chase","name":"Order","steps":[{"week":86,"adjustment":{"set_order":"nearest_expiry"}}]}],"next_id":1}`
}

// A month into the paper chase, with one plan.
fn open_with_both_saved() -> BrowserTab {
  tab = open_tab("/")
  expect notices(tab).is_empty()
  write_named(tab, "Old")
  run_months(tab, 1)
  tab
}

test "a term that can't be read is left as it is, and loads once it's mended" {
  set_time_limit(120s)
  tab = open_with_both_saved()
  whole = stored(tab, "term")
  tab.store(:local, "term", cut_short(whole))
  tab.reload()
  expect notices(tab) == [term_notice] and plan_names(tab) == ["Old"]
  expect tab.is_visible("104 weeks left")

  run_months(tab, 1)
  expect is_first_of_february(tab) and notices(tab) == [term_notice]
  tab.reload()
  expect stored(tab, "term") == cut_short(whole) and notices(tab) == [term_notice]

  tab.store(:local, "term", whole)
  tab.reload()
  expect is_first_of_february(tab) and notices(tab).is_empty()
}

test "plans that can't be read are left as they are, until the manager starts afresh" {
  set_time_limit(120s)
  tab = open_with_both_saved()
  damaged = cut_short(stored(tab, "plans"))
  tab.store(:local, "plans", damaged)
  tab.reload()
  expect notices(tab) == [plans_notice] and is_first_of_february(tab)

  write_named(tab, "New")
  expect stored(tab, "plans") == damaged
  expect notices(tab) == [plans_notice] and plan_names(tab) == ["New"]

  tab.click("Start afresh")
  expect notices(tab).is_empty() and plan_names(tab) == ["New"]
  tab.reload()
  expect notices(tab).is_empty() and plan_names(tab) == ["New"] and is_first_of_february(tab)
  expect steps_of(tab, "New") == ["1 Mar 2027 Pace of reviews: Careful"]
}

type Damage = cut_short | empty | later_version

fn Damage.done_to(self, text: Str) -> Text {
  match self {
    :cut_short => cut_short(text)
    :empty => ""
    :later_version => text.replace("paper_chase", "an_office_to_come")
  }
}

// How the page meets it. A tab that's frozen misses what another one writes.
type Arrival = at_reload | heard | missed

// Uses every control that saves, and reads back that each still works.
fn use_everything(tab: BrowserTab) {
  tab.click("Brisk")
  tab.click("Undo")
  expect tab.is_checked("Steady")
  tab.click("Play")
  wait(1s)
  run_months(tab, 1)
  tab.click("Back a month")
  change_office(tab, "The surge")
  write_named(tab, "First")
  write_named(tab, "Second")
  tab.click("Edit First")
  tab.type("Name", "Renamed")
  tab.click("Save plan")
  delete_plan(tab, "Second")
  tab.click("Adopt Renamed")
  run_months(tab, 1)
  expect plan_names(tab) == ["Renamed"] and is_first_of_february(tab)
  expect tab.texts(css("#booked-summary")) == ["1 step is booked."]
}

test "however a save came to be unreadable, no control replaces it, and the other is still saved" {
  set_time_limit(120s)
  (key, notice) = each(("term", term_notice), ("plans", plans_notice))
  arrival = each(Arrival.all)
  tab = open_with_both_saved()
  damaged = each(Damage.all).done_to(stored(tab, key))
  tab.store(:local, key, damaged, is_heard: arrival != :missed)
  if arrival == :at_reload { tab.reload() }
  use_everything(tab)
  expect stored(tab, key) == damaged and notices(tab) == [notice]

  tab.reload()
  expect stored(tab, key) == damaged and notices(tab) == [notice]
  if key == "term" {
    change_office(tab, "The surge")
    expect plan_names(tab) == ["Renamed"]
  } else {
    expect tab.is_visible("The surge") and is_first_of_february(tab)
  }
}

fn open_with_both_damaged() -> BrowserTab {
  tab = open_tab("/")
  tab.store(:local, "term", "not a term")
  tab.store(:local, "plans", "not plans")
  tab.reload()
  expect notices(tab) == [term_notice, plans_notice] and tab.is_visible("104 weeks left")
  tab
}

fn start_afresh_for(key: Str) -> Text { css("button[aria-describedby='unreadable-{key}']") }

test "starting afresh replaces just the one save, even if nothing has been done on the page" {
  set_time_limit(120s)
  (key, other, notice) = each(("term", "plans", plans_notice), ("plans", "term", term_notice))
  tab = open_with_both_damaged()
  damaged = stored(tab, other)
  tab.double_click(start_afresh_for(key))
  expect notices(tab) == [notice] and stored(tab, other) == damaged
  tab.reload()
  expect notices(tab) == [notice]
}

test "starting afresh keeps what's on the page, and saving then goes on as usual" {
  set_time_limit(120s)
  tab = open_with_both_damaged()
  write_named(tab, "Before")
  run_months(tab, 1)
  tab.press_in(start_afresh_for("term"), "enter")
  expect tab.is_focused(css(".notices"))
  tab.click("Start afresh")
  expect is_first_of_february(tab) and is_first_of_february(open_tab("/"))

  write_named(tab, "After")
  tab.click("Careful")
  tab.reload()
  expect notices(tab).is_empty() and plan_names(tab) == ["Before", "After"]
  expect is_first_of_february(tab) and tab.is_checked("Careful")
}

test "starting afresh with no room replaces nothing, loses nothing and says so" {
  set_time_limit(120s)
  tab = open_with_both_damaged()
  write_named(tab, "New")
  tab.set_storage_full(true)
  tab.click(start_afresh_for("plans"))
  expect tab.has_text(css(".toast"), "That couldn't be saved on this device")
  expect stored(tab, "plans") == "not plans" and notices(tab) == [term_notice, plans_notice]

  tab.set_storage_full(false)
  tab.click(start_afresh_for("plans"))
  tab.reload()
  expect notices(tab) == [term_notice] and plan_names(tab) == ["New"]
}

test "two tabs both leave the saves alone, and then follow the one that starts afresh" {
  set_time_limit(120s)
  first = open_with_both_damaged()
  second = open_tab("/")
  write_named(first, "First's")
  write_named(second, "Second's")
  first.click("Careful")
  for tab in [first, second] { tab.click("Play") }
  wait(2s)
  first.click("Pause")
  expect (stored(first, "term"), stored(first, "plans")) == ("not a term", "not plans")

  for key in ["plans", "term"] { first.click(start_afresh_for(key)) }
  wait(2s)
  expect notices(second).is_empty() and plan_names(second) == ["First's"]
  expect second.is_checked("Careful")
  expect second.texts(css("#weeks-left")) == first.texts(css("#weeks-left"))
}

test "an open page keeps what it has when the saves are damaged, and loads them once mended" {
  set_time_limit(120s)
  is_heard = each(true, false)
  tab = open_with_both_saved()
  saves = ["term", "plans"].map(key => (key, stored(tab, key)))
  for (key, whole) in saves { tab.store(:local, key, cut_short(whole)) }
  write_named(tab, "Unsaved")
  run_months(tab, 1)
  expect tab.is_visible("March 2027") and plan_names(tab) == ["Old", "Unsaved"]

  // A tab that missed the mending still has its buttons, which mustn't replace what can be read.
  for (key, whole) in saves {
    tab.store(:local, key, whole, is_heard: is_heard)
    if not is_heard { tab.click(start_afresh_for(key)) }
    expect stored(tab, key) == whole
  }

  expect notices(tab).is_empty() and is_first_of_february(tab) and plan_names(tab) == ["Old"]
}

test "the notices fit a phone" {
  set_time_limit(120s)
  tab = open_with_both_damaged()
  tab.resize(360, 740)
  expect not tab.overflows_horizontally(css("html"))
}
