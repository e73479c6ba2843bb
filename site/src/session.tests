import json
import test_tabs { BrowserTab, css, open_tab, wait }
import ./rules/samples { term_after }
import ./views/driving { add_staff, open_office, open_term, run_months }
import ./views/expected { expected_figures }
import ./views/reading { figures }

with test_tabs

test "a reload comes back to the same office in the same week" {
  tab = open_office("The surge")
  add_staff(tab, "Decisions", "Train a recruit")
  run_months(tab, 2)
  tab.click("Brisk")
  tab.click("Play")
  wait(1s)
  before = figures(tab)
  tab.reload()
  expect figures(tab) == before and tab.is_visible("94 weeks left") and tab.is_checked("Brisk")
  expect tab.texts(css(".training")) == ["In training for 6 more weeks"]
}

test "undo takes back this week's changes one at a time, and no earlier ones" {
  tab = open_tab("/")
  tab.click("Careful")
  run_months(tab, 1)
  expect tab.is_disabled("Undo")
  add_staff(tab, "Requests", "Train a recruit")
  tab.click("Rushed")
  tab.click("Undo")
  expect tab.is_checked("Careful") and tab.count(css(".training")) == 1
  tab.click("Undo")
  expect tab.count(css(".training")) == 0 and tab.is_disabled("Undo")
  tab.reload()
  expect tab.count(css(".training")) == 0 and tab.is_checked("Careful")
}

test "going back a month forgets what came after" {
  tab = open_tab("/")
  expect tab.is_disabled("Back a month")
  tab.click("Nearest expiry")
  run_months(tab, 2)
  tab.click("Rushed")
  tab.click("Play")
  tab.click("Back a month")
  tab.click("Go back")
  wait(2s)
  expect tab.is_visible("February 2027") and tab.is_checked("Steady")
  run_months(tab, 2)
  expect figures(tab) == expected_figures(term_after(13, [:set_order(:nearest_expiry)]))
}

test "a slip from Undo to the button beside it doesn't lose the month's changes" {
  tab = open_tab("/")
  run_months(tab, 1)
  tab.click("Careful")
  tab.click("Oldest case")
  tab.click("Back a month")
  expect tab.has_text(css("dialog"), "2 changes will be lost.")
  tab.click("Cancel")
  expect tab.is_visible("February 2027") and tab.is_checked("Careful")
}

test "going back asks nothing if no change would be lost" {
  tab = open_tab("/")
  tab.click("Careful")
  run_months(tab, 1)
  tab.click("Back a month")
  expect tab.is_visible("104 weeks left") and tab.is_checked("Careful")
}

test "a change that another tab makes while the question is open is asked about too" {
  first = open_tab("/")
  second = open_tab("/")
  run_months(first, 1)
  first.click("Careful")
  first.click("Back a month")
  expect first.has_text(css("dialog"), "1 change will be lost.")
  second.click("Oldest case")
  wait(1s)
  first.click("Go back")
  expect first.has_text(css("dialog"), "2 changes will be lost.")
  first.click("Go back")
  expect first.is_visible("104 weeks left") and saved_changes(first) == 0
}

fn saved_changes(tab: BrowserTab) -> Int {
  json.decode<Save>(tab.stored(:local, "term") else "").log.size
}

test "at any point in a term, only Undo takes a change away without asking" {
  set_time_limit(120s)
  weeks = each(104, 6, 4, 0)
  var played = term_after(weeks, [:set_pace(:careful)])
  played.make(:set_pace(:brisk))
  tab = open_term(played)
  clicks: List<List<Text>> = [
    ["Change office", "The surge"],
    ["Change office", "The paper chase, from the start"],
    ["Back a month"],
    ["Try again"],
    ["Run a month"],
    ["Play"],
  ]
  for labels in clicks {
    if tab.count(labels[0]) == 0 or tab.is_disabled(labels[0]) { continue }
    for label in labels { tab.click(label) }
    if tab.count(css("dialog")) > 0 { tab.click("Cancel") }
    expect saved_changes(tab) == played.log.size
  }
}

test "a second tab follows the first" {
  first = open_tab("/")
  second = open_tab("/")
  second.click(css("[data-case='996']"))
  first.click("Careful")
  run_months(first, 1)
  wait(1s)
  expect second.count(css("dialog")) == 0
  expect second.is_checked("Careful") and figures(second) == figures(first)
}

test "two tabs that are both playing end up in the same week" {
  first = open_tab("/")
  second = open_tab("/")
  first.click("Play")
  second.click("Play")
  wait(2s)
  first.click("Run a month")
  wait(2s)
  expect second.texts(css("#weeks-left")) == first.texts(css("#weeks-left"))
}

test "a term with all the looks that it has room for loads with the right figures" {
  set_time_limit(240s)
  var played = Term(:clearance_drive)
  while not played.is_over() {
    for id in 0..played.office.cases.size { played.make(:set_look_booked(id, true)) }
    played.run_until(played.week() + 1)
  }

  expect played.log.size > 200
  expect figures(open_term(played)) == expected_figures(played)
}
