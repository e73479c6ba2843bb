import test_tabs { BrowserTab, css, open_tab, wait }
import ../rules/samples { newest, train }
import ./driving { change_office, delete_plan, open_with_plans, run_months, write_plan }
import ./reading { plan_names, steps_of, warns_of }

with test_tabs

test "a plan is listed in order of date, and writing it changes nothing in the office" {
  set_time_limit(120s)
  tab = open_tab("/")
  write_plan(tab, " Train ", [
    ("1 Mar 2027", "Work first on: Nearest expiry"),
    ("4 Jan 2027", "Ask for evidence: Timed together"),
    ("4 Jan 2027", "Train a recruit for Assessments"),
  ])
  expect steps_of(tab, "Train") == [
    "4 Jan 2027 Ask for evidence: Timed together",
    "4 Jan 2027 Train a recruit for Assessments",
    "1 Mar 2027 Work first on: Nearest expiry",
  ]
  expect tab.is_checked("All at once") and tab.is_disabled("Undo")
  expect warns_of(tab, 153) and tab.stored(:local, "term") is none
  tab.click("Add staff to Decisions")
  expect tab.has_text(css("[role=menu]"), "3 posts left")
}

test "plans outlast a reload, going back, starting again and changing office" {
  set_time_limit(120s)
  tab = open_with_plans([("Train", train), ("Newest", newest)])
  written = steps_of(tab, "Train")
  run_months(tab, 2)
  tab.click("Back a month")
  tab.reload()
  change_office(tab, "The paper chase, from the start")
  change_office(tab, "The surge")
  expect tab.is_visible("Today's office, with nothing booked.") and plan_names(tab).is_empty()
  change_office(tab, "The paper chase")
  expect plan_names(tab) == ["Train", "Newest"] and steps_of(tab, "Train") == written
}

test "a plan can be renamed and its steps changed, and Cancel keeps it as it was" {
  set_time_limit(120s)
  tab = open_with_plans([("Train", train)])
  tab.click("Edit Train")
  tab.click("Remove step 1")
  tab.click("Cancel")
  expect steps_of(tab, "Train").size == 4
  tab.click("Edit Train")
  tab.type("Name", "Hire")
  tab.double_click("Remove step 1")
  tab.click("Remove step 2")
  tab.type("Step 2", "Pace of reviews: Brisk")
  tab.click("Save plan")
  expect plan_names(tab) == ["Hire"]
  expect steps_of(tab, "Hire")
    == ["4 Jan 2027 Train a recruit for Assessments", "1 Mar 2027 Pace of reviews: Brisk"]
}

test "there can be three plans, and deleting one asks first" {
  set_time_limit(120s)
  tab = open_with_plans([("A", train), ("B", newest), ("C", [])])
  expect tab.is_disabled("Write a plan")
  tab.click("Delete B")
  tab.click("Cancel")
  expect plan_names(tab) == ["A", "B", "C"]
  delete_plan(tab, "B")
  expect plan_names(tab) == ["A", "C"] and tab.is_enabled("Write a plan")
}

test "a plan needs a name, and has at most twelve steps" {
  set_time_limit(120s)
  tab = open_tab("/")
  write_plan(tab, "  ", [])
  expect tab.is_visible("Give the plan a name.") and tab.is_focused("Name")
  for _ in 0..12 { tab.click("Add a step") }
  expect tab.is_disabled("Add a step")
  tab.type("Name", "Long")
  tab.click("Save plan")
  expect steps_of(tab, "Long").size == 12
}

test "a past step is marked, and keeps its date until it's given another" {
  set_time_limit(120s)
  tab = open_with_plans([("Train", train)])
  run_months(tab, 1)
  expect steps_of(tab, "Train").map(step => step.ends_with("Past, and left out"))
    == [true, true, false, false]
  tab.click("Edit Train")
  expect tab.count(css("[aria-label='Date of step 1'] option")) == 24
  expect tab.count(css("[aria-label='Date of step 3'] option")) == 23
  tab.type("Date of step 1", "1 Feb 2027")
  tab.click("Save plan")
  expect steps_of(tab, "Train")[..2] == [
    "4 Jan 2027 Train a recruit for Assessments Past, and left out",
    "1 Feb 2027 Ask for evidence: Timed together",
  ]
}

test "the keys put steps in order, and the editor says which will then be skipped" {
  set_time_limit(120s)
  tab = open_with_plans([("Twice", newest + newest + train[..1])])
  tab.click("Edit Twice")
  expect tab.texts(css("dialog .skipped")) == ["Will be skipped: that's already in force"]
  tab.type("Step 3", "Work first on: Oldest case")
  tab.press_in(css("dialog li:nth-child(3) button:first-child"), "space")
  tab.press("up")
  tab.press("space")
  expect tab.count(css("dialog .skipped")) == 0
  tab.press_in("Name", "enter")
  expect steps_of(tab, "Twice").map(step => step.ends_with("Oldest case")) == [false, true, false]
}

test "two tabs that write plans at once keep both, and still stop at three" {
  set_time_limit(120s)
  first = open_with_plans([("A", train)])
  second = open_tab("/")
  second.click("Write a plan")
  second.type("Name", "B")
  write_plan(first, "C", [])
  second.click("Save plan")
  wait(1s)
  expect plan_names(first) == ["A", "C", "B"]

  second.click("Edit A")
  delete_plan(first, "A")
  write_plan(first, "D", [])
  second.click("Save plan")
  expect second.is_visible("This office already has 3 plans.")
    and plan_names(first) == ["C", "B", "D"]
}
