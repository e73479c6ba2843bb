import test_tabs { BrowserTab, css, open_tab, wait }
import ../rules/samples { newest, train }
import ./driving { add_staff, change_office, open_office, open_with_plans, run_months, write_plan }
import ./reading { booked_steps, plan_names, steps_of, warns_of }

with test_tabs

fn marks(tab: BrowserTab) -> Int { tab.count(css("[data-measure=repeats] .change")) }

const march_steps: List<Text> = [
  "1 Mar 2027 Work first on: Nearest expiry Cancel",
  "1 Mar 2027 Train a recruit for Decisions Cancel",
]

test "adopting books a plan's steps, the warnings allow for them, and one Undo takes it back" {
  set_time_limit(120s)
  tab = open_with_plans([("Train", train), ("Newest", newest)])
  tab.click("Adopt Train")
  expect booked_steps(tab)
    == [
      "4 Jan 2027 Ask for evidence: Timed together Cancel",
      "4 Jan 2027 Train a recruit for Assessments Cancel",
    ] + march_steps
  expect warns_of(tab, 93)
    and tab.is_checked("All at once")
    and tab.is_visible("4 steps are booked.")
  expect tab.is_focused("Adopt Train") and tab.texts("Adopt Train") == ["Adopted"]
  tab.click("Undo")
  expect booked_steps(tab).is_empty() and warns_of(tab, 153) and tab.is_disabled("Undo")
  expect plan_names(tab) == ["Train", "Newest"]
}

test "after a reload, going back books the month's steps again, and asks nothing" {
  set_time_limit(120s)
  tab = open_with_plans([("Train", train)])
  tab.click("Adopt Train")
  expect marks(tab) == 0
  run_months(tab, 3)
  expect booked_steps(tab).is_empty() and tab.is_checked("Nearest expiry") and marks(tab) == 2
  tab.reload()
  tab.click("Back a month")
  expect tab.is_visible("March 2027") and booked_steps(tab) == march_steps and marks(tab) == 1
  tab.click("Add staff to Decisions")
  expect tab.has_text(css("[role=menu]"), "2 posts left")
}

test "booked steps are a copy, and adopting and cancelling are one change each" {
  set_time_limit(120s)
  tab = open_with_plans([("Train", train)])
  tab.click("Adopt Train")
  tab.click("Edit Train")
  tab.click("Remove step 4")
  tab.click("Save plan")
  run_months(tab, 1)
  expect booked_steps(tab) == march_steps
  tab.double_click("Cancel 1 Mar 2027, Work first on: Nearest expiry")
  expect booked_steps(tab) == march_steps[1..] and marks(tab) == 1
  change_office(tab, "The surge")
  expect tab.has_text(css("dialog"), "2 changes will be lost.")
  tab.click(css("dialog button", text: "Cancel"))
  tab.click("Undo")
  expect booked_steps(tab) == march_steps
}

test "a booked step that a change by hand has ruled out says why, beforehand and when it's skipped" {
  set_time_limit(120s)
  tab = open_with_plans([("Train", train)])
  tab.click("Adopt Train")
  run_months(tab, 1)
  add_staff(tab, "Requests", "Train a recruit")
  expect booked_steps(tab) == march_steps
  add_staff(tab, "Appeals", "Train a recruit")
  expect booked_steps(tab)
    == [march_steps[0], march_steps[1] + " Will be skipped: no recruit is left"]
  tab.click("Plans")
  expect tab.texts(css("#booked-summary")) == ["2 steps are booked. 1 will be skipped."]
  run_months(tab, 1)
  expect tab.count(css(".toast")) == 0
  tab.click("Play")
  wait(1s)
  expect tab.count(css(".toast")) == 1
  expect tab.has_text(
    css(".toast"),
    "“Train a recruit for Decisions” was skipped on 1 Mar 2027: no recruit is left.",
  )

  tab.reload()
  expect tab.texts(css("[aria-label='Skipped steps'] li"))
    == ["1 Mar 2027 Train a recruit for Decisions Was skipped: no recruit is left"]
}

test "a plan says which of its steps would be skipped, and a skipped step leaves no mark" {
  set_time_limit(120s)
  tab = open_office("The surge")
  write_plan(tab, "Move", [("4 Jan 2027", "Move someone from Appeals to Decisions")])
  expect steps_of(tab, "Move") == [
    "4 Jan 2027 Move someone from Appeals to Decisions Will be skipped: Appeals can't spare its only trained person",
  ]
  tab.click("Adopt Move")
  run_months(tab, 1)
  expect tab.has_text(css(".toast"), "Appeals can't spare") and marks(tab) == 0
}

test "many steps that are skipped at once get one notice, and are all listed with their reasons" {
  set_time_limit(120s)
  tab = open_with_plans([("Again", List.filled(12, newest[0]))])
  tab.click("Adopt Again")
  run_months(tab, 1)
  expect tab.count(css(".toast")) == 1
  expect tab.has_text(css(".toast"), "that's already in force. See Plans for 10 more.")
  expect tab.texts(css("[aria-label='Skipped steps'] small"))
    == List.filled(11, "Was skipped: that's already in force")
}

test "every figure and button is on the screen at any width, however long a name is" {
  set_time_limit(240s)
  long = "W".repeat(80)
  tab = open_with_plans([("Train", train), ("Newest", newest), (long, train + train + train)])
  tab.click("Adopt {long}")
  tab.click("Draw {long} on the charts")
  wait(1s)
  for width in [320, 390, 667, 769, 1001] {
    tab.resize(width, 740)
    expect not tab.overflows_horizontally(css("html"))
    boxes = tab.bounding_boxes(css(".compared td, .plans button"))
    expect boxes.size > 40 and boxes.all(box => box.x >= 0.0 and box.x + box.width <= F64(width))
    tab.click("Edit {long}")
    expect not tab.overflows_horizontally(css("dialog"))
    tab.press("escape")
  }
}

fn tab_to(tab: BrowserTab, target: Str, key: Str = "tab") {
  for _ in 0..12 {
    if tab.is_focused(target) { return }
    tab.press(key)
  }

  expect tab.is_focused(target)
}

test "a plan can be written, drawn, adopted, cancelled and deleted by the keys alone" {
  set_time_limit(120s)
  tab = open_tab("/")
  tab_to(tab, "Write a plan")
  tab.press("enter")
  expect tab.is_focused("Name")
  tab.type("Name", "Time")
  tab_to(tab, "Add a step")
  tab.press("enter")
  expect tab.is_focused("Date of step 1")
  tab_to(tab, "Save plan")
  tab.press("enter")
  tab_to(tab, "Draw Time on the charts")
  tab.press("space")
  expect tab.is_visible("Ahead: Time")
  tab_to(tab, "Adopt Time")
  tab.press("enter")
  tab_to(tab, "Cancel 4 Jan 2027, Ask for evidence: Timed together", key: "shift+tab")
  tab.press("enter")
  expect booked_steps(tab).is_empty() and tab.is_focused(css(".carry-on"))
  tab_to(tab, "Delete Time")
  tab.press("enter")
  tab_to(tab, css("dialog button", text: "Delete"))
  tab.press("enter")
  expect tab.count(css(".plan")) == 0 and tab.is_focused(css(".plans"))
}

test "clicking about at random, with plans written and steps booked, breaks nothing" {
  set_time_limit(240s)
  tab = open_with_plans([("Train", train), ("Newest", newest)])
  tab.click("Adopt Train")
  tab.click("Draw Newest on the charts")
  tab.click("Edit Train")
  expect tab.run_random_steps(120) succeeds
}
