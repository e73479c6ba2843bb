import test_tabs { css, open_tab }
import ../rules/samples { train }
import ./driving { open_office, open_with_plans, run_months }

with test_tabs

test "the console's suggestions lead from the timing to the order of work to the staff" {
  tab = open_tab("/")
  expect tab.has_text(css("aside"), "399 of the past quarter's 1,157 requests")
  tab.click("Time the requests")
  expect tab.is_checked("Timed together")
  expect tab.has_text(css("aside"), "{tab.count(css(".dot.warned"))} people are about to")
  tab.click("Put the nearest expiry first")
  expect tab.has_text(
    css("aside"),
    "The assessments desk has the longest tray, with 16 weeks of work.",
  )
  tab.click("Train a recruit there")
  expect tab.count(css("[data-desk=assessments] .training")) == 1
  expect tab.count(css("aside button")) == 0
}

test "in the surge, the console has recruits trained for the rise, and then has nothing to suggest" {
  tab = open_office("The surge")
  expect tab.texts(css("aside p")) == [
    "Applications will soon rise to 19 a week, and a recruit takes 16 weeks to train. The decisions desk would be the furthest behind.",
  ]
  tab.click("Train a recruit there")
  expect tab.has_text(css("aside"), "The assessments desk would be the furthest behind.")
  for _ in 0..2 { tab.click("Train a recruit there") }
  expect tab.texts(css("aside p"))
    == ["Every tray is short. Let time run, and watch for one that grows."]
  expect tab.count(css("aside button")) == 0
}

test "in the clearance drive, the console counts the appeals and suggests slowing down" {
  tab = open_office("The clearance drive")
  expect tab.texts(css("aside p"))
    == ["67 refusals came back as appeals in the past quarter. Each is a case to be done again."]
  expect tab.texts(css("aside button")) == ["Slow to a steady pace"]
}

test "a double click takes one suggestion" {
  tab = open_tab("/")
  tab.double_click("Time the requests")
  expect tab.is_checked("Timed together") and tab.is_checked("First in the tray")
}

test "a suggestion that a booked step will make gives the date, and keeps its button" {
  set_time_limit(120s)
  tab = open_with_plans([("Train", train)])
  expect tab.is_enabled("Time the requests") and not tab.has_text(css("aside"), "booked")
  tab.click("Adopt Train")
  expect tab.is_enabled("Time the requests") and tab.is_visible("This is booked for 4 Jan 2027.")
  run_months(tab, 1)
  expect tab.is_enabled("Put the nearest expiry first")
    and tab.is_visible("This is booked for 1 Mar 2027.")
  tab.click("Cancel 1 Mar 2027, Work first on: Nearest expiry")
  expect tab.is_enabled("Put the nearest expiry first") and not tab.has_text(css("aside"), "booked")
}
