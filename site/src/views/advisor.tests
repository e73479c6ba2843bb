import test_tabs { css, open_tab }
import ../rules/samples { train }
import ./reading { open_with_plans, run_months }

with test_tabs

test "the console's suggestions lead from the timing to the order of work to the staff" {
  tab = open_tab("/")
  expect tab.has_text(css("aside"), "399 of the past quarter's 1,157 requests")
  tab.click("Time the requests")
  expect tab.is_checked("Timed together")
  expect tab.has_text(css("aside"), "{tab.count(css(".dot.warned"))} people are about to")
  tab.click("Put the nearest expiry first")
  expect tab.has_text(
    css("aside"),
    "The assessments desk has the longest tray, with 16 weeks of work.",
  )
  tab.click("Train a recruit there")
  expect tab.count(css("[data-desk=assessments] .training")) == 1
  expect tab.count(css("aside button")) == 0
}

test "a double click takes one suggestion" {
  tab = open_tab("/")
  tab.double_click("Time the requests")
  expect tab.is_checked("Timed together") and tab.is_checked("First in the tray")
}

test "a suggestion that a booked step will make gives the date, and keeps its button" {
  set_time_limit(120s)
  tab = open_with_plans([("Train", train)])
  expect tab.is_enabled("Time the requests") and not tab.has_text(css("aside"), "booked")
  tab.click("Adopt Train")
  expect tab.is_enabled("Time the requests") and tab.is_visible("This is booked for 4 Jan 2027.")
  run_months(tab, 1)
  expect tab.is_enabled("Put the nearest expiry first")
    and tab.is_visible("This is booked for 1 Mar 2027.")
  tab.click("Cancel 1 Mar 2027, Work first on: Nearest expiry")
  expect tab.is_enabled("Put the nearest expiry first") and not tab.has_text(css("aside"), "booked")
}
