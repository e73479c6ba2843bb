import test_tabs { css, open_tab }

with test_tabs

test "the console's suggestions lead from the timing to the order of work to the staff" {
  tab = open_tab("/")
  expect tab.has_text(css("aside"), "399 of the past quarter's 1,157 requests")
  tab.click("Time the requests")
  expect tab.is_checked("Timed together")
  expect tab.has_text(css("aside"), "{tab.count(css(".dot.warned"))} people are about to")
  tab.click("Put the nearest expiry first")
  expect tab.has_text(
    css("aside"),
    "The assessments desk has the longest tray, with 16 weeks of work.",
  )
  tab.click("Train a recruit there")
  expect tab.count(css("[data-desk=assessments] .training")) == 1
  expect tab.count(css("aside button")) == 0
}

test "a double click takes one suggestion" {
  tab = open_tab("/")
  tab.double_click("Time the requests")
  expect tab.is_checked("Timed together") and tab.is_checked("First in the tray")
}
