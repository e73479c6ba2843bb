import test_tabs { css, open_tab, wait }
import ./views/driving { add_staff, run_months }

with test_tabs

test "the page explains itself, and stops the clock to do it" {
  tab = open_tab("/")
  tab.click("Play")
  tab.click("How it works")
  expect tab.has_text(css("dialog"), "lasts 10 weeks, and a specialist's report takes 12 to arrive")
  wait(5s)
  tab.click("Back to the office")
  expect tab.count(css("dialog")) == 0 and tab.is_visible("104 weeks left")
}

// Someone who's at full speed has the usual look, so their tooltip adds nothing.
test "every tooltip that has something to tell is on an element that the keyboard reaches" {
  tab = open_tab("/")
  add_staff(tab, "Requests", "Train a recruit")
  add_staff(tab, "Appeals", "Move someone from Decisions")
  tab.click("Open case 996, Callum Zielinski")
  expect tab.count(css("[data-tip]:not(.settled)")) >= 4
  expect tab.count(css("[data-tip]:not(.settled):not(button):not([tabindex='0'])")) == 0
}

test "it fits a phone and a tablet, from the first day to the last" {
  set_time_limit(120s)
  tab = open_tab("/")
  tab.resize(each(360, 820), 740)
  expect not tab.overflows_horizontally(css("html"))
  tab.click("Open case 996, Callum Zielinski")
  expect not tab.overflows_horizontally(css("dialog"))
  tab.click("Close")
  run_months(tab, 24)
  tab.click("All cases")
  expect not tab.overflows_horizontally(css("html"))
}

test "clicking about at random breaks nothing" {
  set_time_limit(120s)
  tab = open_tab("/")
  expect tab.run_random_steps(120) succeeds
}
