import test_tabs { css, open_tab, wait }
import ./views/driving { add_staff, run_months }
import ./views/reading { figures, warns_of }

with test_tabs

// README.md quotes these figures, so change them there as well.
test "the example in README.md runs as shown" {
  set_time_limit(120s)
  tab = open_tab("/")
  expect tab.is_visible("The paper chase") and tab.has_text(css(".note"), "Week of 4 Jan 2027.")
  expect figures(tab)[0] == "18.5" and figures(tab)[2] == "437" and warns_of(tab, 153)
  expect tab.has_text(css("aside"), "399 of the past quarter's 1,157 requests")
  tab.click("Time the requests")
  expect warns_of(tab, 112)
  tab.click("Put the nearest expiry first")
  expect warns_of(tab, 22)
  expect tab.has_text(css("aside"), "The assessments desk has the longest tray")
  tab.click("Train a recruit there")
  add_staff(tab, "Decisions", "Train a recruit")
  run_months(tab, 6)
  expect tab.is_visible("July 2027") and figures(tab)[0] == "22.8"
  expect tab.texts(css(".reading small"))[0] == "Left alone: 27.0"

  tab.click("Play")
  wait(1m)
  expect tab.is_visible("You broke the loop")
    and tab.texts(css(".targets b")) == ["8.8", "38", "53"]
  expect tab.texts(css(".ending dl div")) == [
    "Years waited, in all 711 Left alone: 1,547",
    "Repeated requests 662 Left alone: 4,892",
    "Decisions overturned 141 Left alone: 31",
    "Left wrongly refused 53 Left alone: 32",
    "Term's longest wait 92 weeks Left alone: 161 weeks",
  ]
  expect tab.has_text(css(".caveat"), "closes 948 cases to your 1,795,")
}

test "the page explains itself, and stops the clock to do it" {
  tab = open_tab("/")
  tab.click("Play")
  tab.click("How it works")
  expect tab.has_text(css("dialog"), "lasts 10 weeks, and a specialist's report takes 12 to arrive")
  wait(5s)
  tab.click("Back to the office")
  expect tab.count(css("dialog")) == 0 and tab.is_visible("104 weeks left")
}

// Someone who's at full speed has the usual look, so their tooltip adds nothing.
test "every tooltip that has something to tell is on an element that the keyboard reaches" {
  tab = open_tab("/")
  add_staff(tab, "Requests", "Train a recruit")
  add_staff(tab, "Appeals", "Move someone from Decisions")
  tab.click("Open case 996, Callum Zielinski")
  expect tab.count(css("[data-tip]:not(.settled)")) >= 4
  expect tab.count(css("[data-tip]:not(.settled):not(button):not([tabindex='0'])")) == 0
}

test "it fits a phone and a tablet, from the first day to the last" {
  set_time_limit(120s)
  tab = open_tab("/")
  tab.resize(each(360, 820), 740)
  expect not tab.overflows_horizontally(css("html"))
  tab.click("Open case 996, Callum Zielinski")
  expect not tab.overflows_horizontally(css("dialog"))
  tab.click("Close")
  run_months(tab, 24)
  tab.click("All cases")
  expect not tab.overflows_horizontally(css("html"))
}

test "clicking about at random breaks nothing" {
  set_time_limit(120s)
  tab = open_tab("/")
  expect tab.run_random_steps(120) succeeds
}
