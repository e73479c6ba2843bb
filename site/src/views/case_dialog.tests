import test_tabs { BrowserTab, css, open_tab, wait }

with test_tabs

// Callum applied 24 weeks before the handover. His income statement has expired, and the rest are
// about to.
fn open_callum(tab: BrowserTab) { tab.click(css("[data-case='996']")) }

test "a dot opens its case, with each piece of evidence and what's going to expire" {
  tab = open_tab("/")
  open_callum(tab)
  expect tab.texts(css("dialog h2")) == ["Callum Zielinski Case 996"]
  expect tab.texts(css(".facts dd")) == ["24 weeks", "1 time", "Not within 26 weeks"]
  expect tab.texts(css(".label small")) == [
    "Expired. In the tray",
    "Expires 25 Jan 2027",
    "Expires 22 Feb 2027",
    "Expires 7 Jun 2027",
    "Expires 22 Feb 2027",
  ]
  expect tab.has_text(css(".forecast"), "everything on file will expire before the decision")
  expect tab.texts(css(".history li")) == ["20 Jul 2026 Applied"]
  tab.press("escape")
  expect tab.count(css("dialog")) == 0
}

test "a bar is drawn over the weeks that its piece counts for" {
  tab = open_tab("/")
  open_callum(tab)
  track = tab.bounding_box(css("[data-kind=residence]"))
  bar = tab.bounding_box(css("[data-kind=residence] .current"))
  today = tab.bounding_box(css("[data-kind=residence] .today"))

  // It came 9 weeks after he applied, and lasts for 18.
  week_width = (today.x + 1.0 - track.x) / 24.5
  expect ((bar.x - track.x) / week_width).round() == 9.0
    and (bar.width / week_width).round() == 18.0
}

test "a case can be moved up, and followed to its decision" {
  tab = open_tab("/")
  open_callum(tab)
  tab.click("Move up this case")
  expect tab.is_visible("If the post is on time, what's on file will last until the decision.")
  expect tab.texts(css(".facts dd"))[2] == "18 Jan 2027"

  // His income statement is two weeks late, so he has to give his proof of residence again.
  for _ in 0..6 { tab.click("Run a week") }
  expect tab.texts(css(".facts dd")) == ["29 weeks", "2 times", "Refused"]
  expect tab.texts(css(".history li"))[1] == "8 Feb 2027 Refused after a steady review"
  expect tab.count("Move up this case") == 0
}

test "opening a case stops the clock" {
  tab = open_tab("/")
  tab.click("Play")
  open_callum(tab)
  wait(5s)
  tab.click("Close")
  expect tab.is_visible("104 weeks left") and tab.is_visible("Play")
}
