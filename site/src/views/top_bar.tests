import test_tabs { BrowserTab, css, open_tab, wait }

with test_tabs

fn clock(tab: BrowserTab) -> List<Text> { tab.texts(css("#month, #weeks-left")) }

test "time passes while it's playing, and only then" {
  tab = open_tab("/")
  expect clock(tab) == ["January 2027", "104 weeks left"]
  tab.click("Play")
  wait(1s)
  tab.click("Pause")
  wait(5s)
  expect clock(tab) == ["January 2027", "102 weeks left"]
}

test "running a month while it's playing stops at the start of the next" {
  tab = open_tab("/")
  tab.click("Play")
  wait(1s)
  tab.click("Run a month")
  wait(5s)
  expect clock(tab) == ["February 2027", "100 weeks left"]
}

test "time stops at the end of the term" {
  set_time_limit(120s)
  tab = open_tab("/")
  tab.click("Play")
  wait(1m)
  expect clock(tab) == ["January 2029", "Term over"]
  expect tab.is_disabled("Play") and tab.is_disabled("Run a month")
}
