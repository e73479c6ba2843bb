import test_tabs { BrowserTab, css, open_tab, role, wait }
import ../rules/samples { term_after }
import ./driving { add_staff, run_months }
import ./expected { expected_figures }
import ./reading { figures }

with test_tabs

fn weekly_rates(tab: BrowserTab) -> List<Text> {
  tab.texts(css(".rate")).map(text => Text(text.cut_text(", at ").1 else ""))
}

test "a desk shows its tray, and how long that would take" {
  tab = open_tab("/")
  needs = term_after(0).office.cases.flat_map(case => case.needs)
  due = needs.count(need => need.kind == :assessment and need.in_tray_since() is not none)
  expect tab.texts(css("[data-desk=assessments] p"))
    == ["{due.ceil_div(18)} weeks of work", "{due} to do, at 18 a week"]
  expect tab.texts(css("[data-desk=appeals] p")) == ["An empty tray", "0 to do, at 3 a week"]
}

test "someone who's moved leaves at once, and takes a month to get up to speed" {
  tab = open_tab("/")
  add_staff(tab, "Assessments", "Move someone from Decisions")
  expect weekly_rates(tab) == ["70 a week", "19 a week", "12 a week", "3 a week"]
  expect tab.texts(css(".learning")) == ["At half speed for 4 more weeks"]
  run_months(tab, 1)
  expect weekly_rates(tab) == ["70 a week", "21 a week", "12 a week", "3 a week"]
  expect figures(tab) == expected_figures(term_after(4, [:transfer(:decisions, :assessments)]))
}

test "recruits slow a desk down, and there are only three posts" {
  tab = open_tab("/")
  for _ in 0..3 { add_staff(tab, "Requests", "Train a recruit") }
  expect weekly_rates(tab)[0] == "49 a week"
  tab.click("Add staff to Requests")
  expect tab.is_disabled(css("[role=menuitem]", showing: "Train a recruit (0 posts left)"))
  expect tab.is_disabled(css("[role=menuitem]", showing: "Move someone from Appeals"))
  tab.press("escape")
  run_months(tab, 4)
  expect weekly_rates(tab)[0] == "112 a week"
}

test "the keyboard can bring up how long a recruit has left in training" {
  tab = open_tab("/")
  add_staff(tab, "Requests", "Train a recruit")
  tab.press("shift+tab")
  wait(1s)
  expect tab.texts(role(:tooltip)) == ["In training for 16 more weeks"]
}
