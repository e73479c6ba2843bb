import test_tabs { css, open_tab }
import ../rules/samples { term_after }
import ./driving { change_office, open_office, run_months }
import ./expected { expected_figures }
import ./reading { figures }

with test_tabs

test "the targets show where the office stands" {
  tab = open_tab("/")
  expect tab.texts(css(".targets b")) == expected_figures(term_after(0))[..2] + ["0"]
  expect tab.texts(css(".targets .met span:first-of-type"))
    == ["At most 65 people left wrongly refused"]
}

test "another office comes with its own instructions, figures and comparison" {
  tab = open_office("The clearance drive")
  run_months(tab, 1)
  expected = expected_figures(term_after(4, scenario: :clearance_drive))
  expect tab.is_checked("Rushed") and figures(tab) == expected
  expect tab.texts(css(".reading small")) == expected.map(figure => "Left alone: {figure}")
}

test "a term that's under way isn't thrown away without asking" {
  tab = open_tab("/")
  tab.click("Careful")
  change_office(tab, "The surge")
  tab.click("Cancel")
  expect tab.is_checked("Careful") and tab.is_visible("The paper chase")

  change_office(tab, "The paper chase, from the start")
  tab.click("Leave it")
  expect tab.is_checked("Steady")
}
