import test_tabs { css, open_tab }
import ../rules/samples { term_after }
import ./driving { run_months }
import ./expected { expected_figures }
import ./reading { figures }

with test_tabs

test "each instruction reaches the office, and leaves the office to compare with alone" {
  tab = open_tab("/")
  expect tab.is_checked("All at once")
    and tab.is_checked("First in the tray")
    and tab.is_checked("Steady")
  tab.click("Timed together")
  tab.click("Nearest expiry")
  tab.click("Brisk")
  run_months(tab, 3)

  moves: List<Move> = [:set_timing(:together), :set_order(:nearest_expiry), :set_pace(:brisk)]
  expect figures(tab) == expected_figures(term_after(13, moves))
  untouched = expected_figures(term_after(13))
  expect figures(tab) != untouched
  expect tab.texts(css(".reading small")) == untouched.map(figure => "Left alone: {figure}")
}

test "a pace says what it costs" {
  tab = open_tab("/")
  tab.click("Rushed")
  expect tab.is_visible("Each person decides 7 a week, and refuses 48% of those who qualify.")
}

test "instructions can't be changed once the term is over" {
  tab = open_tab("/")
  run_months(tab, 24)
  expect tab.is_disabled("Rushed")
}
