test "a target is met in the week that its figure is just at the limit, and not a week later" {
  var term = Term(:surge)
  while term.reading(term.week()).waits.longest < 52 and not term.is_over() {
    term.run_until(term.week() + 1)
  }

  expect Target.longest_wait.figure_text(term) == "52" and Target.longest_wait.is_met(term)
  term.run_until(term.week() + 1)
  expect Target.longest_wait.figure_text(term) == "53" and not Target.longest_wait.is_met(term)
}
