import ./policy { Order, Timing }
import ./samples { term_after }
import ./scenario { Scenario }
import ./term { Term }
import ./verdict { Pace }

fn shown(target: Target, term: Term) -> Text { target.measure.text_for(term.reports()) }

test "a target is met in the week that its figure is just at the limit, and not a week later" {
  var term = Term(:surge)
  while term.reading(term.week()).waits.longest < 52 and not term.is_over() {
    term.run_until(term.week() + 1)
  }

  expect shown(:longest_wait, term) == "52" and Target.longest_wait.is_met(term.reports())
  term.run_until(term.week() + 1)
  expect shown(:longest_wait, term) == "53" and not Target.longest_wait.is_met(term.reports())
}

test "an average that's halfway between two figures reads the same as a target and on its chart" {
  term = term_after(27, [:set_order(:nearest_expiry), :set_pace(:brisk)], :clearance_drive)
  reading = term.reading(term.week())
  expect reading.waits.total * 20 == reading.waits.people * 423
  expect shown(:average_wait, term) == "21.2"
  expect Measure.average_wait.format(Measure.average_wait.in_report(reading)) == "21.2"
}

test "in every week under any instructions, the targets and the charts give the same waits" {
  var term = Term(each(Scenario.all))
  term.make(:set_timing(each(Timing.all)))
  term.make(:set_order(each(Order.all)))
  term.make(:set_pace(each(Pace.all)))
  while not term.is_over() {
    term.run_until(term.week() + 1)
    reading = term.reading(term.week())
    expect [Target.average_wait, :longest_wait].map(target => shown(target, term))
      == [Measure.average_wait, :longest_wait].map(
        measure => measure.format(measure.in_report(reading))
      )
  }
}
