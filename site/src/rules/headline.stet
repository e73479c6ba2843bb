// How a finished term is summed up, against the same office left alone.
import ./measures { Measure }
import ./targets { Target }
import ./term { Term }

pub type Headline = broke_the_loop | shorter_waits(targets_met: Int) | still_feeding_itself

pub fn Headline.of(yours: Term, alone: Term) -> Headline {
  claim (result is :broke_the_loop) == Target.all.all(target => target.is_met(yours.reports()))

  // Waits are never called shorter unless people really spent less time waiting.
  claim if result is :shorter_waits(_) { yours.totals().waits.total < alone.totals().waits.total }

  // Nor if the years that are shown under the headline come out the same.
  claim if result is :shorter_waits(_) {
    yours.totals().waits.rounded_years() < alone.totals().waits.rounded_years()
  }

  (ended, otherwise) = (yours.reports(), alone.reports())
  met = Target.all.count(target => target.is_met(ended))
  if met == Target.all.size { return :broke_the_loop }
  is_much_shorter = Measure.average_wait.of(ended) < 0.8 * Measure.average_wait.of(otherwise)
  is_less_in_all =
    ended.whole_term.waits.rounded_years() < otherwise.whole_term.waits.rounded_years()
  if is_much_shorter and is_less_in_all { :shorter_waits(met) } else { :still_feeding_itself }
}

pub fn Headline.words(self) -> Text {
  match self {
    :broke_the_loop => "You broke the loop"
    :shorter_waits(met) => "Shorter waits, and {met} of {Target.all.size} targets met"
    :still_feeding_itself => "The backlog is still feeding itself"
  }
}
