// Runs plans side by side to the end of the term. Each is adopted in a copy of the real term, by
// the move that the manager would make, so there's no second set of rules for it to go by.
import ./calendar { handover, last_week }
import ./case_changes { keeps_cases }
import ./report { Report, Reports, waits }
import ./steps { Step }
import ./term { Term, weeks_on }
import ./who_pays { WhoPays, who_pays }

// How a term ends. It has the charts' readings for every week.
pub data Future { totals: Report, readings: List<Report> }

pub fn Future.of(ended: Term) -> Future {
  claim result.totals.waits == waits(ended.office.cases, handover, ended.office.week)
  claim result.readings == ended.readings

  // The table of plans reads its figures from the same reports as the ending and its targets do.
  claim if ended.reports() returns shown { result.reports() == shown }

  Future { totals: ended.totals(), readings: ended.readings }
}

pub fn Future.reports(self) -> Reports {
  past_quarter = @readings.last() else panic("a term has a reading for every week")
  Reports { past_quarter, whole_term: @totals }
}

pub data Trial { future: Future, who_pays: WhoPays }

// There's a trial for each plan, in order.
pub data Comparison { carry_on: Future, trials: List<Trial> }

pub fn Comparison.new(today: Term, plans: [List<Step>]) -> Comparison {
  claim identical(result.carry_on, Future.of(run_out(today)))
  claim result.trials.size == plans.size
  claim every i, steps in plans {
    identical(result.trials[i], try_plan(today, steps, run_out(today)))
  }

  carried_on = run_out(today)
  trials = plans.map(steps => try_plan(today, steps, carried_on))
  Comparison { carry_on: Future.of(carried_on), trials }
}

fn try_plan(today: Term, steps: [Step], carried_on: Term) -> Trial {
  claim identical(result.future, Future.of(run_out(adopted(today, steps))))
  claim result.who_pays
    == who_pays(run_out(adopted(today, steps)).office.cases, carried_on.office.cases, last_week)

  ended = run_out(adopted(today, steps))
  Trial {
    future: Future.of(ended),
    who_pays: who_pays(ended.office.cases, carried_on.office.cases, last_week),
  }
}

fn adopted(today: Term, steps: [Step]) -> Term {
  claim identical(result.office, today.office)
  claim if not today.is_over() {
    result.booked == steps.filter(step => step.week >= today.week())
  }

  var supposed = copy today
  supposed.make(:adopt(copy steps))
  supposed
}

pub fn run_out(take played: Term) -> Term {
  claim identical(result, weeks_on(old played, last_week - old played.week()))

  // Every wait still runs from the same first application.
  claim keeps_cases(old played.office.cases, result.office.cases)

  played.run_until(last_week)
  played
}
