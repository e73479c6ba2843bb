// Runs plans side by side to the end of the term. Each is adopted in a copy of the real term, by
// the move that the manager would make, so there's no second set of rules for it to go by.
import ./calendar { last_week }
import ./report { Report }
import ./steps { Step }
import ./targets { Target }
import ./term { Term }
import ./who_pays { WhoPays, who_pays }

pub data Score { figure: Text, is_met: Bool }

// How a term ends. It has a score for each target, and the charts' readings for every week.
pub data Future { scores: List<Score>, totals: Report, readings: List<Report> }

pub fn Future.of(ended: Term) -> Future {
  scores = Target.all.map(target => Score {
    figure: target.figure_text(ended),
    is_met: target.is_met(ended),
  })

  Future { scores, totals: ended.totals(), readings: ended.readings }
}

pub fn Future.score(self, target: Target) -> read Score { @scores[Int(target)] }

pub data Trial { future: Future, who_pays: WhoPays }

// There's a trial for each plan, in order.
pub data Comparison { carry_on: Future, trials: List<Trial> }

pub fn Comparison.new(today: Term, plans: [List<Step>]) -> Comparison {
  carried_on = run_out(today)
  trials = plans.map(steps => try_plan(today, steps, carried_on))
  Comparison { carry_on: Future.of(carried_on), trials }
}

fn try_plan(today: Term, steps: [Step], carried_on: Term) -> Trial {
  var supposed = copy today
  supposed.make(:adopt(copy steps))
  ended = run_out(supposed)
  Trial {
    future: Future.of(ended),
    who_pays: who_pays(ended.office.cases, carried_on.office.cases, last_week),
  }
}

pub fn run_out(take played: Term) -> Term {
  played.run_until(last_week)
  played
}
