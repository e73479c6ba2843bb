// How the term would end under each plan. Nothing here changes the term or the plans.
import worker
import ./drawing
import ./planning
import ./rules/comparison { Comparison, Future }
import ./rules/save { Save }
import ./rules/steps { Step }
import ./rules/who_pays { WhoPays }
import ./session

// Everything that a comparison depends on. A save is far less to send to a worker than a term.
data Question { today: Save, plans: List<List<Step>> }
data Answer { question: Question, compared: Comparison }

live question = Question {
  today: Save.of(session.term),
  plans: planning.written.map(plan => plan.steps),
}

var answer: Answer? = none

// It's none unless it was worked out from just this term and these plans, so it's never out of
// date.
pub live compared: Comparison? = if not session.is_playing
    and @answer is some(last)
    and last.question == @question {
  last.compared
} else {
  none
}

// These take a plan's position in `planning.written`, or none for "Carry on".
pub fn future(position: Int?) -> Future? {
  all = try @compared
  if position is some(at) { all.trials[at].future } else { all.carry_on }
}

pub fn who_pays(position: Int?) -> WhoPays? { (try @compared).trials[try position].who_pays }

// A run of quick changes would otherwise start a worker, and stop it, for each one.
const time_to_settle = 200ms

// Four terms take most of a second to run, so that's done off the page's thread where it can be.
task compare {
  run while (planning.is_open or drawing.drawn is not none) and not session.is_playing
  restart on @question

  if @compared is not none { return }
  await sleep(time_to_settle)
  asked = copy @question
  @answer = (await worker.run(() => work_out(asked))) else work_out(asked)
}

fn work_out(asked: Question) -> Answer {
  Answer { question: asked, compared: Comparison(asked.today.restore(), asked.plans) }
}
