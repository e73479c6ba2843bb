// The page's plans, and how each would end. Nothing here changes the term.
import storage
import worker
import widgets/dialog
import ./rules/comparison { Comparison, Future }
import ./rules/plans { Plan, Plans, Steps }
import ./rules/save { Save }
import ./rules/steps { Step }
import ./rules/who_pays { WhoPays }
import ./saving
import ./session

const save_key = "plans"
live saved = storage.slot(save_key, Plans(), on.outside_change: @unsaved = none)
pub live is_save_unreadable = @saved.is_unreadable

// Changes are kept here for as long as the save can't be read.
var unsaved: Plans? = none
live all_plans: Plans = @unsaved else @saved.value

// The plans of the office that's being played.
pub live written = @all_plans.of(session.scenario)

pub var is_open = not @written.is_empty() or not session.term.booked.is_empty()

pub fn set_open(is_open: Bool) { @is_open = is_open }

// Everything that a comparison depends on. A save is far less to send to a worker than a term.
data Question { today: Save, plans: List<List<Step>> }
data Answer { question: Question, compared: Comparison }

live question = Question { today: Save.of(session.term), plans: @written.map(plan => plan.steps) }
var answer: Answer? = none

// It's none unless it was worked out from just this term and these plans, so it's never out of
// date.
pub live compared: Comparison? = if not session.is_playing
    and @answer is some(last)
    and last.question == @question {
  last.compared
} else {
  none
}

// These take a plan's position in `written`, or none for "Carry on".
pub fn future(position: Int?) -> Future? {
  all = try @compared
  if position is some(at) { all.trials[at].future } else { all.carry_on }
}

pub fn who_pays(position: Int?) -> WhoPays? { (try @compared).trials[try position].who_pays }

// What's picked to be drawn on the charts. A plan goes by its id, as its position can change.
type Choice = carry_on | plan(id: Int)
var choice: Choice? = none

pub data Picked { name: Text, position: Int? }

// It's none once the plan has been deleted, or its office left.
pub live picked: Picked? = match @choice {
  none => none
  some(:carry_on) => Picked { name: "Carry on", position: none }
  some(:plan(id)) => @written
    .find_where(plan => plan.id == id)
    .map(at => Picked { name: @written[at].name, position: at })
}

pub fn is_picked(position: Int?) -> Bool { @picked is some(found) and found.position == position }

pub fn toggle_picked(position: Int?) {
  chosen: Choice = if position is some(at) { :plan(@written[at].id) } else { :carry_on }
  @choice = if is_picked(position) { none } else { some(chosen) }
}

// A run of quick changes would otherwise start a worker, and stop it, for each one.
const time_to_settle = 200ms

// Four terms take most of a second to run, so that's done off the page's thread where it can be.
task compare {
  run while (@is_open or @picked is not none) and not session.is_playing
  restart on @question

  if @compared is not none { return }
  await sleep(time_to_settle)
  asked = copy @question
  @answer = (await worker.run(() => work_out(asked))) else work_out(asked)
}

fn work_out(asked: Question) -> Answer {
  Answer { question: asked, compared: Comparison(asked.today.restore(), asked.plans) }
}

fn change<R: Owned>(make_change: pure fn(edit Plans) -> R) -> R {
  if saving.may_write(@saved, save_key) { return @saved.change(make_change) }
  var changed = copy @all_plans
  outcome = make_change(edit changed)
  @unsaved = changed
  outcome
}

pub fn start_afresh() { saving.replace_unreadable(@saved, save_key, @all_plans) }

// Returns false if the plan is new, and the office has no room for it.
pub fn keep(id: Int?, name: Str, steps: Steps) -> Bool {
  scenario = session.scenario
  change(it => it.keep(scenario, id, name, steps))
}

pub action ask_and_delete(plan: Plan) {
  skip if running

  session.pause()
  detail = "This can't be undone. Any steps that you've booked from it stay booked."
  title = "Delete “{plan.name}”?"
  if await dialog.confirm(title, detail: detail, accept: "Delete", is_destructive: true) {
    change(it => it.delete(plan.id))
  }
}
