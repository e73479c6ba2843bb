// The page's plans. Nothing here changes the term.
import storage
import widgets/dialog
import ./rules/plans { Plan, Plans, Steps }
import ./saving
import ./session

const save_key = "plans"
live saved = storage.slot(save_key, Plans(), on.outside_change: @unsaved = none)
pub live is_save_unreadable = @saved.is_unreadable

// Changes are kept here for as long as the save can't be read.
var unsaved: Plans? = none
live all_plans: Plans = @unsaved else @saved.value

// The plans of the office that's being played.
pub live written = @all_plans.of(session.scenario)

// Whether the panel of plans is unfolded.
pub var is_open = not @written.is_empty() or not session.term.booked.is_empty()

pub fn set_open(is_open: Bool) { @is_open = is_open }

fn change<R: Owned>(make_change: pure fn(edit Plans) -> R) -> R {
  if saving.may_write(@saved, save_key) { return @saved.change(make_change) }
  var changed = copy @all_plans
  outcome = make_change(edit changed)
  @unsaved = changed
  outcome
}

pub fn start_afresh() { saving.replace_unreadable(@saved, save_key, @all_plans) }

// Returns false if the plan is new, and the office has no room for it.
pub fn keep(id: Int?, name: Str, steps: Steps) -> Bool {
  scenario = session.scenario
  change(it => it.keep(scenario, id, name, steps))
}

pub action ask_and_delete(plan: Plan) {
  skip if running

  session.pause()
  detail = "This can't be undone. Any steps that you've booked from it stay booked."
  title = "Delete “{plan.name}”?"
  if await dialog.confirm(title, detail: detail, accept: "Delete", is_destructive: true) {
    change(it => it.delete(plan.id))
  }
}
