// The dialog in which a plan is written. Nothing is kept until it's saved.
import icons { Icon }
import unicode
import extra/sortable { Sortable }
import widgets/dialog
import ../planning
import ../rules/calendar { day }
import ../rules/plans { Plan, dates_from, max_plans, max_steps }
import ../rules/policy { Order, Timing }
import ../rules/staff { Desk }
import ../rules/steps { Adjustment, Step, TermWeek }
import ../rules/verdict { Pace }
import ../session
import ./step_lines { Foreseen }

const adjustments: List<Adjustment> = Timing.all.map(timing => Adjustment.set_timing(timing))
  + Order.all.map(order => Adjustment.set_order(order))
  + Pace.all.map(pace => Adjustment.set_pace(pace))
  + Desk.all.map(desk => Adjustment.recruit(desk))
  + Desk.all.flat_map(
    from => Desk.all.filter(to => to != from).map(to => Adjustment.transfer(from, to))
  )

data Row { key id: Int, step: Step }

// `plan` is none for a new one.
pub view PlanEditor(plan: Plan?, on.close) {
  var name: Text = plan?.name else ""
  var rows = rows_for(plan?.steps else [])
  var problem: Text? = none
  live steps = @rows.map(row => row.step)
  live obstacles = session.term.foresee(@steps)

  // A new step takes the date of the last, since several often share one.
  fn add_step() {
    week = max(@steps.last()?.week else session.week, session.week)
    id = (@rows.map(row => row.id).max() else 0) + 1
    @rows.push(Row { id, step: Step { week, adjustment: :set_timing(:together) } })
    Window.focus("step-date-{id}")
  }

  fn save() {
    title = unicode.trim(@name)
    if title.is_empty() {
      @problem = "Give the plan a name."
      Window.focus("plan-name")
    } else if planning.write(plan?.id, title, @steps) {
      on.close()
    } else {
      @problem = "This office already has {max_plans} plans."
    }
  }

  // A stray click outside mustn't throw away a dozen steps.
  <dialog.AlertDialog class="editor" aria-label="Plan" on.close={on.close()}>
    <form on.submit={save()}>
      <h2>
        if plan is none { "Write a plan" } else { "Edit the plan" }
      </h2>
      <label>"Name" <input id="plan-name" autocomplete="off" value={edit @name}/></label>
      <p class="hint">
        "Up to {max_steps} steps. Each is made as its week is run, after any changes by hand. Those that share a date go in the order listed."
      </p>
      <Sortable
        items={@rows}
        id={row => row.id}
        name={row => row.step.adjustment.label()}
        label="Steps"
        by_handle_only
        tabindex="-1"
        on.move={value.apply(edit @rows, row => row.id)}
      >
        view row(row) {
          position = @rows.find_where(other => other.id == row.id) else return
          <div class="step">
            <StepFields
              row={row}
              number={position + 1}
              on.change={@rows[position].step = value}
              on.remove={_ = @rows.remove(position)}
            />
            <div class="note"><Foreseen step={row.step} obstacle={@obstacles[position]}/></div>
          </div>
        }
      </Sortable>
      <button
        type="button"
        class="small add"
        disabled={@rows.size >= max_steps or session.term.is_over()}
        on.click={add_step()}
      >
        <Icon name={icons.plus}/>"Add a step"
      </button>
      if @problem is some(problem) { <p class="danger" role="alert">{problem}</p> }
      <footer>
        <button type="button" on.click={on.close()}>"Cancel"</button>
        <button class="primary">"Save plan"</button>
      </footer>
    </form>
  </dialog.AlertDialog>
}

fn rows_for(steps: [Step]) -> List<Row> {
  List.filled_by(steps.size, id => Row { id, step: steps[id] })
}

view StepFields(row: Row, number: Int, on.change: Step, on.remove) {
  // A step keeps the date that it has, even once that's no longer on offer.
  live dates = Set.of((dates_from(session.week) + [row.step.week]).sorted())

  <select
    id="step-date-{row.id}"
    aria-label="Date of step {number}"
    value={row.step.week}
    on.change={on.change(Step { ..row.step, week: value })}
  >
    for week in @dates { <option value={week}>{day(week)}</option> }
  </select>
  <select
    class="what"
    aria-label="Step {number}"
    value={adjustments.find(row.step.adjustment) else -1}
    on.change={on.change(Step { ..row.step, adjustment: adjustments[value] })}
  >
    for position, adjustment in adjustments key position {
      <option value={position}>{adjustment.label()}</option>
    }
  </select>

  // The next step takes this one's place, so a double click mustn't remove both.
  <button
    type="button"
    class="ghost icon"
    aria-label="Remove step {number}"
    on.click={if event.click_count < 2 { on.remove() }}
  >
    <Icon name={icons.x}/>
  </button>
}
