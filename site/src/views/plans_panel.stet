// The office's plans, side by side. It sits under the charts, and folds away.
import icons { Icon }
import ../planning
import ../rules/plans { Plan, max_plans }
import ../session
import ./plan_editor { PlanEditor }
import ./step_lines { Foreseen, StepLine }

pub view PlansPanel() {
  var is_open = not planning.written.is_empty()
  var is_editing = false
  var edited: Plan? = none

  fn open_editor(plan: Plan?) {
    session.pause()
    @is_open = true
    @edited = plan
    @is_editing = true
  }

  <section class="panel plans" aria-label="Plans, side by side" tabindex="-1">
    <header>
      <h2>
        <button class="plain" aria-expanded={@is_open} on.click={@is_open = not @is_open}>
          <Icon name={if @is_open { icons.chevron_down } else { icons.chevron_right }}/>"Plans"
        </button>
      </h2>
      <p>"Try up to {max_plans} side by side, and see who'd pay."</p>
      <button
        class="small"
        disabled={planning.written.size >= max_plans or session.term.is_over()}
        on.click={open_editor(none)}
      >
        <Icon name={icons.plus}/>"Write a plan"
      </button>
    </header>
    if @is_open {
      <div class="side-by-side">
        for plan in planning.written { <PlanCard plan={plan} on.edit={open_editor(plan)}/> }
      </div>
    }
    if @is_editing {
      <PlanEditor key={@edited?.id} plan={@edited} on.close={@is_editing = false}/>
    }
  </section>
}

view PlanCard(plan: Plan, on.edit) {
  live obstacles = session.term.foresee(plan.steps)

  <article class="plan" aria-label="The plan {plan.name}">
    <h3>{plan.name}</h3>
    if plan.steps.is_empty() { <p class="about">"It has no steps."</p> }
    <ol>
      for position, step in plan.steps key position {
        <StepLine step={step}><Foreseen step={step} obstacle={@obstacles[position]}/></StepLine>
      }
    </ol>
    <footer>
      <button class="ghost small" aria-label="Edit {plan.name}" on.click={on.edit()}>"Edit"</button>
      <button
        class="ghost small"
        aria-label="Delete {plan.name}"
        on.click={planning.ask_and_delete(plan)}
      >
        "Delete"
      </button>
    </footer>
  </article>
}
