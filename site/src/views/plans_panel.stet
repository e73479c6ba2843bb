// The office's plans, side by side. It sits under the charts, and folds away.
import icons { Icon }
import ../comparing
import ../planning
import ../rules/calendar { day }
import ../rules/plans { Plan, max_plans }
import ../rules/who_pays { WhoPays }
import ../session
import ./plan_editor { PlanEditor }
import ./plan_table { PlanTable }
import ./step_lines { Foreseen, Skipped, StepLine }

live booked = session.term.booked
live booked_obstacles = session.term.foresee(@booked)

pub view PlansPanel() {
  var is_editing = false
  var edited: Plan? = none

  fn open_editor(plan: Plan?) {
    session.pause()
    planning.set_open(true)
    @edited = plan
    @is_editing = true
  }

  <section class="panel plans" aria-label="Plans, side by side" tabindex="-1">
    <header>
      <h2>
        <button
          class="plain"
          aria-expanded={planning.is_open}
          on.click={planning.set_open(not planning.is_open)}
        >
          <Icon name={if planning.is_open { icons.chevron_down } else { icons.chevron_right }}/>
          "Plans"
        </button>
      </h2>
      <Summary/>
      <button
        class="small"
        disabled={planning.written.size >= max_plans or session.term.is_over()}
        on.click={open_editor(none)}
      >
        <Icon name={icons.plus}/>"Write a plan"
      </button>
    </header>
    if planning.is_open {
      <PlanTable/>
      <div class="side-by-side">
        <CarryOnCard/>
        for position, plan in planning.written {
          <PlanCard
            plan={plan}
            who_pays={comparing.who_pays(position)}
            on.edit={open_editor(plan)}
          />
        }
      </div>
    }
    if @is_editing {
      <PlanEditor key={@edited?.id} plan={@edited} on.close={@is_editing = false}/>
    }
  </section>
}

// This shows even while the panel is folded.
view Summary() {
  live doomed = @booked_obstacles.count(obstacle => obstacle is not none)

  <p id="booked-summary" role="status">
    if @booked.is_empty() {
      "Try up to {max_plans} side by side, and see who'd pay."
    } else {
      "{@booked.size.with_noun("step is", "steps are")} booked."
      if @doomed > 0 { " "<b>"{@doomed} will be skipped."</b> }
    }
  </p>
}

view CarryOnCard() {
  live looks = session.term.office.booked_looks.size

  <article class="carry-on" aria-label="Carry on" tabindex="-1">
    <h3>"Carry on"</h3>
    <p class="about">
      if @booked.is_empty() {
        "Today's office, with {if @looks == 0 { "nothing" } else { "no steps" }} booked."
      } else {
        "Today's office, with these steps booked. Adopting a plan replaces them."
      }
      if @looks > 0 {
        " This and every plan allow for this week's {@looks.with_noun("second look", "second looks")}."
      }
    </p>
    <ol aria-label="Booked steps">
      for position, step in @booked key position {
        <StepLine step={step}>
          // The next step takes this one's place, so a double click mustn't cancel both.
          <button
            class="ghost small cancel"
            aria-label="Cancel {day(step.week)}, {step.adjustment.label()}"
            on.click={if event.click_count < 2 { session.make(:cancel(position)) }}
          >
            "Cancel"
          </button>
          " "<Foreseen step={step} obstacle={@booked_obstacles[position]}/>
        </StepLine>
      }
    </ol>
    <ol aria-label="Skipped steps">
      for position, attempt in session.term.attempts key position {
        obstacle = attempt.obstacle else continue
        <StepLine step={attempt.step}><Skipped obstacle={obstacle}/></StepLine>
      }
    </ol>
  </article>
}

view PlanCard(plan: Plan, who_pays: WhoPays?, on.edit) {
  live can_adopt = session.term.allows(:adopt(plan.steps))
  live obstacles = session.term.foresee(plan.steps)

  <article class="plan" aria-label="The plan {plan.name}">
    <h3>{plan.name}</h3>
    <div class="who-pays">
      if who_pays is some(found) { <Payers found={found}/> }
    </div>
    if plan.steps.is_empty() { <p class="about">"It has no steps."</p> }
    <ol>
      for position, step in plan.steps key position {
        <StepLine step={step}><Foreseen step={step} obstacle={@obstacles[position]}/></StepLine>
      }
    </ol>
    <footer>
      // It isn't disabled outright, as it would lose the focus just as it's pressed.
      <button
        class="small"
        aria-label="Adopt {plan.name}"
        aria-disabled={not @can_adopt}
        on.click={session.make(:adopt(plan.steps))}
      >
        if @can_adopt or @booked.is_empty() { "Adopt" } else { <Icon name={icons.check}/>"Adopted" }
      </button>
      <button class="ghost small" aria-label="Edit {plan.name}" on.click={on.edit()}>"Edit"</button>
      <button
        class="ghost small"
        aria-label="Delete {plan.name}"
        on.click={planning.ask_and_delete(plan)}
      >
        "Delete"
      </button>
    </footer>
  </article>
}

view Payers(found: WhoPays) {
  <p>
    if found.loses_most is some(loser) {
      still = if loser.is_still_waiting { " and still waiting," } else { "" }
      "{loser.name}, case {loser.id}, loses most: {loser.wait} weeks{still} against {loser.wait_otherwise}."
    } else {
      "Nobody loses."
    }
  </p>
  if found.refused_sooner > 0 {
    <p class="about">
      "Not counted as gaining: {found.refused_sooner} who'd wait less, but be left wrongly refused."
    </p>
  }
}
