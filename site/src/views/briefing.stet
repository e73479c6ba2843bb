// Which office this is, what's wrong with it, and what the manager has to reach.
import icons { Icon }
import widgets/menus
import ../rules/calendar { last_week, month }
import ../rules/scenario { Scenario }
import ../rules/targets { Target }
import ../session
import ./explanation { Explanation }

pub view Briefing() {
  <section class="briefing" aria-label="Briefing">
    <div>
      <header>
        <h2>{session.scenario.title}</h2><OfficeMenu class="ghost small"/><Explanation/>
      </header>
      <p>
        "You have two years to run this disability benefits office. {session.scenario.briefing()}"
      </p>
    </div>
    <div><h3>"Targets for {month(last_week)}"</h3><Targets/></div>
  </section>
}

pub view OfficeMenu(...button) {
  <menus.Menu ...>
    view label() { "Change office"<Icon name={icons.chevron_down}/> }
    for next in Scenario.all {
      <menus.MenuItem on.click={session.take_over(next)}>
        if next == session.scenario { "{next.title}, from the start" } else { {next.title} }
      </menus.MenuItem>
    }
  </menus.Menu>
}

pub view Targets() {
  live reports = session.term.reports()

  <ul class="targets" aria-label="Targets for the end of the term">
    for target in Target.all {
      is_met = target.is_met(@reports)
      <li class.met={is_met}>
        <Icon name={if is_met { icons.circle_check } else { icons.circle_x }}/>
        <span>{target.label}</span>
        <span class="sr-only">
          if is_met { "Met, at" } else { "Not met, at" }
        </span>
        <b>{target.measure.text_for(@reports)}</b>
      </li>
    }
  </ul>
  <p class="covers">
    "The two targets about waits cover those still waiting or decided in the past quarter."
  </p>
}
