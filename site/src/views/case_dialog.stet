// One person's case: how long they've waited, their evidence over time, and what comes next.
import icons { Icon }
import widgets/dialog
import ../rules/calendar { day }
import ../rules/case_file { Case }
import ../rules/outlook { Outlook, forecast_weeks }
import ../rules/report { repeats_in }
import ../rules/second_look { hindrance }
import ../rules/term { Move }
import ../rules/timeline { history }
import ../session
import ./evidence_chart { EvidenceChart }

pub view CaseDialog(case: Case) {
  live ahead = if case.is_open() { some(session.forecast.outlook(case)) } else { none }
  live is_look_booked = session.term.office.is_look_booked(case.id)

  <dialog.Dialog class="case" aria-label="Case {case.id}" on.close={session.close_case()}>
    <header>
      <h2>{case.applicant.name}" "<small>"Case {case.id}"</small></h2>
      <button class="ghost icon" aria-label="Close" on.click={session.close_case()}>
        <Icon name={icons.x}/>
      </button>
    </header>
    <dl class="facts">
      <div>
        <dt>
          if case.is_open() { "Waiting for" } else { "Waited" }
        </dt>
        <dd>{case.wait(session.week).with_noun("week", "weeks")}</dd>
      </div>
      <div><dt>"Asked again"</dt><dd>{repeats_in(case).with_noun("time", "times")}</dd></div>
      if @ahead is some(expected) {
        <div><dt>"Decision forecast"</dt><dd>{decision_date(expected)}</dd></div>
      } else if case.standing_decision() is some(decision) {
        <div>
          <dt>"Outcome"</dt>
          <dd>
            if decision.outcome == :awarded { "Awarded" } else { "Refused" }
          </dd>
        </div>
      }
    </dl>
    <EvidenceChart case={case}/>
    if @ahead is some(expected) {
      <p class="forecast" class.losing={not expected.lost.is_empty()}>
        {forecast(expected)}
        if not session.term.booked.is_empty() { " This allows for the booked steps." }
      </p>
    }
    <ol class="history">
      for index, (week, event) in history(case) key index {
        <li><time>{day(week)}</time>" {event}"</li>
      }
    </ol>
    if hindrance(session.term, case.id) is some(found) {
      <p id="second-look">"You can't look again at this refusal: {found.reason()}."</p>
    } else if case.is_refused_without_appeal() {
      <p id="second-look">
        if @is_look_booked { "A second look is booked." } else { "You can book a second look." }
        " It's a careful review, made as the week is run, and takes no desk's time."
      </p>
    }
    <footer>
      if case.is_open() {
        <MoveUp id={case.id} is_moved_up={case.is_moved_up} label="Move up this case"/>
      } else if case.is_refused_without_appeal() {
        <LookAgain id={case.id} is_booked={@is_look_booked}/>
      }
      <button disabled={session.term.is_over()} on.click={session.run_week()}>
        <Icon name={icons.step_forward}/>"Run a week"
      </button>
    </footer>
  </dialog.Dialog>
}

fn decision_date(expected: Outlook) -> Text {
  week = expected.decision_week else return "Not within {forecast_weeks} weeks"
  day(week)
}

fn forecast(expected: Outlook) -> Text {
  if expected.held == 0 { return "There's nothing current on file yet." }
  if expected.lost.is_empty() {
    return "If the post is on time, what's on file will last until the decision."
  }

  names = expected.lost.map(kind => kind.label.lower_ascii()).join(", ")
  amount = if expected.loses_everything() {
    "everything"
  } else {
    "{expected.lost.size} of {expected.held}"
  }

  "If nothing changes, {amount} on file will expire before the decision: {names}."
}

view LookAgain(id: Int, is_booked: Bool) {
  live move = Move.set_look_booked(id, not is_booked)

  <button
    aria-pressed={is_booked}
    aria-describedby="second-look"
    disabled={not session.term.allows(@move)}
    on.click={session.make(@move)}
  >
    <Icon name={if is_booked { icons.check } else { icons.file_search }}/>"Look again"
  </button>
}

// A case that's moved up goes to the top of every tray until it's next decided.
pub view MoveUp(id: Int, is_moved_up: Bool, label: Str, ...button) {
  <button
    aria-label={label}
    aria-pressed={is_moved_up}
    disabled={session.term.is_over()}
    on.click={session.make(:set_moved_up(id, not is_moved_up))}
    ...
  >
    if is_moved_up {
      <Icon name={icons.check}/>"Moved up"
    } else {
      <Icon name={icons.arrow_up_to_line}/>"Move up"
    }
  </button>
}
