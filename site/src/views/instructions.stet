// The manager's standing instructions: when to ask, what to do first and how fast to decide.
import ../rules/policy { Order, Timing }
import ../rules/term { Move }
import ../rules/verdict { Pace }
import ../session

table timing_hint(timing: Timing) -> Str {
  :at_once  => "Everything is asked for on day one, and again whenever it expires."
  :together => "The console asks for the slowest piece first, so that all of it lands together."
}

table order_hint(order: Order) -> Str {
  :first_in       => "A case that goes round again starts at the back of the tray."
  :longest_wait   => "The oldest application goes first, at every desk."
  :nearest_expiry => "Cases with evidence running out go first. New ones wait unopened."
  :newest         => "Fresh cases sail through, and old ones wait for a quiet week."
}

fn pace_hint(pace: Pace) -> Text {
  "Each person decides {pace.decisions_a_week} a week, and refuses {pace.misses}% of those who qualify."
}

pub view Instructions() {
  live current = session.term.office.policy

  <section class="panel instructions" aria-label="Standing instructions">
    <h2>"Standing instructions"</h2>
    <Group title="Ask for evidence" hint={timing_hint(@current.timing)}>
      for timing in Timing.all {
        <Choice
          group="timing"
          label={timing.label}
          move={:set_timing(timing)}
          is_chosen={timing == @current.timing}
        />
      }
    </Group>
    <Group title="Work first on" hint={order_hint(@current.order)}>
      for order in Order.all {
        <Choice
          group="order"
          label={order.label}
          move={:set_order(order)}
          is_chosen={order == @current.order}
        />
      }
    </Group>
    <Group title="Pace of reviews" hint={pace_hint(@current.pace)}>
      for pace in Pace.all {
        <Choice
          group="pace"
          label={pace.label}
          move={:set_pace(pace)}
          is_chosen={pace == @current.pace}
        />
      }
    </Group>
  </section>
}

view Group(title: Str, hint: Str, children: view()) {
  <fieldset disabled={session.term.is_over()}>
    <legend>{title}</legend>
    <div class="choices">children()</div>
    <p class="hint">{hint}</p>
  </fieldset>
}

view Choice(group: HtmlName, label: Str, move: Move, is_chosen: Bool) {
  <label class="choice {group}">
    <input type="radio" name={group} checked={is_chosen} on.change={session.make(move)}/>
    {label}
  </label>
}
