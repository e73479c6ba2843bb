// Steps in words, with what will become of each.
import ../rules/calendar { day }
import ../rules/steps { Obstacle, Step }
import ../session

pub view StepLine(step: Step, children: view()) {
  <li><time>{day(step.week)}</time>" "<span>{step.adjustment.label()}</span>" " children()</li>
}

// It draws nothing for a step that will be made.
pub view Foreseen(step: Step, obstacle: Obstacle?) {
  if step.week < session.week {
    <small class="past">"Past, and left out"</small>
  } else if obstacle is some(found) {
    <small class="skipped">"Will be skipped: {found.reason()}"</small>
  }
}

pub view Skipped(obstacle: Obstacle) {
  <small class="skipped">"Was skipped: {obstacle.reason()}"</small>
}
