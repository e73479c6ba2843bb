// Which future is drawn on the charts: a plan's, that of "Carry on", or none.
import ./planning

// A plan goes by its id, as its position can change.
type Choice = carry_on | plan(id: Int)
var choice: Choice? = none

// `position` is the plan's in `planning.written`. "Carry on" has none.
pub data Drawn { name: Text, position: Int? }

// It's none once the plan has been deleted, or its office left.
pub live drawn: Drawn? = match @choice {
  none => none
  some(:carry_on) => Drawn { name: "Carry on", position: none }
  some(:plan(id)) => planning.written
    .find_where(plan => plan.id == id)
    .map(at => Drawn { name: planning.written[at].name, position: at })
}

pub fn is_drawn(position: Int?) -> Bool { @drawn is some(found) and found.position == position }

pub fn toggle(position: Int?) {
  chosen: Choice = if position is some(at) { :plan(planning.written[at].id) } else { :carry_on }
  @choice = if is_drawn(position) { none } else { some(chosen) }
}
