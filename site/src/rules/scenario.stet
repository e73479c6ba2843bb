// The offices that there are to take over.
import ./calendar { handover }
import ./policy { Policy }
import ./staff { Headcount }

pub table Scenario | title: Str            | seed: Int {
  paper_chase      | "The paper chase"     | 11
  clearance_drive  | "The clearance drive" | 22
  surge            | "The surge"           | 33
}

pub fn Scenario.headcount(self) -> Headcount {
  match self {
    :paper_chase => Headcount { requests: 5, assessments: 6, decisions: 4, appeals: 1 }
    :clearance_drive => Headcount { requests: 7, assessments: 7, decisions: 2, appeals: 1 }
    :surge => Headcount { requests: 5, assessments: 5, decisions: 3, appeals: 1 }
  }
}

// How the last manager ran it.
pub fn Scenario.policy(self) -> Policy {
  match self {
    :paper_chase | :surge => Policy {}
    :clearance_drive => Policy { pace: :rushed }
  }
}

// How many people apply in a usual week.
pub fn Scenario.demand(self, week: Int) -> Int {
  match self {
    :paper_chase => if 26 <= week < 60 { 24 } else { 14 }
    :clearance_drive => 15
    :surge => if handover + 21 <= week < handover + 73 { 19 } else { 12 }
  }
}

pub fn Scenario.briefing(self) -> Str {
  match self {
    :paper_chase => "Last year's rush of applications is over, yet the backlog keeps growing. The office asks for everything at once, then asks again as it expires."
    :clearance_drive => "The last manager cleared cases by rushing them. The refusals are coming back as appeals, and the appeals need fresh evidence."
    :surge => "The office is coping, just. From June a neighboring office closes for a year, and applications here will rise by more than half."
  }
}
