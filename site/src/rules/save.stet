// A term in the few facts that it can be played again from. Going back in time is the same thing:
// a save is cut short, and played again.
import json { Json }
import ./calendar { handover, last_week, previous_month }
import ./scenario { Scenario }
import ./term { Entry, Term }

pub data Save { scenario: Scenario = :paper_chase, week: Int = handover, log: List<Entry> = [] }
pub Save is Json

pub fn Save.of(played: Term) -> Save {
  Save { scenario: played.scenario, week: played.week(), log: played.log }
}

pub fn Save.restore(self) -> Term {
  var restored = Term(@scenario)
  restored.replay(@log, @week)
  restored
}

// Only this week's moves can be undone, since nothing has come of them yet.
pub fn Save.before_last_move(self) -> Save? {
  last = try @log.last()
  if last.week < @week { return none }
  Save { ..self, log: @log[..@log.size - 1] }
}

// The moves that were made as that month began are kept, and can then be undone one by one.
pub fn Save.a_month_earlier(self) -> Save? {
  if @week <= handover { return none }
  week = previous_month(@week)
  Save { ..self, week, log: @log.filter(entry => entry.week <= week) }
}

// How many of these moves would be lost by going to the other save.
pub fn Save.moves_missing_from(self, other: Save) -> Int {
  var shared = 0
  while other.scenario == @scenario
      and shared < @log.size
      and other.log.get(shared) == @log[shared] {
    shared += 1
  }

  @log.size - shared
}

test "a save that was written by hand still gives a term" (save: Save) {
  expect handover <= save.restore().week() <= last_week
}
