// The page's state: the term that's being played, and everything that's worked out from it.
import widgets/dialog
import widgets/toasts
import ./rules/calendar
import ./rules/comparison { run_out }
import ./rules/outlook { Forecast }
import ./rules/save { Save }
import ./rules/scenario { Scenario }
import ./rules/second_look
import ./rules/steps { skip_notice }
import ./rules/term { Move, Term }
import ./rules/trays { Trays }
import ./rules/whereabouts
import ./saving

pub var term: Term = saving.saved_term.restore()
pub var is_playing = false
var opened_id: Int? = none

const time_a_week = 450ms
const time_to_read = 12s

pub live scenario = @term.scenario
pub live week = @term.week()
pub live trays = @term.office.trays()
pub live forecast = Forecast(@term)
pub live warnings = outlook.warnings(@term.office.cases, @forecast)
pub live spots = whereabouts.spots(@term.office.cases, @warnings, @trays, @week)
pub live before_last_move = Save.of(@term).before_last_move()
pub live a_month_earlier = Save.of(@term).a_month_earlier()
pub live opened_case = @term.office.cases.get(@opened_id else -1)

// Whatever looks ahead from the trays begins after this week's booked steps.
live (coming_staff, coming_policy) = @term.after_due_steps()
pub live coming_timing = @coming_policy.timing

pub live coming_trays = if @term.booked.any(step => step.week == @week) {
  Trays(@term.office.cases, @coming_staff, @coming_policy, @week)
} else {
  @trays
}

// The same office with the same applicants, if the manager had changed nothing.
pub live left_alone: Term = run_out(Term(@scenario))

pub fn take_over(next: Scenario) {
  ask_and_go_to(Save { scenario: next }, "Leave this term?", "Leave it")
}

// It asks only if some of the manager's changes would be lost, and again if another tab changes
// them while the question is open.
action ask_and_go_to(other: Save, question: Text, accept: Text) {
  skip if running

  @is_playing = false
  loop {
    asked_about = Save.of(@term)
    lost = asked_about.moves_missing_from(other)
    if lost == 0 { break }
    detail = "{lost.with_noun("change", "changes")} will be lost."
    if not await dialog.confirm(question, detail: detail, accept: accept, is_destructive: true) {
      return
    }

    if @term.log == asked_about.log { break }
  }

  go_to(other)
}

pub fn make(move: Move) {
  @term.make(move)
  saving.save_term()
}

fn show(other: Save) {
  @is_playing = false
  @opened_id = none
  @term = other.restore()
}

pub fn follow_other_tab() { show(saving.saved_term) }

fn go_to(other: Save) {
  show(other)
  saving.save_term()
}

pub fn undo() {
  if @before_last_move is some(earlier) { go_to(earlier) }
}

pub fn go_back_a_month() {
  if @a_month_earlier is some(earlier) { ask_and_go_to(earlier, "Go back a month?", "Go back") }
}

pub fn run_month() {
  @is_playing = false
  run_until(calendar.next_month(@week))
}

pub fn run_week() { run_until(@week + 1) }

fn run_until(week: Int) {
  earlier = @term.attempts.size
  (looked_at, first_week) = (copy @term.office.booked_looks, @week)
  @term.run_until(week)
  saving.save_term()
  report_looks(looked_at, first_week)
  if skip_notice(@term.attempts[earlier..]) is some(notice) {
    toasts.show(notice, kind: :warning, duration: time_to_read)
  }
}

fn report_looks(ids: [Size], week: Int) {
  if ids.is_empty() { return }
  cases = ids.map(id => @term.office.cases[id])
  toasts.show(second_look.notice(cases, week), duration: time_to_read)
}

// Time stops while a case is being read.
pub fn open_case(id: Int) {
  @is_playing = false
  @opened_id = id
}

pub fn pause() { @is_playing = false }

pub fn close_case() { @opened_id = none }

pub fn toggle_playing() { @is_playing = not @is_playing and not @term.is_over() }

task play {
  run while @is_playing

  while not @term.is_over() {
    await sleep(time_a_week)
    run_week()
  }

  @is_playing = false
}
