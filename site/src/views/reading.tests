// Reads the page back, and works out what it should say from the cases themselves.
import json
import test_tabs { BrowserTab, css, open_blank_tab }
import ../rules/case_file { Case }
import ../rules/plans { Plans }
import ../rules/save { Save }
import ../rules/steps { Step }
import ../rules/term { Term }

pub fn figures(tab: BrowserTab) -> List<Text> { tab.texts(css(".reading strong")) }

pub fn run_months(tab: BrowserTab, months: Int) {
  for _ in 0..months { tab.click("Run a month") }
}

pub fn open_term(played: Term) -> BrowserTab {
  tab = open_blank_tab()
  tab.store(:local, "term", json.encode(Save.of(played)))
  tab.visit("/")
  tab
}

// The five figures, counted the slow way and without rules/report.
pub fn expected_figures(played: Term) -> List<Text> {
  now = played.week()
  var waits = List<Int>(), open = 0, repeats = 0, overturned = 0
  for case in played.office.cases {
    repeats += repeat_weeks(case).count(week => week > now - 13)
    if case.decisions.size == case.appeals.size {
      open += 1
      waits.push(now - case.applied)
      continue
    }

    last = case.decisions[case.decisions.size - 1]
    if last.week < now - 13 { continue }
    waits.push(last.week - case.applied)
    if case.decisions.size > 1 and last.outcome == :awarded { overturned += 1 }
  }

  tenths = (waits.sum() * 20 + waits.size) / (waits.size * 2)
  ["{tenths / 10}.{tenths % 10}"]
    + [waits.max() else 0, open, repeats, overturned].map(n => n.with_commas())
}

// The weeks in which the case was asked for something that it had given before.
pub fn repeat_weeks(case: Case) -> List<Int> {
  var weeks = List<Int>()
  for need in case.needs {
    var asked = need.deliveries.map(delivery => delivery.raised)
    if need.request is some(request) { asked.push(request.raised) }
    if not asked.is_empty() { weeks.extend(asked[1..]) }
  }

  weeks
}

pub fn add_staff(tab: BrowserTab, desk: Str, how: Str) {
  tab.click("Add staff to {desk}")
  tab.click(css("[role=menuitem]", showing: how))
}

// Opens the page with these plans already written, by name.
pub fn open_with_plans(named: [(Text, List<Step>)]) -> BrowserTab {
  var plans = Plans()
  for (name, steps) in named { expect plans.keep(:paper_chase, none, name, steps) }
  tab = open_blank_tab()
  tab.store(:local, "plans", json.encode(plans))
  tab.visit("/")
  tab
}

// Each step is a date and a change, as the editor words them.
pub fn write_plan(tab: BrowserTab, name: Str, steps: [(Text, Text)]) {
  tab.click("Write a plan")
  tab.type("Name", name)
  for index, (date, change) in steps {
    tab.click("Add a step")
    tab.type("Date of step {index + 1}", date)
    tab.type("Step {index + 1}", change)
  }

  tab.click("Save plan")
}

pub fn steps_of(tab: BrowserTab, plan: Str) -> List<Text> {
  tab.texts(css("[aria-label='The plan {plan}'] li"))
}

pub fn change_office(tab: BrowserTab, office: Str) {
  tab.click("Change office")
  tab.click(office)
}

pub fn booked_steps(tab: BrowserTab) -> List<Text> {
  tab.texts(css("[aria-label='Booked steps'] li"))
}
