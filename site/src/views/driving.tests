// Opens the page, and works its controls.
import json
import test_tabs { BrowserTab, css, open_blank_tab, open_tab, wait }
import ../rules/plans { Plans }
import ../rules/save { Save }
import ../rules/steps { Step }
import ../rules/term { Term }

pub fn open_office(title: Str) -> BrowserTab {
  tab = open_tab("/")
  change_office(tab, title)
  tab
}

pub fn open_term(played: Term) -> BrowserTab {
  tab = open_blank_tab()
  tab.store(:local, "term", json.encode(Save.of(played)))
  tab.visit("/")
  tab
}

// Opens the page with these plans already written, by name.
pub fn open_with_plans(named: [(Text, List<Step>)]) -> BrowserTab {
  var plans = Plans()
  for (name, steps) in named { expect plans.write(:paper_chase, none, name, steps) }
  tab = open_blank_tab()
  tab.store(:local, "plans", json.encode(plans))
  tab.visit("/")
  tab
}

pub fn change_office(tab: BrowserTab, office: Str) {
  tab.click("Change office")
  tab.click(office)
}

pub fn run_months(tab: BrowserTab, months: Int) {
  for _ in 0..months { tab.click("Run a month") }
}

pub fn add_staff(tab: BrowserTab, desk: Str, how: Str) {
  tab.click("Add staff to {desk}")
  tab.click(css("[role=menuitem]", showing: how))
}

// Each step is a date and a change, as the editor words them.
pub fn write_plan(tab: BrowserTab, name: Str, steps: [(Text, Text)]) {
  tab.click("Write a plan")
  tab.type("Name", name)
  for index, (date, change) in steps {
    tab.click("Add a step")
    tab.type("Date of step {index + 1}", date)
    tab.type("Step {index + 1}", change)
  }

  tab.click("Save plan")
}

pub fn delete_plan(tab: BrowserTab, name: Str) {
  tab.click("Delete {name}")
  tab.click(css("dialog button", text: "Delete"))
}

// "All cases" has to be showing.
pub fn search(tab: BrowserTab, words: Str) {
  tab.type(css("input[type=search]"), words)
  wait(1s)
}

// Closes any case that's open, and finds this one in "All cases".
pub fn open_case(tab: BrowserTab, id: Int, name: Str) {
  if tab.count(css("dialog")) > 0 { tab.click("Close") }
  tab.click("All cases")
  search(tab, name)
  tab.click("Open case {id}, {name}")
}

pub fn book_look(tab: BrowserTab, id: Int, name: Str) {
  open_case(tab, id, name)
  tab.click("Look again")
}
