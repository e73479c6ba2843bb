import test_tabs { BrowserTab, css, open_tab }
import ../rules/calendar { handover, last_week }
import ../rules/policy { Order }
import ../rules/samples { term_after }
import ../rules/scenario { Scenario }
import ../rules/term { Term }
import ./driving { add_staff, open_term, run_months }
import ./expected { repeat_weeks }
import ./reading { figures }

with test_tabs

// The years waited, the repeats, the overturned decisions, the wrong refusals and the longest wait
// since the handover.
fn expected_totals(played: Term) -> List<Int> {
  var waits = List<Int>(), repeats = 0, overturned = 0, wrong = 0
  for case in played.office.cases {
    repeats += repeat_weeks(case).count(week => week > handover)
    if case.is_open() {
      waits.push(last_week - case.applied)
      continue
    }

    last = case.decisions[case.decisions.size - 1]
    if last.week < handover { continue }
    waits.push(last.week - case.applied)
    if last.outcome == :awarded and case.decisions.size > 1 { overturned += 1 }
    if last.outcome == :refused and case.applicant.merits.is_eligible { wrong += 1 }
  }

  years = (F64(waits.sum()) / 52.0).round().to_int() else -1
  [years, repeats, overturned, wrong, waits.max() else -1]
}

fn as_shown(totals: [Int]) -> List<Text> {
  totals[..4].map(n => n.with_commas()) + ["{totals[4]} weeks"]
}

test "a term that goes well ends with its totals, and can be tried again" {
  tab = open_tab("/")
  tab.click("Timed together")
  tab.click("Nearest expiry")
  add_staff(tab, "Decisions", "Train a recruit")
  add_staff(tab, "Assessments", "Train a recruit")
  run_months(tab, 24)
  yours = expected_totals(term_after(104, [
    :set_timing(:together), :set_order(:nearest_expiry), :recruit(:decisions),
    :recruit(:assessments),
  ]))
  alone = expected_totals(term_after(104))
  expect tab.is_visible("You broke the loop")
  expect tab.texts(css(".ending .yours")) == as_shown(yours)
  expect tab.texts(css(".ending .alone")) == as_shown(alone).map(text => "Left alone: {text}")
  expect tab.has_text(
    css(".summary"),
    "waited {(alone[0] - yours[0]).with_commas()} years less than",
  )

  expect tab.has_text(css(".summary"), "the {figures(tab)[2]} who are still waiting")
  tab.click("Try again")
  tab.click("Leave it")
  expect tab.is_visible("104 weeks left") and tab.is_checked("First in the tray")
}

test "rushing makes people wait longer, and the ending says so" {
  set_time_limit(120s)
  tab = open_tab("/")
  tab.click("Rushed")
  run_months(tab, 24)
  expect tab.is_visible("The backlog is still feeding itself")
  expect tab.has_text(css(".summary"), "years more than") and tab.count(css(".met")) == 0
}

test "a term that misses its targets still gets credit for shorter waits" {
  set_time_limit(120s)
  tab = open_tab("/")
  tab.click("Nearest expiry")
  run_months(tab, 24)
  expect tab.is_visible("Shorter waits, and 1 of 3 targets met")
}

test "a term with no changes ends just as the office left alone does" {
  set_time_limit(120s)
  tab = open_term(term_after(104, scenario: :surge))
  expect tab.texts(css(".summary")) == [
    "Between them, 1,752 people waited about as long as they would have in the office left alone. That counts the 789 who are still waiting.",
  ]
  totals: List<Text> = ["769", "3,061", "55", "23", "86 weeks"]
  expect tab.texts(css(".ending .yours")) == totals
  expect tab.texts(css(".ending .alone")) == totals.map(text => "Left alone: {text}")
  expect tab.count(css(".caveat")) == 0
}

test "the ending says when the office left alone closes far fewer cases" {
  set_time_limit(120s)
  tab = open_term(term_after(104, [:set_timing(:together)]))
  expect tab.texts(css(".caveat")) == [
    "Left alone, the office closes 948 cases to your 1,620, so it has fewer decisions to get wrong.",
  ]
}

// The ending's total of the longest wait, with its label, and that of the office left alone.
fn longest_waits(tab: BrowserTab) -> List<Text> {
  tab.texts(css(".ending dl div", showing: "longest wait"))
}

test "a wait that ended before the last quarter is in the totals, though the target is met" {
  set_time_limit(120s)
  tab = open_tab("/")
  tab.click("Timed together")
  run_months(tab, 4)
  add_staff(tab, "Appeals", "Train a recruit")
  run_months(tab, 2)
  add_staff(tab, "Decisions", "Train a recruit")
  run_months(tab, 18)
  expect tab.is_visible("You broke the loop") and tab.count(css(".targets .met")) == 3
  expect tab.texts(css(".targets b")) == ["9.8", "42", "56"]
  expect longest_waits(tab) == ["Term's longest wait 114 weeks Left alone: 161 weeks"]
}

test "the term's longest wait can be that of someone who's still waiting" {
  set_time_limit(120s)
  played = term_after(104, [:set_timing(:together)])
  expect played.office.cases.any(case => case.is_open() and last_week - case.applied == 144)
  tab = open_term(played)
  expect tab.is_visible("Shorter waits, and 1 of 3 targets met")
  expect tab.texts(css(".ending .yours"))[0] == "984"
  expect longest_waits(tab) == ["Term's longest wait 144 weeks Left alone: 161 weeks"]
}

test "the briefing and the ending say whom the targets about waits cover" {
  set_time_limit(120s)
  (weeks, part) = each((0, ".briefing"), (104, ".ending"))
  expect open_term(term_after(weeks)).has_text(
    css(part),
    "The two targets about waits cover those still waiting or decided in the past quarter.",
  )
}

// Runs the term out, and returns the longest that anyone was seen to be waiting in any week of it.
fn watch_to_the_end(edit played: Term) -> Int {
  var longest = 0
  for week in handover..=last_week {
    played.run_until(week)
    for case in played.office.cases {
      if case.is_open() { longest = max(longest, week - case.applied) }
    }
  }

  longest
}

test "in any office and order of work, the ending gives the longest wait that any week had" {
  set_time_limit(120s)
  scenario = each(Scenario.all)
  var yours = term_after(0, [:set_timing(:together), :set_order(each(Order.all))], scenario)
  var alone = Term(scenario)
  (longest, otherwise) = (watch_to_the_end(edit yours), watch_to_the_end(edit alone))
  expect longest_waits(open_term(yours))
    == ["Term's longest wait {longest} weeks Left alone: {otherwise} weeks"]
}

test "a short last quarter isn't called shorter waits if people waited longer in all" {
  set_time_limit(120s)
  tab = open_tab("/")
  tab.click("Rushed")
  run_months(tab, 10)
  tab.click("Timed together")
  run_months(tab, 4)
  tab.click("Careful")
  run_months(tab, 10)
  expect tab.texts(css(".ending dl div"))[0] == "Years waited, in all 1,617 Left alone: 1,547"
  expect tab.has_text(css(".summary"), "waited 70 years more than")
  expect tab.texts(css(".ending h2")) == ["The backlog is still feeding itself"]
}
