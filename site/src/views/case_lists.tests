import test_tabs { BrowserTab, css, open_tab, wait }
import ../rules/samples { january, term_after, with_looks }
import ../rules/scenario { Scenario }
import ../rules/steps { Step }
import ../rules/term { Move, Term }
import ./driving { book_look, open_case, open_office, open_term, search }
import ./expected { repeat_weeks }
import ./reading { figures, warns_of }

with test_tabs

fn first_row(tab: BrowserTab) -> List<Text> { tab.texts(css("tbody tr:first-of-type td")) }

test "the warnings are the cases that are marked on the floor, with the most to save first" {
  tab = open_tab("/")
  expect warns_of(tab, tab.count(css(".dot.warned")))
  expect tab.texts(css("tbody td:nth-child(5)")) == List.filled(10, "4")
  expect tab.texts(css("tr:has([aria-label='Move up case 996']) td"))
    == ["Callum Zielinski 996", "24", "25 Jan 2027", "4", "4", "Move up"]
}

test "moving a case up from the list can be taken back" {
  tab = open_tab("/")
  tab.click("Move up case 996")
  tab.click("Open case 996, Callum Zielinski")
  expect tab.texts(css("dialog [aria-pressed=true]")) == ["Moved up"]
  tab.click("Close")
  tab.click("Move up case 996")
  expect tab.count(css("td [aria-pressed=true]")) == 0
}

test "a case that's been saved stays on the list, but is no longer marked or counted" {
  tab = open_tab("/")
  expect tab.attribute(css("[data-case='996']"), "class") == some("dot warned")
  tab.click("Move up case 996")
  expect tab.attribute(css("[data-case='996']"), "class") == some("dot repeated")
  expect warns_of(tab, tab.count(css(".dot.warned")))
  expect tab.attribute("Move up case 996", "aria-pressed") == some("true")
}

test "the list of all cases begins with the longest wait, and can be searched" {
  tab = open_tab("/")
  tab.click("All cases")
  now = term_after(0).week()
  oldest = term_after(0).office.cases.first_where(case => case.is_open()) else panic("one is open")
  expect first_row(tab)[0] == "{oldest.applicant.name} {oldest.id}"
  expect first_row(tab)[2..]
    == [now - oldest.applied, repeat_weeks(oldest).size, oldest.appeals.size].map(n => "{n}")
  expect first_row(tab)[2] == figures(tab)[1]

  search(tab, "996")
  expect first_row(tab) == ["Callum Zielinski 996", "Open: requests", "24", "1", "0"]
}

test "the list of all cases has those decided in the past quarter too" {
  tab = open_tab("/")
  tab.click("All cases")
  played = term_after(0)
  cases = played.office.cases
  recent =
    cases.filter(case => case.standing_decision() is some(last) and last.week >= played.week() - 13)
  expect tab.is_visible("1–10 of {cases.count(case => case.is_open()) + recent.size}")

  awarded = recent.last_where(case => case.decisions[0].outcome == :awarded) else panic("one was")
  search(tab, "{awarded.applicant.name} {awarded.id}")
  expect first_row(tab)[1..3] == ["Awarded", "{awarded.decisions[0].week - awarded.applied}"]
}

test "the last page of warnings has the cases that moving up can't save" {
  tab = open_tab("/")
  tab.click(css("#cases button", text: "16"))
  expect tab.texts(css("tbody td:nth-child(5)")) == List.filled(3, "0")
}

test "an office that's coping has no warnings, and says so" {
  tab = open_office("The surge")
  expect tab.is_visible("Nobody is forecast to lose everything.")
}

// It's week 78. Luis applied in week 11, and his final appeal was decided in week 73. Priya applied
// in week 22, and lodged her final appeal in week 74.
test "after two appeals, the list and the case still count from the first application" {
  (id, name, weeks, applied) =
    each((155, "Luis Zielinski", 62, "22 Sep 2025"), (328, "Priya Haddad", 56, "8 Dec 2025"))
  tab = open_office("The clearance drive")
  tab.click("All cases")
  search(tab, "{name} {id}")
  expect (first_row(tab)[2], first_row(tab)[4]) == ("{weeks}", "2")
  tab.click("Open case {id}, {name}")
  expect tab.texts(css(".facts dd"))[0] == "{weeks} weeks"
  expect tab.texts(css(".history li"))[0] == "{applied} Applied"
}

// Farah applied in week 24, and appealed in week 43.
test "a warning counts from the first application, however often the case is moved up and back" {
  tab = open_office("The clearance drive")
  before = figures(tab)
  for _ in 0..4 {
    expect first_row(tab)[..2] == ["Farah Jarvis 351", "54"]
    tab.click("Move up case 351")
  }

  expect first_row(tab)[..2] == ["Farah Jarvis 351", "54"] and figures(tab) == before
}

// The warnings, and one case's page.
fn outlook_after(moves: [Move]) -> List<Text> {
  tab = open_term(term_after(0, moves))
  var seen = tab.texts(css("#cases [role=tab], #cases td"))
  tab.click(css("#cases button", text: "2"))
  seen += tab.texts(css("#cases td"))
  tab.click(css("[data-case='1300']"))
  seen += tab.texts(css(".facts, .chart"))
  expect tab.has_text(css(".forecast"), "This allows for the booked steps.")
    == moves.any(move => move is :adopt(_))
  tab.close()
  seen
}

test "the warnings and a case's page read the same whether this week's changes are booked or made" {
  set_time_limit(120s)
  booked = outlook_after([
    :adopt([
      Step { week: january, adjustment: :set_timing(:together) },
      Step { week: january, adjustment: :set_order(:newest) },
    ]),
  ])
  expect booked == outlook_after([:set_timing(:together), :set_order(:newest)])
  expect booked != outlook_after([])
}

// The rows on every page of the list that's showing. It stops at the last page.
fn all_rows(tab: BrowserTab) -> List<Text> {
  is_paged = tab.count("Next page") > 0
  if is_paged { tab.click("Page 1") }
  var rows = tab.texts(css("#cases tbody tr"))
  while is_paged and tab.is_enabled("Next page") {
    tab.click("Next page")
    rows += tab.texts(css("#cases tbody tr"))
  }

  rows
}

fn turn_to(tab: BrowserTab, target: Str) {
  tab.click("Page 1")
  while tab.count(target) == 0 { tab.click("Next page") }
}

fn moved_up(rows: [Text]) -> List<Text> { rows.filter(row => row.ends_with("Moved up")) }

test "Una Bell stays listed for as long as she's moved up, though no expiry is near" {
  set_time_limit(120s)
  tab = open_office("The clearance drive")
  turn_to(tab, "Move up case 492")
  tab.click("Move up case 492")
  tab.click("Run a month")
  rows = all_rows(tab)
  expect rows.size == 72 and warns_of(tab, 71)
  expect moved_up(rows) == ["Una Bell 492 49 19 Apr 2027 3 3 Moved up"]

  turn_to(tab, "Move up case 492")
  tab.click("Move up case 492")
  expect all_rows(tab).size == 70 and warns_of(tab, 70)
  tab.click("Undo")
  tab.click("Run a month")
  expect tab.is_visible("March 2027") and moved_up(all_rows(tab)).size == 1

  turn_to(tab, "Open case 492, Una Bell")
  tab.click("Open case 492, Una Bell")
  tab.click("Run a week")
  expect tab.texts(css(".facts dd"))[2] == "Awarded"
  tab.click("Close")
  expect not all_rows(tab).any(row => row.starts_with("Una Bell 492"))
}

test "Priya Thorne, who's moved up with nothing on file, is listed last" {
  set_time_limit(120s)
  tab = open_tab("/")
  open_case(tab, 1397, "Priya Thorne")
  tab.click("Move up this case")
  tab.click("Close")
  tab.click("About to need everything again (153)")
  rows = all_rows(tab)
  expect rows.size == 154 and rows.last() == "Priya Thorne 1397 0 – 0 0 Moved up"

  // She stays last whichever way the expiries are sorted.
  for _ in 0..2 {
    tab.click("First expiry")
    tab.click("Page 16")
    expect tab.texts(css("#cases tbody tr")).last() == rows.last()
  }

  tab.click("Move up case 1397")
  expect tab.is_visible("151–153 of 153") and warns_of(tab, 153)
}

fn status_of(tab: BrowserTab, name_and_id: Str) -> Text {
  search(tab, name_and_id)
  tab.texts(css("#cases tr:has(td) td:nth-child(2)")).join(" and ")
}

// The kinds of refusal that the status filter offers, each with how many cases it has.
fn refusals(tab: BrowserTab) -> List<Text> {
  search(tab, "")
  tab.click("Filter by Status")
  offered = tab.texts(css("#cases label", showing: "Refused"))
  tab.press("escape")
  offered
}

test "the list of all cases says which refusals can have a second look, and which have one booked" {
  set_time_limit(120s)
  tab = open_office("The clearance drive")
  tab.click("All cases")
  expect refusals(tab) == ["Refused 68", "Refused: can look again 12"]
  for person in ["Kofi Vance 807", "Yusuf Quill 571"] { expect status_of(tab, person) == "Refused" }

  book_look(tab, 883, "Luis Ito")
  tab.click("Close")
  expect status_of(tab, "Luis Ito 883") == "Refused: look booked"
  expect refusals(tab) == ["Refused 68", "Refused: can look again 11", "Refused: look booked 1"]
  book_look(tab, 873, "Hugo Lund")
  book_look(tab, 894, "Amir Lund")
  tab.click("Close")
  expect refusals(tab) == ["Refused 77", "Refused: look booked 3"]

  tab.click("Open case 155, Luis Zielinski")
  tab.click("Run a week")
  tab.click("Close")
  expect refusals(tab)[1..] == ["Refused: can look again 8"]
  expect status_of(tab, "Edith Petrov 1018") == "Refused: can look again"
  for person in ["Amir Lund 894", "Callum Eze 876"] { expect status_of(tab, person) == "Refused" }
}

test "the search and the status filter each find the looks that can be booked, and those that are" {
  set_time_limit(120s)
  (status, count) = each(("Refused: can look again", 10), ("Refused: look booked", 2))
  tab = open_term(with_looks([873, 883]))
  tab.click("All cases")
  search(tab, status)
  found = all_rows(tab)
  expect found.size == count and found.all(row => row.contains(status))

  search(tab, "")
  tab.click("Filter by Status")
  tab.click(css("#cases label", showing: status))
  tab.press("escape")
  expect all_rows(tab) == found
}

// The rows that should mention a look, from every case that there has ever been, as far as their
// status. It goes by the rules in README.md, and not by the office's own answer.
fn rows_with_looks(played: Term) -> List<Text> {
  booked = played.office.booked_looks
  var rows = List<Text>()
  for case in played.office.cases {
    may_have_one = case.decisions.map(decision => decision.outcome) == [:refused]
      and case.appeals.is_empty()
      and case.looked_again is none
      and case.needs.all(need => need.is_current(played.week()))
    if booked.any(id => id == case.id) {
      rows.push("{case.applicant.name} {case.id} Refused: look booked")
    } else if may_have_one and booked.size < 3 and not played.is_over() {
      rows.push("{case.applicant.name} {case.id} Refused: can look again")
    }
  }

  rows
}

test "in any office, all through a term, the list marks just the looks that are or can be booked" {
  set_time_limit(120s)
  (weeks, looks) = each((1, 0), (20, 1), (40, 2), (60, 3), (103, 0), (104, 0))
  var played = term_after(weeks, [:set_timing(:together), :set_pace(:rushed)], each(Scenario.all))
  for id in 0..played.office.cases.size {
    if played.office.booked_looks.size < looks { played.make(:set_look_booked(id, true)) }
  }

  expected = rows_with_looks(played)
  expect expected.is_empty() == played.is_over()
  tab = open_term(played)
  tab.click("All cases")
  search(tab, "look")
  found = all_rows(tab)
  expect found.size == expected.size
  expect expected.all(start => found.any(row => row.starts_with(start)))
}
