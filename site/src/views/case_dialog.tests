import test_tabs { BrowserTab, css, open_tab, wait }
import ../rules/samples { term_after, with_looks }
import ./driving { book_look, open_case, open_office, open_term, run_months }
import ./expected { expected_figures }
import ./reading { figures }

with test_tabs

// Callum applied 24 weeks before the handover. His income statement has expired, and the rest are
// about to.
fn open_callum(tab: BrowserTab) { tab.click(css("[data-case='996']")) }

test "a dot opens its case, with each piece of evidence and what's going to expire" {
  tab = open_tab("/")
  open_callum(tab)
  expect tab.texts(css("dialog h2")) == ["Callum Zielinski Case 996"]
  expect tab.texts(css(".facts dd")) == ["24 weeks", "1 time", "Not within 26 weeks"]
  expect tab.texts(css(".label small")) == [
    "Expired. In the tray",
    "Expires 25 Jan 2027",
    "Expires 22 Feb 2027",
    "Expires 7 Jun 2027",
    "Expires 22 Feb 2027",
  ]
  expect tab.has_text(css(".forecast"), "everything on file will expire before the decision")
  expect tab.texts(css(".history li")) == ["20 Jul 2026 Applied"]
  tab.press("escape")
  expect tab.count(css("dialog")) == 0
}

test "a bar is drawn over the weeks that its piece counts for" {
  tab = open_tab("/")
  open_callum(tab)
  track = tab.bounding_box(css("[data-kind=residence]"))
  bar = tab.bounding_box(css("[data-kind=residence] .current"))
  today = tab.bounding_box(css("[data-kind=residence] .today"))

  // It came 9 weeks after he applied, and lasts for 18.
  week_width = (today.x + 1.0 - track.x) / 24.5
  expect ((bar.x - track.x) / week_width).round() == 9.0
    and (bar.width / week_width).round() == 18.0
}

test "a case can be moved up, and followed to its decision" {
  tab = open_tab("/")
  open_callum(tab)
  tab.click("Move up this case")
  expect tab.is_visible("If the post is on time, what's on file will last until the decision.")
  expect tab.texts(css(".facts dd"))[2] == "18 Jan 2027"

  // His income statement is two weeks late, so he has to give his proof of residence again.
  for _ in 0..6 { tab.click("Run a week") }
  expect tab.texts(css(".facts dd")) == ["29 weeks", "2 times", "Refused"]
  expect tab.texts(css(".history li"))[1] == "8 Feb 2027 Refused after a steady review"
  expect tab.count("Move up this case") == 0
}

test "opening a case stops the clock" {
  tab = open_tab("/")
  tab.click("Play")
  open_callum(tab)
  wait(5s)
  tab.click("Close")
  expect tab.is_visible("104 weeks left") and tab.is_visible("Play")
}

fn is_look_booked(tab: BrowserTab) -> Bool { tab.attribute("Look again", "aria-pressed") == "true" }

fn outcome(tab: BrowserTab) -> Text { tab.texts(css(".facts dd"))[2] }

fn after_applying(tab: BrowserTab) -> List<Text> { tab.texts(css(".history li:not(:first-child)")) }

fn says(tab: BrowserTab, words: Str) -> Bool { tab.has_text(css("#second-look"), words) }

test "a case that was refused three times is shown as it stood, with each appeal in its history" {
  set_time_limit(120s)
  tab = open_office("The clearance drive")
  open_case(tab, 155, "Luis Zielinski")
  expect tab.texts(css(".label small")) == List.filled(5, "Current when decided")
  history = after_applying(tab)
  expect history[history.size - 3..] == [
    "11 May 2026 Refused on appeal",
    "29 Jun 2026 Appealed",
    "30 Nov 2026 Refused on final appeal",
  ]
}

test "a new case has every piece in the tray, and nothing to lose yet" {
  set_time_limit(120s)
  tab = open_tab("/")
  open_case(tab, 1397, "Priya Thorne")
  expect tab.texts(css(".label small")) == List.filled(5, "In the tray")
  expect tab.texts(css(".forecast")) == ["There's nothing current on file yet."]
}

test "a case that's forecast to lose only some of its evidence says which" {
  set_time_limit(120s)
  tab = open_office("The surge")
  tab.click("Newest case")
  run_months(tab, 3)
  expect tab.has_text(css(".note"), "Week of 5 Apr 2027.")
  open_case(tab, 772, "Una Finch")
  expect tab.texts(css(".facts dd"))[2] == "24 May 2027"
  expect tab.texts(css(".forecast"))
    == ["If nothing changes, 1 of 4 on file will expire before the decision: doctor's report."]
}

test "once the term is over, a refusal can't have a look, and no week can be run" {
  set_time_limit(120s)
  tab = open_term(term_after(104, [:set_timing(:together)]))
  open_case(tab, 2608, "Priya Okoro")
  expect tab.texts(css("#cases tr:has([aria-label^='Open case 2608,']) td"))[1] == "Refused"
  expect says(tab, "You can't look again at this refusal: your term is over.")
  expect tab.is_disabled("Look again") and tab.is_disabled("Run a week")
}

test "a look awards Luis Ito once the week is run, and he never appeals" {
  set_time_limit(120s)
  tab = open_office("The clearance drive")
  book_look(tab, 883, "Luis Ito")
  expect is_look_booked(tab) and says(tab, "A second look is booked.") and outcome(tab) == "Refused"
  tab.click("Run a week")
  history: List<Text> = [
    "28 Dec 2026 Refused after a rushed review",
    "4 Jan 2027 Awarded on a second look",
  ]
  expect after_applying(tab) == history and outcome(tab) == "Awarded" and figures(tab)[4] == "29"
  expect tab.count("Look again") == 0 and tab.count(css("#second-look")) == 0
  tab.click("Close")
  run_months(tab, 2)
  open_case(tab, 883, "Luis Ito")
  expect tab.is_visible("March 2027")
    and after_applying(tab) == history
    and outcome(tab) == "Awarded"
}

test "a look leaves Callum Eze's refusal, wait and appeal as they were" {
  set_time_limit(120s)
  tab = open_office("The clearance drive")
  book_look(tab, 876, "Callum Eze")
  tab.click("Run a week")
  expect tab.texts(css(".facts dd"))[0] == "19 weeks" and outcome(tab) == "Refused"
  expect figures(tab) == expected_figures(term_after(1, scenario: :clearance_drive))
  for _ in 0..3 { tab.click("Run a week") }
  expect after_applying(tab) == [
    "28 Dec 2026 Refused after a rushed review",
    "4 Jan 2027 The refusal stood after a second look",
    "1 Feb 2027 Appealed",
  ]
}

test "a fourth look has to wait a week, and one notice says how the three came out" {
  set_time_limit(120s)
  tab = open_office("The clearance drive")
  book_look(tab, 873, "Hugo Lund")
  book_look(tab, 883, "Luis Ito")
  book_look(tab, 894, "Amir Lund")
  expect tab.is_enabled("Look again")
  open_case(tab, 1018, "Edith Petrov")
  expect tab.is_disabled("Look again") and says(tab, "3 looks are booked this week")
  tab.click("Run a week")
  expect tab.count(css(".toast")) == 1
    and tab.has_text(
      css(".toast"),
      "Second looks on 4 Jan 2027: 2 of 3 awarded (Hugo Lund, Luis Ito). The refusal stood for Amir Lund.",
    )
  expect figures(tab)[2] == "335" and figures(tab)[4] == "30"
  expect tab.is_enabled("Look again") and says(tab, "You can book a second look.")
  open_case(tab, 894, "Amir Lund")
  expect tab.is_disabled("Look again") and says(tab, "a case only ever gets one")
  tab.click("Run a week")
  expect tab.count(css(".toast")) == 1
}

test "a refusal on appeal, or with expired evidence, says why it can't have a look" {
  set_time_limit(120s)
  tab = open_office("The clearance drive")
  open_case(tab, 571, "Yusuf Quill")
  expect tab.count("Look again") == 0 and says(tab, "it was made on appeal")
  open_case(tab, 878, "Luis Quill")
  expect tab.is_disabled("Look again") and says(tab, "the proof of residence expired on 4 Jan 2027")
  for (id, name) in [(941, "Callum Finch"), (864, "Luis Yilmaz")] {
    open_case(tab, id, name)
    expect tab.count("Look again") == 0 and tab.count(css("#second-look")) == 0
  }
}

fn carry_on(tab: BrowserTab) -> (Text, Text) {
  wait(1s)
  cells = tab.texts(css(".compared td"))
  (cells[3], cells[7])
}

test "booked looks count in the plans' figures at once, and in the target once they're made" {
  set_time_limit(120s)
  tab = open_term(term_after(8, scenario: :clearance_drive))
  tab.click("Plans")
  expect carry_on(tab) == ("152 (not met)", "259")
  book_look(tab, 1008, "Priya Finch")
  book_look(tab, 1010, "Imani Petrov")
  book_look(tab, 1133, "Sanjay Mensah")
  expect carry_on(tab) == ("150 (not met)", "261")
  expect tab.texts(css(".carry-on .about")) == [
    "Today's office, with no steps booked. This and every plan allow for this week's 3 second looks.",
  ]
  tab.click("Run a week")
  expect tab.texts(css(".targets b"))[2] == "28" and outcome(tab) == "Refused"
  expect term_after(9, scenario: :clearance_drive).totals().wrongly_refused == 30
}

test "two tabs share the week's three looks" {
  set_time_limit(120s)
  first = open_term(with_looks([873, 883]))
  second = open_tab("/")
  open_case(second, 1018, "Edith Petrov")
  expect second.is_enabled("Look again")
  book_look(first, 894, "Amir Lund")
  wait(1s)
  open_case(second, 1018, "Edith Petrov")
  expect second.is_disabled("Look again")
}

test "a refusal's buttons fit the narrowest phone" {
  set_time_limit(120s)
  tab = open_office("The clearance drive")
  tab.resize(320, 740)
  book_look(tab, 883, "Luis Ito")
  left_edge = tab.bounding_box(css("#second-look")).x
  expect tab.bounding_box("Look again").x >= left_edge
  expect not tab.overflows_horizontally(css("dialog"))
}

test "each press is one change, and a look outlasts a reload and going back a month" {
  set_time_limit(120s)
  tab = open_office("The clearance drive")
  book_look(tab, 883, "Luis Ito")
  expect tab.is_focused("Look again")
  tab.press("space")
  expect not is_look_booked(tab)
  tab.click("Close")
  tab.click("Undo")
  tab.reload()
  open_case(tab, 883, "Luis Ito")
  expect is_look_booked(tab)
  tab.click("Close")
  run_months(tab, 1)
  expect tab.has_text(css(".toast"), "Second looks on 4 Jan 2027: 1 of 1 awarded")
  open_case(tab, 883, "Luis Ito")
  expect outcome(tab) == "Awarded"
  tab.click("Close")
  tab.click("Back a month")
  expect tab.count(css("dialog")) == 0 and tab.is_visible("104 weeks left")
  open_case(tab, 883, "Luis Ito")
  expect outcome(tab) == "Refused" and is_look_booked(tab)
}
