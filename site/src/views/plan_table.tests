import test_tabs { BrowserTab, css, open_tab, wait }
import ../rules/samples { newest, train }
import ./driving { add_staff, change_office, delete_plan, open_with_plans, run_months, write_plan }
import ./reading { booked_steps, figures, warns_of }

with test_tabs

// The table's rows as they stand, with * for a target that's met.
fn rows(tab: BrowserTab) -> List<Text> {
  cells = tab.texts(css(".compared td"))
  cells.chunks(10).map(row => row.join(" ").replace(" (not met)", "").replace(" (met)", "*"))
}

fn settled_rows(tab: BrowserTab) -> List<Text> {
  wait(1s)
  rows(tab)
}

fn is_blank(tab: BrowserTab) -> Bool {
  rows(tab).all(row => row.ends_with(" …".repeat(9))) and not tab.has_text(css(".plans"), "loses")
}

const left_alone = "Carry on 52.8 161 32* 1,013 1,547 4,892 31 – –"
const under_train = "9.3* 58 53* 167 837 1,110 140"
const under_newest = "57.2 161 45* 394 1,078 2,462 104"

test "each plan shows its figures and who pays, against whatever is booked" {
  set_time_limit(240s)
  tab = open_with_plans([("Train", train), ("Newest", newest)])
  expect settled_rows(tab)
    == [left_alone, "Train {under_train} 294 1,134", "Newest {under_newest} 168 1,326"]
  expect tab.texts(css(".who-pays p")) == [
    "Luis Reilly, case 1450, loses most: 49 weeks against 23.",
    "Not counted as gaining: 34 who'd wait less, but be left wrongly refused.",
    "Nadia Pryce, case 666, loses most: 142 weeks and still waiting, against 40.",
    "Not counted as gaining: 38 who'd wait less, but be left wrongly refused.",
  ]
  expect tab.is_checked("All at once") and tab.is_disabled("Undo")
  expect warns_of(tab, 153) and tab.stored(:local, "term") is none

  tab.click("Adopt Train")
  expect settled_rows(tab)
    == ["Carry on {under_train} – –", "Train {under_train} 0 0", "Newest {under_newest} 376 933"]
  expect tab.texts(css(".who-pays p:first-child")) == [
    "Nobody loses.",
    "Emeka Petrov, case 1212, loses most: 118 weeks and still waiting, against 17.",
  ]
}

test "a plan with no steps ends as Carry on does, and can't be adopted" {
  set_time_limit(240s)
  tab = open_tab("/")
  write_plan(tab, "Empty", [])
  expect settled_rows(tab) == [left_alone, "Empty 52.8 161 32* 1,013 1,547 4,892 31 0 0"]
  expect tab.texts(css(".plan p")) == ["Nobody loses.", "It has no steps."]
  expect tab.attribute("Adopt Empty", "aria-disabled") == "true"
}

// The same seven figures, from the page's account of the finished term.
fn ending(tab: BrowserTab) -> Text {
  (tab.texts(css(".targets b")) + [figures(tab)[2]] + tab.texts(css(".ending .yours"))[..3]).join(
    " "
  )
}

test "an adopted plan ends with the figures that it showed, and can be tried again" {
  set_time_limit(240s)
  tab = open_with_plans([("Train", train)])
  tab.click("Adopt Train")
  tab.click("Plans")
  run_months(tab, 3)
  tab.reload()
  tab.click("Plans")
  tab.click("Back a month")
  run_months(tab, 22)
  expect ending(tab) == under_train.replace("*", "")
  tab.click("Try again")
  tab.click("Leave it")
  tab.click("Plans")
  expect booked_steps(tab).is_empty()
  expect settled_rows(tab) == [left_alone, "Train {under_train} 294 1,134"]
}

test "figures are hidden from the moment that they're out of date, and during Play" {
  set_time_limit(240s)
  tab = open_with_plans([("Train", train)])
  first_day = settled_rows(tab)
  tab.click("Run a month")
  expect is_blank(tab) and tab.is_visible("Working out the figures…")
  expect settled_rows(tab) == [left_alone, "Train 10.1* 74 54* 170 855 1,479 132 233 1,168"]
  expect not is_blank(tab)
  tab.click("Careful")
  expect is_blank(tab)
  tab.click("Undo")
  tab.click("Edit Train")
  tab.click("Remove step 4")
  tab.click("Save plan")
  expect is_blank(tab)
  tab.click("Play")
  always(() => is_blank(tab), () => wait(1s))
  expect tab.is_visible("Pause to see the figures.")
  tab.click("Pause")
  expect settled_rows(tab)[0] == first_day[0]
}

test "booked steps outlast their plan, and Carry on follows them" {
  set_time_limit(240s)
  tab = open_with_plans([("Train", train)])
  tab.click("Adopt Train")
  run_months(tab, 1)
  delete_plan(tab, "Train")
  expect booked_steps(tab).size == 2 and settled_rows(tab) == ["Carry on {under_train} – –"]
  tab.click("Cancel 1 Mar 2027, Train a recruit for Decisions")
  tab.click("Cancel 1 Mar 2027, Work first on: Nearest expiry")
  expect settled_rows(tab) == ["Carry on 19.0 143 53* 341 993 1,882 120 – –"]
}

test "Carry on allows for a step that will be skipped, and the term ends so" {
  set_time_limit(240s)
  tab = open_with_plans([("Train", train)])
  tab.click("Adopt Train")
  run_months(tab, 1)
  add_staff(tab, "Requests", "Train a recruit")
  add_staff(tab, "Appeals", "Train a recruit")
  expect settled_rows(tab)[0] == "Carry on 17.3 54 51* 372 1,037 2,024 115 – –"
  tab.click("Plans")
  run_months(tab, 23)
  expect ending(tab) == "17.3 54 51 372 1,037 2,024 115"
}

test "the surge has its own plans, and one with two skipped steps meets every target" {
  set_time_limit(240s)
  tab = open_with_plans([("Train", train)])
  change_office(tab, "The surge")
  write_plan(tab, "Hire", [
    ("4 Jan 2027", "Move someone from Appeals to Decisions"),
    ("4 Jan 2027", "Train a recruit for Assessments"),
    ("4 Jan 2027", "Train a recruit for Decisions"),
    ("1 Feb 2027", "Train a recruit for Decisions"),
    ("1 Mar 2027", "Train a recruit for Requests"),
  ])
  [_, hire] = settled_rows(tab) else panic("the surge has one plan")
  expect hire.starts_with("Hire 9.2* 44* 52* 127 384 873 118 ")
  expect tab.texts(css(".plan li:is(:first-child, :last-child) .skipped")) == [
    "Will be skipped: Appeals can't spare its only trained person",
    "Will be skipped: no recruit is left",
  ]
  expect tab.count(css(".skipped")) == 2
}

test "the figures follow a change that another tab makes" {
  set_time_limit(240s)
  first = open_with_plans([("Newest", newest)])
  second = open_tab("/")
  expect settled_rows(first)[0] == left_alone
  second.click("Adopt Newest")
  expect settled_rows(first) == ["Carry on {under_newest} – –", "Newest {under_newest} 0 0"]
}

test "a plan that's deleted before its figures come leaves the others' as they were" {
  set_time_limit(240s)
  tab = open_with_plans([("Newest", newest)])
  before = settled_rows(tab)
  write_plan(tab, "Brief", [])
  tab.click("Draw Brief on the charts")
  expect is_blank(tab)
  delete_plan(tab, "Brief")
  expect rows(tab) == before and tab.count(css(".ahead")) == 0
}
