import test_tabs { BrowserTab, css, open_tab, wait }
import ../rules/samples { newest, term_after, train }
import ./driving { delete_plan, open_with_plans, run_months }
import ./expected { expected_figures }
import ./reading { figures }

with test_tabs

test "the figures are those of the cases, on the first day and after three months" {
  tab = open_tab("/")
  expect figures(tab) == expected_figures(term_after(0))
  run_months(tab, 3)
  expect figures(tab) == expected_figures(term_after(13))
}

test "a chart's line has a point for each week, and ends at the figure" {
  tab = open_tab("/")
  run_months(tab, 1)
  drawn = tab.attribute(css("[data-measure=still_waiting] polyline.yours"), "points") else ""
  expect tab.texts(css("[data-measure=still_waiting] .level")) == ["0", "1,500"]
  expect figures(tab)[2] == "456"

  // It's 30 of 130 weeks along a plot 224 wide, and 456 of 1,500 up one that's 78 high.
  expect drawn.words().list().size == 31 and drawn.ends_with(" 83.7,60.3 ")
}

test "pointing at a week to come shows where the office is heading, until the pointer leaves" {
  tab = open_tab("/")
  chart = css("[data-measure=still_waiting] svg")
  tab.point_at(chart, 259.0, 20.0)
  expect figures(tab) == List.filled(5, "–")
  ending = expected_figures(term_after(104))
  expect tab.texts(css(".reading small")) == ending.map(figure => "Left alone: {figure}")
  tab.hover(css("h1"))
  expect figures(tab) == expected_figures(term_after(0))
}

test "the keys read an earlier week from the charts, until the focus leaves" {
  tab = open_tab("/")
  run_months(tab, 1)
  tab.press_in(css(".cards"), "left")
  expect figures(tab) == expected_figures(term_after(3))
  tab.press("tab")
  expect figures(tab) == expected_figures(term_after(4))
}

test "the keys reach every week on the charts, and stop at each end" {
  tab = open_tab("/")
  shows = tab.texts(css(".note"))
  tab.press_in(css(".cards"), "home")
  tab.press("left")
  for week in first_reading..=last_week {
    expect tab.has_text(css(".note"), "Week of {calendar.day(week)}.")
    tab.press("right")
  }

  expect tab.has_text(css(".note"), "Week of 1 Jan 2029.")
  tab.press("escape")
  expect tab.texts(css(".note")) == shows
  tab.press("end")
  expect tab.has_text(css(".note"), "Week of 1 Jan 2029.")
}

test "a chart marks each week in which the manager changed something" {
  tab = open_tab("/")
  run_months(tab, 1)
  tab.click("Careful")
  tab.click("Oldest case")
  expect tab.attribute(css("[data-measure=repeats] .change"), "d") == "M 83.7 78 l 3.5 6 h -7 z"
}

test "the dashed line runs to the end of the term" {
  tab = open_tab("/")
  drawn = tab.attribute(css("[data-measure=still_waiting] polyline.alone"), "points") else ""

  // It ends at 1,013 of 1,500.
  expect expected_figures(term_after(104))[2] == "1,013"
  expect drawn.words().list().size == 131 and drawn.ends_with(" 256.0,31.3 ")
}

fn ahead(tab: BrowserTab) -> List<Text> { tab.texts(css(".ahead b")) }

test "picking a plan draws its future on every chart, from this week to the end" {
  set_time_limit(120s)
  tab = open_with_plans([("Newest", newest), ("Train", train)])
  run_months(tab, 1)
  tab.click("Draw Train on the charts")
  wait(1s)
  var played = term_after(4)
  played.make(:adopt(train))
  played.run_until(last_week)
  expect tab.count(css("polyline.planned")) == 5 and ahead(tab) == expected_figures(played)

  // It goes from today's 456 to 170, of 1,500.
  drawn = tab.attribute(css("[data-measure=still_waiting] polyline.planned"), "points") else ""
  expect drawn.words().list().size == 101
  expect drawn.starts_with("83.7,60.3 ") and drawn.ends_with(" 256.0,75.2 ")

  // The plan overturns far more than the office left alone, whose chart stops at 15.
  highest = played.readings.map(reading => reading.overturned).max() else 0
  expect 20 < highest <= 30 and tab.texts(css("[data-measure=overturned] .level")) == ["0", "30"]

  tab.press_in(css(".cards"), "left")
  expect ahead(tab) == expected_figures(term_after(3))
  delete_plan(tab, "Newest")
  wait(1s)
  expect ahead(tab) == expected_figures(played)
  tab.click("Draw Train on the charts")
  expect tab.count(css(".planned, .ahead")) == 0
}

test "a future that's drawn goes once it's out of date, and comes back even with the plans folded" {
  set_time_limit(120s)
  tab = open_tab("/")
  tab.click("Plans")
  tab.click("Draw Carry on on the charts")
  wait(1s)
  expect ahead(tab) == expected_figures(term_after(104))
  tab.click("Plans")
  tab.click("Oldest case")
  expect tab.count(css("polyline.planned")) == 0 and ahead(tab) == List.filled(5, "…")
  wait(1s)
  expect ahead(tab) == expected_figures(term_after(104, [:set_order(:longest_wait)]))
  tab.click("Play")
  expect tab.count(css("polyline.planned")) == 0
}

test "on a phone, either way up, the charts' labels can be read and none is cut off" {
  set_time_limit(120s)
  tab = open_tab("/")
  for pixels in [320, 390, 601, 667, 761, 844] {
    tab.resize(pixels, 740)
    for measure in Period.past_quarter.measures() {
      card = tab.bounding_box(css("[data-measure={measure.name}]"))
      labels = tab.bounding_boxes(css("[data-measure={measure.name}] text"))
      expect labels.size == 4 and labels.all(label => label.height >= 11.0 and label.x > card.x)
      expect labels.all(label => labels.count(other => other.overlaps(label)) == 1)
    }
  }
}
