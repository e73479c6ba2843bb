import test_tabs { BoundingBox, css, open_tab }
import ../rules/samples { term_after }
import ./driving { change_office, run_months }
import ./expected { repeat_weeks }

with test_tabs

test "there's a dot for each open case, and the piles and the legend add up to them" {
  tab = open_tab("/")
  tab.click("Nearest expiry")
  run_months(tab, 3)
  played = term_after(13, [:set_order(:nearest_expiry)])
  open = played.office.cases.filter(case => case.is_open())
  expect tab.count(css(".dot")) == open.size

  piles = tab.texts(css(".count")).map(text => text.cut(' ').0.to_int() else -1)
  ready = open.filter(case => case.is_ready(played.week()))
  expect piles.sum() == open.size
  expect piles[3..] == [
    ready.count(case => case.appeals.is_empty()),
    ready.count(case => not case.appeals.is_empty()),
  ]

  drawn = ["fresh", "repeated", "on_appeal", "warned"].map(mark => tab.count(css(".dot.{mark}")))
  expect tab.texts(css(".legend b")) == drawn.map(count => "{count}")
}

test "the loops say how much came back in the past quarter" {
  tab = open_tab("/")
  played = term_after(0)
  since = played.week() - 13
  repeats = played.office.cases.sum(case => repeat_weeks(case).count(week => week > since))
  appeals = played.office.cases.sum(case => case.appeals.count(week => week > since))
  expect tab.texts(css(".loop text")) == [
    "Evidence expired: {repeats} requests repeated in the past quarter",
    "{appeals} refusals came back",
  ]
}

test "a loop is as thick as the work that it brings back" {
  tab = open_tab("/")

  // From 1.5 pixels, they grow by 13 for 900 repeats or 120 appeals. There were 399 and 23.
  expect tab.attribute(css(".repeated .pipe"), "style")?.contains(": 7.26") == some(true)
  expect tab.attribute(css(".on_appeal .pipe"), "style")?.contains(": 3.99") == some(true)
}

fn is_inside(inner: BoundingBox, outer: BoundingBox) -> Bool {
  inner.x >= outer.x
    and inner.x + inner.width <= outer.x + outer.width
    and inner.y >= outer.y
    and inner.y + inner.height <= outer.y + outer.height
}

test "at any width, all five piles are in view, each with its own dots and a label that can be read" {
  set_time_limit(120s)
  tab = open_tab("/")
  tab.set_reduced_motion(true)
  change_office(tab, "The clearance drive")
  piles = tab.texts(css(".count")).map(text => text.cut(' ').0.to_int() else -1)
  for pixels in [320, 390, 760, 761, 1200] {
    tab.resize(pixels, 740)
    panel = tab.bounding_box(css("[aria-label='The office']"))
    expect panel.x + panel.width <= F64(pixels)
    (bays, dots) = (tab.bounding_boxes(css(".bay")), tab.bounding_boxes(css(".dot")))
    expect bays.map(bay => dots.count(dot => is_inside(dot, bay))) == piles
    labels = tab.bounding_boxes(css(".floor text"))
    boxes = bays + labels
    expect boxes.all(
      box => is_inside(box, panel) and boxes.count(other => other.overlaps(box)) == 1
    )
    expect labels.all(label => label.height >= 10.0)
  }
}
