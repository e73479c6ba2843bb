import ./samples { decided_case, new_case }

const now = 40

fn awarded(week: Int) -> Case { decided_case(week, clarity: 99) }

fn wrongly_refused(week: Int) -> Case { decided_case(week, clarity: 0) }

fn counts(found: WhoPays) -> (Int, Int, Int) { (found.lose, found.gain, found.refused_sooner) }

test "it takes four weeks to lose or to gain" {
  found = [16, 17, 20, 23, 24].map(week => counts(who_pays([awarded(week)], [awarded(20)], now)))
  expect found == [(0, 1, 0), (0, 0, 0), (0, 0, 0), (0, 0, 0), (1, 0, 0)]
}

test "someone who's left wrongly refused can lose, but can't gain" {
  otherwise = [awarded(20), awarded(20), wrongly_refused(20), wrongly_refused(20)]
  planned = [wrongly_refused(10), wrongly_refused(30), wrongly_refused(10), awarded(10)]
  expect counts(who_pays(planned, otherwise, now)) == (1, 1, 2)
}

test "whoever loses most is the first of those who tie, and may still be waiting" {
  otherwise = [awarded(35), awarded(20), awarded(5)]
  planned = [new_case(), new_case(), awarded(25)]
  expect who_pays(planned, otherwise, now).loses_most
    == Loser { id: 1, name: "Ada Quill", wait: 40, wait_otherwise: 20, is_still_waiting: true }
}

test "nobody is named if nobody loses" {
  expect who_pays([awarded(23)], [awarded(20)], now).loses_most is none
  expect who_pays([], [], now).loses_most is none
}
