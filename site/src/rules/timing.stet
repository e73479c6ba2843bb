// Works out when to ask for each piece of evidence, so that all of it is current together.

// What can be expected of one piece: when the one on file expires, if there is one, and how many
// weeks from now a fresh one could be here.
pub data Prospect { expiry: Int?, lead: Size }

fn Prospect.lasts_through(self, week: Int) -> Bool { @expiry is some(expiry) and week < expiry }

fn can_be_together(prospects: [Prospect], now: Int, week: Int) -> Bool {
  prospects.all(prospect => prospect.lasts_through(week) or now + prospect.lead <= week)
}

// The first week in which every piece could be current. Waiting for one piece can outlast another,
// which then has to be waited for as well.
pub fn first_week_together(prospects: [Prospect], now: Int) -> Int {
  claim result >= now and can_be_together(prospects, now, result)
  claim every week in now..result { not can_be_together(prospects, now, week) }

  // Nobody is kept waiting after the last piece that they need could have come.
  claim result == now or any prospect in prospects { now + prospect.lead == result }

  var week = now
  while not can_be_together(prospects, now, week) { week += 1 }
  week
}

// The week in which to ask for each piece, or none if the one on file will do.
pub fn request_weeks(prospects: [Prospect], now: Int) -> List<Int?> {
  spec together = first_week_together(prospects, now)
  claim result.size == prospects.size

  // What's asked for is due in that very week, and nobody is asked for what will still be good.
  claim every i, prospect in prospects {
    is_still_good = prospect.expiry is some(expiry) and together < expiry
    match result[i] {
      some(week) => not is_still_good and week >= now and week + prospect.lead == together
      none => is_still_good
    }
  }

  target = first_week_together(prospects, now)
  prospects.map(prospect => if prospect.lasts_through(target) {
    none
  } else {
    some(target - prospect.lead)
  })
}

fn missing(lead: Size) -> Prospect { Prospect { expiry: none, lead } }

fn held(expiry: Int, lead: Size) -> Prospect { Prospect { expiry, lead } }

test "the slowest piece is asked for first, and the quickest last" {
  expect request_weeks([missing(2), missing(12), missing(6)], 100) == [110, 100, 106]
}

test "a piece is asked for again only if it won't last" {
  expect request_weeks([missing(6), held(107, 2)], 100) == [100, none]
  expect request_weeks([missing(6), held(106, 2)], 100) == [100, 104]
}

test "one expiry can set off another" {
  prospects = [missing(2), held(101, 6), held(105, 12), held(130, 20)]
  expect first_week_together(prospects, 100) == 112
  expect request_weeks(prospects, 100) == [110, 106, 100, none]
}

test "a case that's complete needs nothing" {
  expect request_weeks([held(101, 6)], 100) == [none]
  expect request_weeks([], 100).is_empty()
}
