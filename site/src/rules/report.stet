// The figures that the page reports. Every wait that it sums up comes from here.
import ./case_file { Case, Decision }
import ./evidence { Need }

// The running figures look back this far.
pub const quarter = 13

pub data Waits { people: Int = 0, open: Int = 0, total: Int = 0, longest: Int = 0 }

pub data Report {
  waits: Waits,
  requests: Int,
  // Requests for something that the applicant had already given once.
  repeats: Int,
  // Refusals that came back as appeals.
  appeals: Int,
  overturned: Int,
  // People who qualify, and whose refusal still stands.
  wrongly_refused: Int,
}

// Where a term stands in one week.
pub data Reports { past_quarter: Report, whole_term: Report }

// Whether the person was waiting at any time from that week on.
pub fn was_waiting(case: Case, since: Int) -> Bool {
  claim if case.is_open() { result }
  claim if not case.is_open() {
    result == (case.decisions[case.decisions.size - 1].week >= since)
  }

  decision = case.standing_decision() else return true
  decision.week >= since
}

// The waits of everyone who's still waiting, or whose case was closed from `since` on.
pub fn waits(cases: [Case], since: Int, now: Int) -> Waits {
  claim result.people == cases.count(case => was_waiting(case, since))
  claim result.total == cases.sum(case => if was_waiting(case, since) { case.wait(now) } else { 0 })
  claim result.open == cases.count(case => case.is_open())

  // Leaving a case open can't hide its wait.
  claim every case in cases {
    if case.is_open() { result.longest >= now - case.applied }
  }

  // The longest wait is the longest of those that are counted.
  claim every case in cases {
    if was_waiting(case, since) { case.wait(now) <= result.longest }
  }

  claim result.longest == 0 or any case in cases {
    was_waiting(case, since) and case.wait(now) == result.longest
  }

  var found = Waits {}
  for case in cases {
    if not was_waiting(case, since) { continue }
    wait = case.wait(now)
    found.people += 1
    found.total += wait
    found.longest = max(found.longest, wait)
    if case.is_open() { found.open += 1 }
  }

  found
}

pub fn Waits.closed(self) -> Int { @people - @open }

pub fn Waits.average(self) -> F64 {
  claim if @people > 0 { identical(result, F64(@total) / F64(@people)) }

  if @people == 0 { 0.0 } else { F64(@total) / F64(@people) }
}

// The average as it's shown and judged, to one decimal place.
pub fn Waits.rounded_average(self) -> F64 { (@average() * 10.0).round() / 10.0 }

// All the waits together, to the nearest year.
pub fn Waits.rounded_years(self) -> Int { (@total + 26) / 52 }

// Covers the weeks worked from `since` up to `now`. Post is opened and requests are raised as a
// week begins, so for those it covers the weeks after `since`, and `now` too.
pub fn Report.new(cases: [Case], since: Int, now: Int) -> Report {
  claim result.waits == waits(cases, since, now)

  var requests = 0, repeats = 0, appeals = 0, overturned = 0, wrongly_refused = 0
  for case in cases {
    if not was_waiting(case, since) { continue }
    for need in case.needs {
      requests += count_requests(need, since, skip: 0)
      repeats += count_requests(need, since, skip: 1)
    }

    appeals += case.appeals.count(week => week > since)
    decision = case.standing_decision() else continue
    if overturns(decision) { overturned += 1 }
    if case.is_wrongly_refused() { wrongly_refused += 1 }
  }

  Report {
    waits: waits(cases, since, now),
    requests,
    repeats,
    appeals,
    overturned,
    wrongly_refused,
  }
}

// How often a case has had to give something again.
pub fn repeats_in(case: Case) -> Int {
  case.needs.sum(need => count_requests(need, case.applied, skip: 1))
}

// Counts the requests that were raised after a week, leaving out the first `skip` that there ever
// were.
fn count_requests(need: Need, after: Int, skip: Size) -> Int {
  if need.deliveries.size < skip { return 0 }
  is_pending = need.request is some(request) and request.raised > after
  need.deliveries[skip..].count(delivery => delivery.raised > after)
    + if is_pending { 1 } else { 0 }
}

fn overturns(decision: Decision) -> Bool {
  decision.outcome == :awarded and decision.review is not :first(_)
}
