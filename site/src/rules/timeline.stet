// Lays out one case's evidence over time: what has happened, and what the office expects next.
import ./calendar { day }
import ./case_file { Case }
import ./evidence { Kind, Need }
import ./policy { Timing }
import ./requests
import ./trays { Trays }

pub type Stretch = waiting | current | expired | expected_wait | expected_life

// It takes in the week `from`, and ends as the week `until` begins.
pub data Span { stretch: Stretch, from: Int, until: Int }

pub data Lane { kind: Kind, spans: List<Span>, status: Text }

pub fn lanes(case: Case, timing: Timing, trays: Trays, now: Int) -> List<Lane> {
  // A closed case is shown as it stood on the day of its decision.
  if case.standing_decision() is some(decision) {
    return case.needs.map(need => Lane {
      kind: need.kind,
      spans: past(need, decision.week),
      status: "Current when decided",
    })
  }

  weeks_to_ask = requests.schedule(case, timing, trays, now)
  var found = List<Lane>()
  for index, need in case.needs {
    var spans = past(need, now)
    lead = requests.lead(case, need, trays, now)
    if need.request is some(request) {
      spans.push(Span { stretch: :waiting, from: request.raised, until: now })
      spans += expected(need.kind, now, lead)
    } else if weeks_to_ask[index] is some(week) {
      spans += expected(need.kind, week, lead)
    }

    found.push(Lane { kind: need.kind, spans, status: status(need, weeks_to_ask[index], now) })
  }

  found
}

fn past(need: Need, now: Int) -> List<Span> {
  var spans = List<Span>()
  for delivery in need.deliveries {
    expiry = need.kind.expiry(delivery.received)
    spans.push(Span { stretch: :waiting, from: delivery.raised, until: delivery.received })
    spans.push(Span {
      stretch: if now < expiry { :current } else { :expired },
      from: delivery.received,
      until: expiry,
    })
  }

  spans
}

fn expected(kind: Kind, from: Int, lead: Int) -> List<Span> {
  [
    Span { stretch: :expected_wait, from, until: from + lead },
    Span { stretch: :expected_life, from: from + lead, until: kind.expiry(from + lead) },
  ]
}

fn status(need: Need, scheduled: Int?, now: Int) -> Text {
  if need.is_current(now) and need.expiry() is some(expiry) { return "Expires {day(expiry)}" }
  next = if need.request is some(request) {
    if request.sent is none { "In the tray" } else { "In the post" }
  } else if scheduled is some(week) and week > now {
    "Timed for {day(week)}"
  } else {
    "To be asked for next week"
  }

  if need.deliveries.is_empty() { next } else { "Expired. {next}" }
}

// What has happened to the case, in order, as weeks and sentences.
pub fn history(case: Case) -> List<(Int, Text)> {
  var events: List<(Int, Text)> = [(case.applied, "Applied")]
  for index, decision in case.decisions {
    outcome = if decision.outcome == :awarded { "Awarded" } else { "Refused" }
    events.push(
      (
        decision.week,
        match decision.review {
          :first(pace) => "{outcome} after a {pace.name} review"
          :second_look => "{outcome} on a second look"
          :appeal => "{outcome} on appeal"
          :final_appeal => "{outcome} on final appeal"
        },
      )
    )
    if index == 0 and case.looked_again is some(week) and not case.is_awarded_on_second_look() {
      events.push((week, "The refusal stood after a second look"))
    }

    if case.appeals.get(index) is some(week) { events.push((week, "Appealed")) }
  }

  events
}
