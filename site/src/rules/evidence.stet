// The evidence that a case needs, and how long each piece of it stays current. Time is counted in
// whole weeks everywhere.

// `usual_weeks` is how long a piece takes to come once it's asked for, and `life` is how many weeks
// it then counts for. The quickest to come is also the first to expire.
pub table Kind | label: Str            | usual_weeks: Int | life: Int {
  income       | "Income statement"    | 2                | 10
  residence    | "Proof of residence"  | 2                | 18
  doctor       | "Doctor's report"     | 6                | 18
  specialist   | "Specialist's report" | 12               | 24
  assessment   | "Assessment"          | 1                | 20
}

// A request lies in a desk's tray from the week it's raised until somebody sends it.
pub data Request { raised: Int, sent: Int? = none }

pub data Delivery { raised: Int, received: Int }

// One piece of required evidence, with every delivery of it so far, the oldest first.
pub data Need { kind: Kind, deliveries: List<Delivery> = [], request: Request? = none }

// The first week in which a piece that was received in the given week no longer counts.
pub fn Kind.expiry(self, received: Int) -> Int { received + @life }

pub fn Need.is_current(self, week: Int) -> Bool {
  @deliveries.any(delivery => delivery.received <= week < @kind.expiry(delivery.received))
}

// When the latest delivery expires, or did.
pub fn Need.expiry(self) -> Int? {
  latest = try @deliveries.last()
  @kind.expiry(latest.received)
}

// The week since which its request has been lying in a tray, if it is.
pub fn Need.in_tray_since(self) -> Int? {
  request = try @request
  if request.sent is none { request.raised } else { none }
}
