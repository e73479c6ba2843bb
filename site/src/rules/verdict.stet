// How a decision comes out. Nothing in this file knows about evidence or dates, which is why an
// expiry can delay someone but can never count against them.

pub type Percent = Int where 0 <= it < 100

// What's true of an applicant. The lower the clarity, the easier it is to miss that they qualify.
pub data Merits { is_eligible: Bool, clarity: Percent }

// `misses` is the percentage of eligible people who are refused at that pace.
pub table Pace | label: Str | decisions_a_week: Int | misses: Int {
  careful      | "Careful"  | 3                     | 5
  steady       | "Steady"   | 4                     | 12
  brisk        | "Brisk"    | 5                     | 26
  rushed       | "Rushed"   | 7                     | 48
}

// The manager sets the pace of first decisions. Appeals always take the time that they need, and
// a second look is always careful.
pub type Review = first(Pace) | second_look | appeal | final_appeal

pub type Outcome = awarded | refused

const appeal_misses = 4

fn Review.misses(self) -> Int {
  match self {
    :first(pace) => pace.misses
    :second_look => Pace.careful.misses
    :appeal => appeal_misses
    :final_appeal => 0
  }
}

pub fn judge(merits: Merits, review: Review) -> Outcome {
  claim if result == :awarded { merits.is_eligible }
  claim if merits.is_eligible and review == :final_appeal { result == :awarded }

  if merits.is_eligible and merits.clarity >= review.misses() { :awarded } else { :refused }
}

pub proof fn slowing_down_refuses_nobody_new(merits: Merits, slow: Pace, fast: Pace) {
  require slow.decisions_a_week <= fast.decisions_a_week
  claim if judge(merits, :first(fast)) == :awarded { judge(merits, :first(slow)) == :awarded }
}

pub proof fn a_second_look_is_careful(merits: Merits) {
  claim judge(merits, :second_look) == judge(merits, :first(:careful))
}

test "a pace refuses the share of eligible people that it says" {
  pace = each(Pace.all)
  var refused = 0
  for clarity in 0..100 {
    if judge(Merits { is_eligible: true, clarity }, :first(pace)) == :refused { refused += 1 }
  }

  expect refused == pace.misses
}
