// The one thing that the console would point out to the manager this week.
import ./calendar { last_week }
import ./staff { Desk, training_weeks }
import ./term { Move, Term }

pub data Suggestion { label: Text, move: Move }
pub data Advice { text: Text, suggestion: Suggestion? = none }

// A tray that holds this many weeks of work is long enough for evidence to expire in.
pub const long_tray = 5

const half_a_year = 26
const many_appeals = 35
const many_warnings = 20

// It looks first for work that the office is making for itself, and only then for more hands.
pub fn advise(played: Term, warnings: Int) -> Advice {
  about_pace(played)
    else about_timing(played)
    else about_order(played, warnings)
    else about_demand(played)
    else about_staff(played)
}

fn about_pace(played: Term) -> Advice? {
  appeals = played.reading(played.week()).appeals
  if played.office.policy.pace is :careful | :steady or appeals < many_appeals { return none }
  Advice {
    text: "{appeals} refusals came back as appeals in the past quarter. Each is a case to be done again.",
    suggestion: Suggestion { label: "Slow to a steady pace", move: :set_pace(:steady) },
  }
}

fn about_timing(played: Term) -> Advice? {
  reading = played.reading(played.week())
  if played.office.policy.timing == :together or reading.repeats * 5 <= reading.requests {
    return none
  }

  Advice {
    text: "{reading.repeats.with_commas()} of the past quarter's {reading.requests.with_commas()} requests were for something that the applicant had already given.",
    suggestion: Suggestion { label: "Time the requests", move: :set_timing(:together) },
  }
}

fn about_order(played: Term, warnings: Int) -> Advice? {
  if played.office.policy.order is :longest_wait | :nearest_expiry or warnings < many_warnings {
    return none
  }

  Advice {
    text: "{warnings} people are about to need everything again. The order of work takes no account of that.",
    suggestion: Suggestion {
      label: "Put the nearest expiry first",
      move: :set_order(:nearest_expiry),
    },
  }
}

// The briefing announces any rise in demand, so the console may prepare for it.
fn about_demand(played: Term) -> Advice? {
  coming = played.scenario.demand(played.week() + half_a_year)
  if coming <= played.scenario.demand(played.week()) or not is_worth_recruiting(played) {
    return none
  }

  desk = try Desk.all.min_by(desk => applications_covered(played, desk))
  Advice {
    text: "Applications will soon rise to {coming} a week, and a recruit takes {training_weeks} weeks to train. The {desk.name} desk would be the furthest behind.",
    suggestion: Suggestion { label: "Train a recruit there", move: :recruit(desk) },
  }
}

// Training slows a desk, so a recruit should have as long again to make up for it.
fn is_worth_recruiting(played: Term) -> Bool {
  played.office.staff.posts_left() > 0 and last_week - played.week() >= 2 * training_weeks
}

// How many applications a week the desk could keep up with, once everyone there is trained.
fn applications_covered(played: Term, desk: Desk) -> Int {
  played.office.staff.at(desk).size * desk.rate(played.office.policy.pace) * 100
    / tasks_per_hundred(desk)
}

fn about_staff(played: Term) -> Advice {
  trays = played.office.trays()
  desk = Desk.all.max_by(desk => trays.at(desk).weeks_of_work()) else panic("there are desks")
  weeks = trays.at(desk).weeks_of_work()
  if weeks < long_tray {
    return Advice { text: "Every tray is short. Let time run, and watch for one that grows." }
  }

  fact = "The {desk.name} desk has the longest tray, with {weeks} weeks of work."
  if played.office.staff.at(desk).any(person => person.standing != :settled) {
    return Advice { text: "{fact} Someone there is still learning the job, so let time run." }
  }

  if Desk.all.first_where(other => other != desk and has_slack(played, other)) is some(from) {
    return Advice {
      text: "{fact} The {from.name} desk has more people than new applications need.",
      suggestion: Suggestion { label: "Move someone across", move: :transfer(from, desk) },
    }
  }

  if not is_worth_recruiting(played) {
    return Advice { text: "{fact} Is there a desk that can spare someone?" }
  }

  Advice {
    text: fact,
    suggestion: Suggestion { label: "Train a recruit there", move: :recruit(desk) },
  }
}

// About how many tasks a hundred applications bring each desk, allowing for some repeats.
table tasks_per_hundred(desk: Desk) -> Int {
  :requests    => 425
  :assessments => 125
  :decisions   => 110
  :appeals     => 20
}

// Whether the desk is up to date, and could keep up with one person fewer.
fn has_slack(played: Term, desk: Desk) -> Bool {
  trays = played.office.trays()
  reduced = trays.at(desk).capacity - desk.rate(played.office.policy.pace)
  needed = tasks_per_hundred(desk) * played.scenario.demand(played.week())
  played.office.staff.can_spare(desk)
    and trays.at(desk).weeks_of_work() < long_tray
    and reduced * 100 >= needed
}
