// The made-up people outside the office. Each draw has its own stream of numbers, so the same
// people apply, post their papers and appeal in the same way whatever the manager does. That's what
// makes it fair to compare one run with another.
import random { Rng }
import ./case_file { Applicant, Case }
import ./evidence { Kind }
import ./verdict { Merits }

const given_names: List<Text> = [
  "Ada", "Amir", "Bea", "Callum", "Chen", "Dara", "Edith", "Emeka", "Farah", "Gwen", "Hugo",
  "Imani", "Ivan", "Joan", "Kofi", "Lena", "Luis", "Maeve", "Milos", "Nadia", "Noor", "Owen",
  "Priya", "Rafael", "Ruth", "Sanjay", "Sofia", "Tariq", "Una", "Viktor", "Wanda", "Yusuf", "Zofia",
]

const family_names: List<Text> = [
  "Abara", "Bell", "Castro", "Dacre", "Eze", "Finch", "Gill", "Haddad", "Ito", "Jarvis", "Kaya",
  "Lund", "Mensah", "Novak", "Okoro", "Pryce", "Quill", "Rahman", "Sandhu", "Thorne", "Ueda",
  "Vance", "Whitlock", "Yilmaz", "Zielinski", "Marsh", "Moreau", "Nash", "Ortiz", "Petrov",
  "Reilly", "Silva",
]

type Draw = arrivals | applicant | delivery | appeal

pub data World { seed: Int }

fn World.dice(self, draw: Draw, subject: Int, occasion: Int = 0) -> Rng {
  random.stream(@seed, (subject * 10_000 + occasion) * Draw.all.size + Int(draw))
}

pub fn World.arrivals(self, week: Int, usual: Int) -> Int {
  var dice = @dice(:arrivals, week)
  usual + dice.between(-3, 3)
}

pub fn World.applicant(self, id: Int) -> Applicant {
  var dice = @dice(:applicant, id)
  given = given_names[dice.below(given_names.size)]
  family = family_names[dice.below(family_names.size)]
  merits = Merits { is_eligible: dice.chance(0.75), clarity: dice.below(100) }
  Applicant { name: "{given} {family}", merits, needs_specialist: dice.chance(0.4) }
}

// The weeks that a piece takes to come. `attempt` is how many of them have come before.
pub fn World.delivery_weeks(self, id: Int, kind: Kind, attempt: Int) -> Int {
  if kind == :assessment { return kind.usual_weeks }
  var dice = @dice(:delivery, id, attempt * Kind.all.size + Int(kind))
  spread = kind.usual_weeks / 4
  holdup = if dice.chance(0.15) { dice.between(1, 2 + 2 * spread) } else { 0 }
  kind.usual_weeks + dice.between(-spread, spread) + holdup
}

// The weeks until a refusal comes back as an appeal, if it does. Most people who were wrongly
// refused appeal, but not all of them.
pub fn World.weeks_until_appeal(self, case: Case) -> Int? {
  claim if result is some(weeks) { case.can_appeal() and 3 <= weeks <= 7 }

  if not case.can_appeal() { return none }
  var dice = @dice(:appeal, case.id, case.appeals.size)
  odds = if case.applicant.merits.is_eligible { 0.8 } else { 0.15 }
  if dice.chance(odds) { dice.between(3, 7) } else { none }
}

// How the office handled a case has no bearing on whether the person appeals, or when.
pub proof fn appeals_ignore_the_office(world: World, one: Case, other: Case) {
  require one.id == other.id and one.applicant == other.applicant
  require one.can_appeal() and other.can_appeal() and one.appeals.size == other.appeals.size
  claim world.weeks_until_appeal(one) == world.weeks_until_appeal(other)
}

test "nothing comes in the week that it's sent for" (seed: Int, id: u16, kind: Kind, attempt: u8) {
  expect World { seed }.delivery_weeks(id, kind, attempt) >= 1
}
