// Who works at each desk, and how much each desk gets through in a week.
import ./verdict { Pace }

pub table Desk | label: Str {
  requests     | "Requests"
  assessments  | "Assessments"
  decisions    | "Decisions"
  appeals      | "Appeals"
}

pub const recruit_posts = 3
pub const training_weeks = 16
pub const learning_weeks = 4

// Someone who has been moved remembers the desk that they know, so moving them back costs nothing.
pub type Standing = settled | learning(knows: Desk, weeks_left: Int) | training(weeks_left: Int)

pub data Person { desk: Desk, standing: Standing = :settled }

pub type Staff { pub readonly people: List<Person>, pub readonly recruited: Int = 0 }
  claim 0 <= @recruited <= recruit_posts

pub data Headcount { requests: Size, assessments: Size, decisions: Size, appeals: Size }

pub fn Staff.new(headcount: Headcount) -> Staff {
  people = List.filled(headcount.requests, Person { desk: :requests })
    + List.filled(headcount.assessments, Person { desk: :assessments })
    + List.filled(headcount.decisions, Person { desk: :decisions })
    + List.filled(headcount.appeals, Person { desk: :appeals })
  Staff { people }
}

pub fn Staff.at(self, desk: Desk) -> List<Person> { @people.filter(person => person.desk == desk) }

fn Person.is_trained(self) -> Bool { @standing is not :training(_) }

// Effort is counted in halves of a person. A recruit takes up half of a colleague's week.
fn Person.half_weeks(self) -> Int {
  match @standing {
    :settled => 2
    :learning(_, _) => 1
    :training(_) => -1
  }
}

// What one settled person gets through in a week.
pub fn Desk.rate(self, pace: Pace) -> Int {
  match self {
    :requests => 14
    :assessments => 3
    :decisions => pace.decisions_a_week
    :appeals => 3
  }
}

pub fn Staff.capacity(self, desk: Desk, pace: Pace) -> Int {
  // However the staff are arranged, no desk comes to a standstill.
  claim result >= 1

  max(@at(desk).sum(person => person.half_weeks()), 1) * desk.rate(pace) / 2
}

// A desk keeps at least one trained person.
pub fn Staff.can_spare(self, desk: Desk) -> Bool {
  @people.count(person => person.desk == desk and person.is_trained()) > 1
}

// Moves whoever at the desk loses least by it. Nothing happens if nobody can be spared.
pub fn Staff.move(edit self, from: Desk, to: Desk) {
  claim @people.size == old @people.size

  if from == to or not @can_spare(from) { return }
  index = @people.find_where(person => person.desk == from and person.is_away_from(to))
    else @people.find_last_where(
      person => person.desk == from and person.standing is :learning(_, _)
    )
    else @people.find_last_where(person => person.desk == from and person.is_trained())
    else panic("a desk that can spare someone has trained people")
  @people[index].move_to(to)
}

fn Person.is_away_from(self, desk: Desk) -> Bool {
  @standing is :learning(knows, _) and knows == desk
}

fn Person.move_to(edit self, desk: Desk) {
  known = if @standing is :learning(knows, _) { knows } else { @desk }
  @standing = if desk == known { :settled } else { :learning(known, learning_weeks) }
  @desk = desk
}

pub fn Staff.posts_left(self) -> Int { recruit_posts - @recruited }

// Nothing happens once every post is filled.
pub fn Staff.recruit(edit self, desk: Desk) {
  if @posts_left() == 0 { return }
  @people.push(Person { desk, standing: :training(training_weeks) })
  @recruited += 1
}

pub fn Staff.pass_week(edit self) {
  for edit person in @people {
    person.standing = match person.standing {
      :learning(knows, weeks_left) if weeks_left > 1 => :learning(knows, weeks_left - 1)
      :training(weeks_left) if weeks_left > 1 => :training(weeks_left - 1)
      else => :settled
    }
  }
}
