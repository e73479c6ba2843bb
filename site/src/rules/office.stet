// The whole office, and what happens in it from one week to the next.
import ./case_file { Case, carries_on }
import ./planner
import ./policy { Policy }
import ./staff { Desk, Staff }
import ./trays { Task, Trays }
import ./verdict { Pace, Review, judge }
import ./world { World }

type Contents = evidence(need: Size) | appeal

// Something that's on its way to the office. Nobody in the office knows when it'll come.
type Letter { due: Int, case: Size, contents: Contents }

pub type Office {
  pub staff: Staff,
  pub policy: Policy,
  // The week that's about to be worked.
  pub readonly week: Int = 0,
  // Every case that there has ever been. A case's id is its position here.
  pub readonly cases: List<Case> = [],
  world: World,
  post: List<Letter> = [],
}
  claim every id, case in @cases { case.id == id and case.applied <= @week }
  // Whatever the office does, it keeps every case, with its clock and its record.
  claim every method { keeps_cases(old @cases, @cases) }

pub fn Office.new(world: World, take staff: Staff, policy: Policy) -> Office {
  Office { world, staff, policy }
}

pub fn Office.trays(self) -> Trays { Trays(@cases, @staff, @policy, @week) }

pub fn Office.set_moved_up(edit self, id: Int, is_moved_up: Bool) {
  if 0 <= id < @cases.size { @cases[id].set_moved_up(is_moved_up) }
}

// Works this week, and opens the next. `demand` is how many people apply in a usual week.
pub fn Office.pass_week(edit self, demand: Int) {
  claim @week == old @week + 1

  // Everyone who applies gets a case, and its clock starts in the week that they came.
  claim @cases.size == old @cases.size + max(@world.arrivals(@week, demand), 0)
  claim every id in old @cases.size..@cases.size {
    @cases[id].applied == @week and @cases[id].decisions.is_empty()
  }

  // The office never changes its own instructions, and reviews every case at the pace they set.
  claim @policy == old @policy and reviews_at(@policy.pace, old @cases, @cases)

  // An open case is closed by a new decision, and in no other way.
  claim every id, before in old @cases {
    if before.is_open() and not @cases[id].is_open() {
      @cases[id].decisions.size > before.decisions.size
    }
  }

  // No decision is backdated to a week in which its evidence was still good.
  claim every id, case in @cases {
    every decision in case.decisions {
      decision.week == old @week
        or id < old @cases.size and (old @cases)[id].decisions.has(decision)
    }
  }

  @work()
  @week += 1
  @staff.pass_week()
  @open_post()
  @take_applications(demand)
  @raise_requests()
}

// No case is dropped, and none has its first application moved or its record rewritten.
pub spec fn keeps_cases(before: [Case], after: [Case]) -> Bool {
  before.size <= after.size and every id in 0..before.size { carries_on(before[id], after[id]) }
}

// Every first decision that's in `after`, and wasn't in `before`, was made at that pace. So it came
// out as it would for anyone with the same merits, however long they'd waited.
pub spec fn reviews_at(pace: Pace, before: [Case], after: [Case]) -> Bool {
  every id, case in after {
    was_undecided = id >= before.size or before[id].decisions.is_empty()
    if was_undecided and case.decisions.first() is some(made) {
      made.review == Review.first(pace)
        and made.outcome == judge(case.applicant.merits, :first(pace))
    }
  }
}

spec fn decides_nothing(before: [Case], after: [Case]) -> Bool {
  every id, case in after {
    case.decisions.size == if id < before.size { before[id].decisions.size } else { 0 }
  }
}

fn Office.work(edit self) {
  claim @cases.size == old @cases.size and reviews_at(@policy.pace, old @cases, @cases)

  trays = @trays()
  for desk in Desk.all {
    for task in trays.at(desk).this_week() {
      if task.need is some(need) { @send_request(task.case, need) } else { @decide(task.case) }
    }
  }
}

fn Office.send_request(edit self, id: Size, need: Size) {
  @cases[id].send_request(need, @week)
  asked = @cases[id].needs[need]
  due = @week + @world.delivery_weeks(id, asked.kind, asked.deliveries.size)
  @post.push(Letter { due, case: id, contents: :evidence(need) })
}

fn Office.decide(edit self, id: Size) {
  _ = @cases[id].decide(@week, @policy.pace) else panic("only a ready case is put up for decision")
  if @world.weeks_until_appeal(@cases[id]) is some(weeks) {
    @post.push(Letter { due: @week + weeks, case: id, contents: :appeal })
  }
}

fn Office.open_post(edit self) {
  claim decides_nothing(old @cases, @cases)

  now = @week
  for letter in @post.filter(letter => letter.due <= now) {
    match letter.contents {
      :evidence(need) => @cases[letter.case].receive(need, now)
      :appeal => @cases[letter.case].appeal(now)
    }
  }

  @post.retain(letter => letter.due > now)
}

fn Office.take_applications(edit self, demand: Int) {
  claim decides_nothing(old @cases, @cases)

  for _ in 0..@world.arrivals(@week, demand) {
    id = @cases.size
    @cases.push(Case(id, @world.applicant(id), @week))
  }
}

fn Office.raise_requests(edit self) {
  claim decides_nothing(old @cases, @cases)

  trays = @trays()
  for id in 0..@cases.size {
    if not @cases[id].is_open() { continue }
    for need, week in planner.plan(@cases[id], @policy.timing, trays, @week) {
      if week == some(@week) { @cases[id].raise_request(need, @week) }
    }
  }
}
