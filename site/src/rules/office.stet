// The whole office, and what happens in it from one week to the next. `pass_week` is followed by
// its steps, in the order that it takes them. case_changes.stet defines the words that the claims
// use.
import ./case_changes {
  appeal_week, decides_all, decides_in_turn, keeps_cases, makes_looks, only_answers, only_decides,
  only_receives, raises_no_request, reopens_if_due, reviews_at, same_deliveries, same_records,
}
import ./case_file { Case, carries_on, may_have_look }
import ./policy { Policy }
import ./requests { follows_schedule }
import ./staff { Desk, Staff }
import ./trays { Trays }
import ./world { World }

pub const looks_a_week = 3

type Contents = evidence(need: Size) | appeal

// Something that's on its way to the office. Nobody in the office knows when it'll come.
type Letter { due: Int, case: Size, contents: Contents }

pub type Office {
  pub staff: Staff,
  pub policy: Policy,
  // The week that's about to be worked.
  pub readonly week: Int = 0,
  // Every case that there has ever been. A case's id is its position here.
  pub readonly cases: List<Case> = [],
  pub readonly world: World,
  // The cases that get a second look as this week is worked.
  pub readonly booked_looks: List<Size> = [],
  post: List<Letter> = [],
  // In a rehearsal, all evidence takes its usual time to come.
  is_rehearsal: Bool = false,
}
  claim every id, case in @cases { case.id == id and case.applied <= @week }
  // Who applies, and with what merits, is up to the world and not to the office.
  claim every id, case in @cases { case.applicant == @world.applicant(id) }
  // Every appeal that's still to come is in the post.
  claim every id, case in @cases {
    if appeal_week(@world, case) is some(due) {
      any letter in @post {
        letter.case == id and letter.contents == :appeal and letter.due == due
      }
    }
  }
  // At most three looks are booked, each for a different case that can have one this week. The 3 is
  // written out so that a slip in `looks_a_week` fails the proof.
  claim @booked_looks.size <= 3
  claim every at, id in @booked_looks {
    id < @cases.size and may_have_look(@cases[id], @week) and not @booked_looks[..at].has(id)
  }
  // Whatever the office does, it keeps every case, with its clock and its record.
  claim every method { keeps_cases(old @cases, @cases) and @world == old @world }

pub fn Office.new(world: World, take staff: Staff, policy: Policy) -> Office {
  Office { world, staff, policy }
}

pub fn Office.trays(self) -> Trays { Trays(@cases, @staff, @policy, @week) }

// A copy to run ahead for a forecast, which mustn't know whose evidence will be late.
pub fn Office.rehearsal(self) -> Office {
  claim result.cases == @cases and result.week == @week
  claim result.staff == @staff and result.policy == @policy

  Office { ..self, post: @post.map(letter => @as_expected(letter)), is_rehearsal: true }
}

// Evidence that's overdue is expected next week.
fn Office.as_expected(self, letter: Letter) -> Letter {
  :evidence(index) = letter.contents else return letter
  need = @cases[letter.case].needs[index]
  sent = need.request?.sent else panic("only what was sent for is in the post")
  Letter { ..letter, due: max(sent + need.kind.usual_weeks, @week + 1) }
}

pub fn Office.set_moved_up(edit self, id: Int, is_moved_up: Bool) {
  if 0 <= id < @cases.size { @cases[id].set_moved_up(is_moved_up) }
}

pub fn Office.can_book_look(self, id: Int) -> Bool {
  @cases.get(id) is some(case)
    and case.can_look_again(@week)
    and not @is_look_booked(id)
    and @booked_looks.size < looks_a_week
}

pub fn Office.is_look_booked(self, id: Int) -> Bool { @booked_looks.any(booked => booked == id) }

// Nothing happens if the look can't be booked.
pub fn Office.set_look_booked(edit self, id: Int, is_booked: Bool) {
  if not is_booked {
    @booked_looks.retain(booked => booked != id)
  } else if @can_book_look(id) {
    @booked_looks.push(id)
  }
}

// Works this week, and opens the next. `demand` is how many people apply in a usual week.
pub fn Office.pass_week(edit self, demand: Int) {
  claim @week == old @week + 1

  // Everyone who applies gets a case, and its clock starts in the week that they came.
  claim @cases.size == old @cases.size + max(@world.arrivals(@week, demand), 0)
  claim every id in old @cases.size..@cases.size {
    @cases[id].applied == @week and @cases[id].decisions.is_empty()
  }

  // The office never changes its own instructions, and reviews every case at the pace they set.
  claim @policy == old @policy and reviews_at(@policy.pace, old @cases, @cases)

  // An open case is closed by a new decision, and in no other way.
  claim every id, before in old @cases {
    if before.is_open() and not @cases[id].is_open() {
      @cases[id].decisions.size > before.decisions.size
    }
  }

  // An appeal reopens its case as soon as it's due, so no wait is hidden by losing one. The one
  // exception is for someone who was awarded this week, on a look that was booked for them.
  claim every id, before in old @cases {
    is_awarded = (old @booked_looks).has(id) and @cases[id].is_awarded_on_second_look()
    is_awarded or reopens_if_due(@world, @week, before, @cases[id])
  }

  // Every look that was booked is made, and no other.
  claim @booked_looks.is_empty() and makes_looks(old @booked_looks, old @week, old @cases, @cases)

  // Every case that a desk has room to decide this week is decided.
  claim if (old self).trays() returns waiting { decides_in_turn(waiting, old @cases, @cases) }

  // Evidence is never made up, renewed or misdated.
  claim only_receives(@week, old @cases, @cases)

  // No decision is backdated to a week in which its evidence was still good.
  claim every id, case in @cases {
    every decision in case.decisions {
      decision.week == old @week
        or id < old @cases.size and (old @cases)[id].decisions.has(decision)
    }
  }

  @work()
  @make_looks()
  spec worked = @cases
  @week += 1
  @staff.pass_week()
  @open_post()
  @take_applications(demand)
  @raise_requests()
  prove every id, case in worked { @cases[id].decisions == case.decisions }
}

// Each desk takes tasks from the top of its tray, until it has no more room.
fn Office.work(edit self) {
  claim only_decides(@week, @policy.pace, old @cases, @cases)
  claim same_deliveries(old @cases, @cases) and raises_no_request(old @cases, @cases)
  claim if (old self).trays() returns waiting { decides_in_turn(waiting, old @cases, @cases) }

  trays = @trays()
  for desk in Desk.all {
    tasks = trays.at(desk).this_week()
    for at, task in tasks {
      invariant decides_all(tasks[..at], old @cases, @cases)

      if task.need is some(need) { @send_request(task.case, need) } else { @decide(task.case) }
    }
  }
}

fn Office.send_request(edit self, id: Size, need: Size) {
  claim same_records(old @cases, @cases)
  claim same_deliveries(old @cases, @cases) and raises_no_request(old @cases, @cases)

  @cases[id].send_request(need, @week)
  asked = @cases[id].needs[need]
  weeks = if @is_rehearsal {
    asked.kind.usual_weeks
  } else {
    @world.delivery_weeks(id, asked.kind, asked.deliveries.size)
  }

  @post.push(Letter { due: @week + weeks, case: id, contents: :evidence(need) })
}

fn Office.decide(edit self, id: Size) {
  claim only_decides(@week, @policy.pace, old @cases, @cases)
  claim same_deliveries(old @cases, @cases) and raises_no_request(old @cases, @cases)
  claim id < @cases.size and @cases[id].decisions.size > (old @cases)[id].decisions.size

  _ = @cases[id].decide(@week, @policy.pace) else panic("only a ready case is put up for decision")
  if @world.weeks_until_appeal(@cases[id]) is some(weeks) {
    @post.push(Letter { due: @week + weeks, case: id, contents: :appeal })
  }
}

// The manager makes these, so they take no desk's time.
fn Office.make_looks(edit self) {
  claim @booked_looks.is_empty() and makes_looks(old @booked_looks, @week, old @cases, @cases)
  claim @cases.size == old @cases.size and every id, before in old @cases {
    if (old @booked_looks).has(id) {
      identical(@cases[id].needs, before.needs) and @cases[id].appeals == before.appeals
    } else {
      identical(@cases[id], before)
    }
  }

  // With none booked, the week is just what it was before there were second looks.
  claim if old @booked_looks.is_empty() { identical(self, old self) }

  for id in replace(edit @booked_looks, []) {
    if @cases[id].look_again(@week) {
      @post.retain(letter => letter.case != id or letter.contents != :appeal)
    }
  }
}

// Evidence and appeals that are due reach their cases.
fn Office.open_post(edit self) {
  proved require @booked_looks.is_empty()
  claim @cases.size == old @cases.size
  claim every id, before in old @cases { @cases[id].decisions == before.decisions }
  claim every id, before in old @cases { reopens_if_due(@world, @week, before, @cases[id]) }
  claim only_receives(@week, old @cases, @cases)

  now = @week
  arrived = @post.filter(letter => letter.due <= now)
  for at, letter in arrived {
    invariant @cases.size == old @cases.size
    invariant every id, before in old @cases {
      case = @cases[id]
      carries_on(before, case)
        and case.decisions == before.decisions
        and (case.appeals == before.appeals
          or case.is_open() and case.appeals == before.appeals + [now])
    }

    invariant every id, before in old @cases {
      every i, need in @cases[id].needs {
        only_answers(now, before.needs[i], need)
          and if before.needs[i].request is none { need.request is none }
      }
    }

    invariant every opened in arrived[..at] {
      if opened.contents == :appeal { opened.case < @cases.size and @cases[opened.case].is_open() }
    }

    match letter.contents {
      :evidence(need) => @cases[letter.case].receive(need, now)
      :appeal => @cases[letter.case].appeal(now)
    }
  }

  @post.retain(letter => letter.due > now)
}

fn Office.take_applications(edit self, demand: Int) {
  claim @cases.size == old @cases.size + max(@world.arrivals(@week, demand), 0)
  claim every id, case in @cases {
    if id < old @cases.size {
      identical(case, (old @cases)[id])
    } else {
      case.applied == @week
        and case.decisions.is_empty()
        and every need in case.needs { need.deliveries.is_empty() }
    }
  }

  for _ in 0..@world.arrivals(@week, demand) {
    id = @cases.size
    @cases.push(Case(id, @world.applicant(id), @week))
  }
}

fn Office.raise_requests(edit self) {
  claim same_records(old @cases, @cases) and same_deliveries(old @cases, @cases)

  // Each open case follows its schedule, made for the timing that's set and the trays as they
  // stand.
  claim every id, before in old @cases {
    if before.is_open()
        and requests.schedule(before, @policy.timing, old @trays(), @week) returns scheduled {
      follows_schedule(before, @cases[id], scheduled, @week)
    }
  }

  trays = @trays()
  for id in 0..@cases.size {
    invariant every later in id..@cases.size { identical(@cases[later], (old @cases)[later]) }
    invariant every done, before in old @cases {
      if done < id
          and before.is_open()
          and requests.schedule(before, @policy.timing, trays, @week) returns scheduled {
        follows_schedule(before, @cases[done], scheduled, @week)
      }
    }

    if @cases[id].is_open() {
      requests.raise_due(edit @cases[id], @policy.timing, trays, @week)
    }
  }
}
