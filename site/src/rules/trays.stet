// The work that's waiting at each desk in one week, in the order in which it'll be done.
import ./case_file { Case }
import ./evidence { Kind }
import ./policy { Order, Policy }
import ./staff { Desk, Staff }

// The lowest rank goes first. Its parts are whether the case was left in its place or moved up,
// what the order of work says, and the case's id to settle a tie.
type Rank = (Int, Int, Int)

// `need` is which piece of evidence to ask for. A task with none is to decide the case.
pub data Task { case: Size, need: Size?, rank: Rank }

pub data Tray { tasks: List<Task>, capacity: Int }

pub type Trays { by_desk: List<Tray>, order: Order, now: Int }
  claim @by_desk.size == Desk.all.size
  claim every tray in @by_desk { tray.capacity >= 1 and is_in_order(tray.tasks) }

spec fn is_in_order(tasks: [Task]) -> Bool {
  every later in 0..tasks.size {
    every earlier in 0..later { tasks[earlier].rank <= tasks[later].rank }
  }
}

pub fn desk_for(kind: Kind) -> Desk {
  if kind == :assessment { :assessments } else { :requests }
}

fn deciding_desk(case: Case) -> Desk {
  if case.is_on_appeal() { :appeals } else { :decisions }
}

pub fn Trays.new(cases: [Case], staff: Staff, policy: Policy, now: Int) -> Trays {
  claim result.order == policy.order and result.now == now
  claim every desk: Desk {
    result.at(desk).capacity == staff.capacity(desk, policy.pace)
  }

  // No case that's ready is left out, and no request that's waiting to be sent.
  claim every index, case in cases { is_queued(result.by_desk, index, case, now) }

  var by_desk =
    Desk.all.map(desk => Tray { tasks: [], capacity: staff.capacity(desk, policy.pace) })
  for index, case in cases {
    invariant every done in 0..index { is_queued(by_desk, done, cases[done], now) }

    if case.is_open() { add_tasks(edit by_desk, index, case, policy.order, now) }
  }

  for edit tray in by_desk { tray.tasks.sort_by(task => task.rank) }
  Trays { by_desk, order: policy.order, now }
}

spec fn is_queued(by_desk: [Tray], index: Int, case: Case, now: Int) -> Bool {
  (if case.is_ready(now) { has_task(by_desk[Int(deciding_desk(case))], index, none) })
    and every position, need in case.needs {
      if case.is_open() and need.request is some(request) and request.sent is none {
        has_task(by_desk[Int(desk_for(need.kind))], index, position)
      }
    }
}

spec fn has_task(tray: Tray, index: Int, need: Int?) -> Bool {
  any task in tray.tasks { task.case == index and task.need == need }
}

spec fn keeps_tasks(before: [Tray], after: [Tray]) -> Bool {
  before.size == after.size and every i, tray in before {
    after[i].capacity == tray.capacity and every task in tray.tasks { after[i].tasks.has(task) }
  }
}

fn add_tasks(edit by_desk: [Tray], index: Size, case: Case, order: Order, now: Int) {
  proved require by_desk.size == Desk.all.size
  claim keeps_tasks(old by_desk, by_desk) and is_queued(by_desk, index, case, now)

  for position, need in case.needs {
    since = need.in_tray_since() else continue
    task = Task { case: index, need: position, rank: rank_of(case, since, order, now) }
    by_desk[Int(desk_for(need.kind))].tasks.push(task)
  }

  if case.is_ready(now) {
    task = Task { case: index, need: none, rank: rank_of(case, ready_since(case), order, now) }
    by_desk[Int(deciding_desk(case))].tasks.push(task)
  }
}

// A case joins the back of the tray again whenever something is added to it.
fn ready_since(case: Case) -> Int {
  var since = case.appeals.last() else case.applied
  for need in case.needs {
    if need.deliveries.last() is some(latest) { since = max(since, latest.received) }
  }

  since
}

fn rank_of(case: Case, in_tray_since: Int, order: Order, now: Int) -> Rank {
  place = match order {
    :first_in => in_tray_since
    :longest_wait => case.applied
    :nearest_expiry => case.next_expiry(now) else Int.max_value()
    :newest => -case.applied
  }

  (if case.is_moved_up { 0 } else { 1 }, place, case.id)
}

pub fn Trays.at(self, desk: Desk) -> read Tray { @by_desk[Int(desk)] }

// The tasks that the desk gets through this week.
pub fn Tray.this_week(self) -> [Task] {
  // It works from the top, and never stops while it has both room and work.
  claim every i, task in result { @tasks.get(i) == some(task) }
  claim result.size == @capacity or result.size == @tasks.size

  @tasks[..min(@capacity, @tasks.size)]
}

// How long the desk would take to empty its tray if nothing more came.
pub fn Tray.weeks_of_work(self) -> Int { @tasks.size.ceil_div(@capacity) }

pub spec fn Trays.tasks_ahead(self, desk: Desk, case: Case, in_tray_since: Int) -> Int {
  @at(desk).tasks.count(task => task.rank < rank_of(case, in_tray_since, @order, @now))
}

// The weeks until the desk gets to this case, as the tray stands. Zero means this week.
pub fn Trays.delay(self, desk: Desk, case: Case, in_tray_since: Int) -> Int {
  claim result == @tasks_ahead(desk, case, in_tray_since) / @at(desk).capacity

  tray = @at(desk)
  rank = rank_of(case, in_tray_since, @order, @now)
  tray.tasks.partition_point(task => task.rank < rank) / tray.capacity
}

// When a case would be decided, if its evidence were all in by the week `ready`.
pub fn Trays.decision_week(self, case: Case, ready: Int) -> Int {
  delay = @delay(deciding_desk(case), case, if ready == @now { ready_since(case) } else { @now })
  match @order {
    // Here a case keeps its place while it's away, so those ahead of it are dealt with meanwhile.
    :longest_wait | :nearest_expiry => max(ready, @now + delay)
    :first_in | :newest => ready + delay
  }
}
