// The work that's waiting at each desk in one week, in the order in which it'll be done.
import ./case_file { Case }
import ./evidence { Kind }
import ./policy { Order, Policy }
import ./staff { Desk, Staff }

// The lowest rank goes first. Its parts are whether the case was left in its place or moved up,
// what the order of work says, and the case's id to settle a tie.
type Rank = (Int, Int, Int)

// `need` is which piece of evidence to ask for. A task with none is to decide the case.
pub data Task { case: Size, need: Size?, rank: Rank }

pub data Tray { tasks: List<Task>, capacity: Int }

pub type Trays { by_desk: List<Tray>, order: Order, now: Int }

pub fn desk_for(kind: Kind) -> Desk {
  if kind == :assessment { :assessments } else { :requests }
}

fn deciding_desk(case: Case) -> Desk {
  if case.is_on_appeal() { :appeals } else { :decisions }
}

pub fn Trays.new(cases: [Case], staff: Staff, policy: Policy, now: Int) -> Trays {
  by_desk = Desk.all.map(desk => Tray { tasks: [], capacity: staff.capacity(desk, policy.pace) })
  var trays = Trays { by_desk, order: policy.order, now }
  for index, case in cases {
    if case.is_open() { trays.add_tasks(index, case) }
  }

  for edit tray in trays.by_desk { tray.tasks.sort_by(task => task.rank) }
  trays
}

fn Trays.add_tasks(edit self, index: Size, case: Case) {
  for position, need in case.needs {
    since = need.in_tray_since() else continue
    task = Task { case: index, need: position, rank: @rank(case, since) }
    @by_desk[Int(desk_for(need.kind))].tasks.push(task)
  }

  if case.is_ready(@now) {
    task = Task { case: index, need: none, rank: @rank(case, ready_since(case)) }
    @by_desk[Int(deciding_desk(case))].tasks.push(task)
  }
}

// A case joins the back of the tray again whenever something is added to it.
fn ready_since(case: Case) -> Int {
  var since = case.appeals.last() else case.applied
  for need in case.needs {
    if need.deliveries.last() is some(latest) { since = max(since, latest.received) }
  }

  since
}

fn Trays.rank(self, case: Case, in_tray_since: Int) -> Rank {
  place = match @order {
    :first_in => in_tray_since
    :longest_wait => case.applied
    :nearest_expiry => case.next_expiry(@now) else Int.max_value()
    :newest => -case.applied
  }

  (if case.is_moved_up { 0 } else { 1 }, place, case.id)
}

pub fn Trays.at(self, desk: Desk) -> read Tray { @by_desk[Int(desk)] }

// The tasks that the desk gets through this week.
pub fn Tray.this_week(self) -> [Task] { @tasks[..min(@capacity, @tasks.size)] }

// How long the desk would take to empty its tray if nothing more came.
pub fn Tray.weeks_of_work(self) -> Int { @tasks.size.ceil_div(@capacity) }

// The weeks until the desk gets to this case, as the tray stands. Zero means this week.
pub fn Trays.delay(self, desk: Desk, case: Case, in_tray_since: Int) -> Int {
  tray = @at(desk)
  rank = @rank(case, in_tray_since)
  tray.tasks.partition_point(task => task.rank < rank) / tray.capacity
}

// When a case would be decided, if its evidence were all in by the week `ready`.
pub fn Trays.decision_week(self, case: Case, ready: Int) -> Int {
  delay = @delay(deciding_desk(case), case, if ready == @now { ready_since(case) } else { @now })
  match @order {
    // Here a case keeps its place while it's away, so those ahead of it are dealt with meanwhile.
    :longest_wait | :nearest_expiry => max(ready, @now + delay)
    :first_in | :newest => ready + delay
  }
}
