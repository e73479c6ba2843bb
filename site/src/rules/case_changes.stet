// The words that claims use for how the cases may change. Each compares the cases `before`
// something was done with the same cases `after` it. None of this runs, and it mustn't be merged
// with the code that it checks.
import ./case_file { Case, carries_on, had_look }
import ./evidence { Need }
import ./staff { Desk }
import ./trays { Task, Trays }
import ./verdict { Pace, Review, judge }
import ./world { World }

// No case is dropped, and none has its first application moved or its record rewritten.
pub spec fn keeps_cases(before: [Case], after: [Case]) -> Bool {
  before.size <= after.size and every id in 0..before.size { carries_on(before[id], after[id]) }
}

// Every first decision that's in `after`, and wasn't in `before`, was made at that pace. So it came
// out as it would for anyone with the same merits, however long they'd waited.
pub spec fn reviews_at(pace: Pace, before: [Case], after: [Case]) -> Bool {
  every id, case in after {
    was_undecided = id >= before.size or before[id].decisions.is_empty()
    if was_undecided and case.decisions.first() is some(made) {
      made.review == Review.first(pace)
        and made.outcome == judge(case.applicant.merits, :first(pace))
    }
  }
}

// The week in which the refusal that stands will come back as an appeal, if it's going to.
pub spec fn appeal_week(world: World, case: Case) -> Int? {
  weeks = try world.weeks_until_appeal(case)
  case.decisions[case.decisions.size - 1].week + weeks
}

// If the case's appeal was due by that week, it has reopened the case.
pub spec fn reopens_if_due(world: World, week: Int, before: Case, after: Case) -> Bool {
  if appeal_week(world, before) is some(due) and due <= week {
    after.is_open() and after.appeals == before.appeals + [week]
  }
}

// Just the cases that were booked have had a look.
pub spec fn makes_looks(booked: [Size], week: Int, before: [Case], after: [Case]) -> Bool {
  before.size <= after.size and every id, case in before {
    if booked.has(id) {
      had_look(week, case, after[id])
    } else {
      after[id].looked_again == case.looked_again
    }
  }
}

// Every case that a desk has room to decide this week has been decided.
pub spec fn decides_in_turn(trays: Trays, before: [Case], after: [Case]) -> Bool {
  every desk: Desk { decides_all(trays.at(desk).this_week(), before, after) }
}

// Each of these tasks that is to decide a case has been done.
pub spec fn decides_all(tasks: [Task], before: [Case], after: [Case]) -> Bool {
  every task in tasks {
    if task.need is none {
      task.case < before.size <= after.size
        and after[task.case].decisions.size > before[task.case].decisions.size
    }
  }
}

// Any evidence that's new in `after` had been asked for, and is dated that week.
pub spec fn only_receives(week: Int, before: [Case], after: [Case]) -> Bool {
  every id, case in after {
    if id < before.size {
      every i, need in case.needs { only_answers(week, before[id].needs[i], need) }
    } else {
      every need in case.needs { need.deliveries.is_empty() }
    }
  }
}

// The same, for one piece of one case.
pub spec fn only_answers(week: Int, before: Need, after: Need) -> Bool {
  every n, delivery in after.deliveries {
    if n >= before.deliveries.size { before.request is not none and delivery.received == week }
  }
}

// No evidence has been added to any case.
pub spec fn same_deliveries(before: [Case], after: [Case]) -> Bool {
  before.size == after.size and every id, case in before {
    every i, need in case.needs { after[id].needs[i].deliveries == need.deliveries }
  }
}

// Nothing is being asked for that wasn't already.
pub spec fn raises_no_request(before: [Case], after: [Case]) -> Bool {
  before.size == after.size and every id, case in before {
    every i, need in case.needs {
      if need.request is none { after[id].needs[i].request is none }
    }
  }
}

// No case has been added, decided or appealed.
pub spec fn same_records(before: [Case], after: [Case]) -> Bool {
  before.size == after.size and every id, case in before {
    after[id].decisions == case.decisions and after[id].appeals == case.appeals
  }
}

// Any change to a case's record is one decision on an open case, made in that week at that pace.
pub spec fn only_decides(week: Int, pace: Pace, before: [Case], after: [Case]) -> Bool {
  before.size == after.size and every id, earlier in before {
    (later, count) = (after[id], earlier.decisions.size)
    later.appeals == earlier.appeals
      and later.decisions.size <= count + 1
      and if later.decisions.size > count {
        made = later.decisions[count]
        earlier.is_open() and made.week == week and (count > 0 or made.review == Review.first(pace))
      }
  }
}
