// Who would wait longer under a plan than if the office carried on, and who would wait less.
import ./case_file { Case }

// A wait has to change by this many weeks to count.
pub const margin = 4

type Effect = loses | gains | refused_sooner | about_the_same

pub data Loser { id: Int, name: Text, wait: Int, wait_otherwise: Int, is_still_waiting: Bool }

pub data WhoPays {
  lose: Int,
  gain: Int,
  // People who'd have counted as gaining, if the plan didn't leave them wrongly refused.
  refused_sooner: Int,
  loses_most: Loser?,
}

fn effect(planned: Case, otherwise: Case, now: Int) -> Effect {
  longer_by = planned.wait(now) - otherwise.wait(now)
  if longer_by >= margin { return :loses }
  if longer_by > -margin { return :about_the_same }
  if planned.is_wrongly_refused() { :refused_sooner } else { :gains }
}

// Both lists have the same people in the same order, as they stand in the week `now`.
pub fn who_pays(planned: [Case], otherwise: [Case], now: Int) -> WhoPays {
  require planned.size == otherwise.size

  var found = WhoPays { lose: 0, gain: 0, refused_sooner: 0, loses_most: none }
  for id, case in planned {
    match effect(case, otherwise[id], now) {
      :loses => found.add_loser(Loser {
        id,
        name: case.applicant.name,
        wait: case.wait(now),
        wait_otherwise: otherwise[id].wait(now),
        is_still_waiting: case.is_open(),
      })
      :gains => found.gain += 1
      :refused_sooner => found.refused_sooner += 1
      :about_the_same => {}
    }
  }

  found
}

// On a tie, the one who was added first stays.
fn WhoPays.add_loser(edit self, take loser: Loser) {
  @lose += 1
  if @loses_most is not some(worst) or loser.weeks_lost() > worst.weeks_lost() {
    @loses_most = loser
  }
}

fn Loser.weeks_lost(self) -> Int { @wait - @wait_otherwise }
